// The operator's settings for packs, jobs and files.
import settings
import ./units { Kobo, KoboPerMb, max_kobo_per_mb }

pub data Policy {
  margin: Kobo,            // the least that a pack has to pay beyond its data cost
  kobo_per_mb: KoboPerMb,  // for a phone that doesn't report its own price
  time_allowed: Duration,
  task_quota: Int,  // the most tasks without an answer that posting may bring a member to
  file_quota: Int,  // the most bytes that a new file may bring a member's files to
}

pub const default_file_quota = 1 << 30

pub fn from_settings() -> Policy {
  Policy {
    margin: settings.int("MARGIN_KOBO", 0) else 2_000,
    kobo_per_mb: settings.int("KOBO_PER_MB", 0, max_kobo_per_mb) else 50,
    time_allowed: 1h * (settings.int("PACK_HOURS", 1, 365 * 24) else 24),
    task_quota: settings.int("TASK_QUOTA", 1) else 50_000,
    file_quota: settings.int("FILE_QUOTA_BYTES", 1) else default_file_quota,
  }
}

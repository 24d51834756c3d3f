// The operator's settings for packs and jobs.
import settings
import ./units { Kobo, KoboPerMb, max_kobo_per_mb }

pub data Policy {
  margin: Kobo,            // the least that a pack has to pay beyond its data cost
  kobo_per_mb: KoboPerMb,  // for a phone that doesn't report its own price
  time_allowed: Duration,
  task_quota: Int,  // the most tasks without an answer that posting may bring a member to
}

pub fn from_settings() -> Policy {
  Policy {
    margin: settings.int("MARGIN_KOBO", 0) else 2_000,
    kobo_per_mb: settings.int("KOBO_PER_MB", 0, max_kobo_per_mb) else 50,
    time_allowed: 1h * (settings.int("PACK_HOURS", 1, 365 * 24) else 24),
    task_quota: settings.int("TASK_QUOTA", 1) else 50_000,
  }
}

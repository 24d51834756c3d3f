// Money is counted in whole kobo, of which a naira has 100.
pub type Kobo = Int where 0 <= it

// What one task pays, up to a million naira.
pub type Pay = Int where 1 <= it <= 100_000_000

// Carriers sell data by the decimal megabyte.
pub const bytes_per_mb = 1_000_000

pub const max_kobo_per_mb = 1_000_000

pub type KoboPerMb = Int where 0 <= it <= max_kobo_per_mb

pub type ByteCount = Int where 0 <= it

pub const max_file_bytes = 100_000_000

pub type FileSize = Int where 0 <= it <= max_file_bytes

// A file is named by the hash of its contents, so a phone's copy serves every task that needs those
// bytes, whoever uploaded them.
pub type Sha256 = Text where is_sha256(it), "must be a SHA-256 hash, as 64 lower-case hex digits"

fn is_sha256(text: Str) -> Bool {
  text.size == 64 and text.bytes.all(digit => digit is '0'..='9' | 'a'..='f')
}

// The units, limits and buckets that several files of tests use.
import token_bucket { Bucket, Limits, Mode }

pub const millisecond = 1_000_000
pub const second = 1000 * millisecond
pub const hour = 3600 * second
pub const most = Int.max_value()

// Each of these earns one token in each millisecond, and they differ only in their bursts.
pub const link = Limits { rate: 1000, burst: 2000, max_packet: 1500 }
pub const narrow_link = Limits { ..link, burst: 500 }
pub const wide_link = Limits { ..link, burst: 3000 }

pub const largest_limits = Limits { rate: most, burst: most, max_packet: most, period_ns: most }

pub fn borrowing() -> Mode { Bucket.borrowing(link, 0).mode() }

pub fn mode_that(may_borrow: Bool) -> Mode {
  if may_borrow { borrowing() } else { Mode.strict() }
}

// Returns a strict bucket that's empty at time 0.
pub fn drained(limits: Limits) -> Bucket {
  var bucket = Bucket(limits, 0)
  while bucket.balance() > 0 {
    _ = bucket.admit(min(bucket.balance(), limits.max_packet), 0)
  }

  bucket
}

// Returns a borrowing bucket that owes 1000 tokens at time 0, and repays one in each millisecond.
pub fn in_debt() -> Bucket {
  var bucket = Bucket.borrowing(narrow_link, 0)
  expect bucket.admit(1500, 0) == :conforms
  bucket
}

import token_bucket { Bucket, Limits }
import /test/helpers { hour, narrow_link, second }

const daily_quota = Limits { rate: 3, period_ns: 24 * hour, burst: 3, max_packet: 1 }

test "a debt is still owed after a restart" {
  var before = Bucket.borrowing(narrow_link, hour)
  expect before.admit(1500, hour) == :conforms
  var bucket = restore(save(edit before, hour), 0)
  expect bucket.admit(1500, 0) == :too_early
  expect bucket.earliest_ns(1500) == second
}

test "a daily quota that's spent is still spent after a restart, which loses the fraction" {
  var before = Bucket(daily_quota, 0)
  for _ in 0..3 { expect before.admit(1, 0) == :conforms }
  var bucket = restore(save(edit before, 7 * hour), 7 * hour)
  expect bucket.admit(1, 7 * hour) == :too_early
  expect before.earliest_ns(1) == 8 * hour and bucket.earliest_ns(1) == 15 * hour
}

test "a quota that's restored at an earlier time earns for the time that the program was down" {
  var bucket = restore(Saved { limits: daily_quota, may_borrow: false, balance: 0 }, -16 * hour)
  for _ in 0..2 { expect bucket.admit(1, 0) == :conforms }
  expect bucket.admit(1, 0) == :too_early
  expect bucket.earliest_ns(1) == 8 * hour
}

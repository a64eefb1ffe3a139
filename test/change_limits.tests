// Changes the limits of buckets that are in use, as an importer would.
import token_bucket { Bucket, DebtTooDeep, Limits, TimeWentBack }
import ./helpers {
  drained, hour, in_debt, largest_limits, link, millisecond, most, narrow_link, second,
}

const three_a_minute = Limits { rate: 3, period_ns: 60 * second, burst: 3, max_packet: 1 }

// Returns a borrowing bucket that's as far from full as the types allow, at the given time.
fn in_deepest_debt(rate: Int, now_ns: Int) -> Bucket {
  var bucket = Bucket.borrowing(Limits { ..largest_limits, rate }, now_ns)
  for _ in 0..2 { expect bucket.admit(most, now_ns) == :conforms }
  bucket
}

test "the old rate earns up to a change, and the new one after it" {
  var bucket = Bucket(link, 0)
  expect bucket.admit(1500, 0) == :conforms
  bucket.change_limits(Limits { ..bucket.limits, rate: 100 }, 500_000_000)
  expect bucket.limits == Limits { ..link, rate: 100 }
  expect bucket.balance() == 1000
  expect bucket.earliest_ns(1500) == 5_500_000_000
  expect bucket.change_limits(link, 499_999_999) fails TimeWentBack {
    given_ns: 499_999_999,
    latest_ns: 500_000_000,
  }
}

test "a higher burst adds no tokens, and what a lower one cuts is gone for good" {
  var bucket = Bucket(link, 0)
  bucket.change_limits(Limits { ..link, burst: 5000 }, 10 * second)
  expect bucket.balance() == 2000
  bucket.refill(11 * second)
  expect bucket.balance() == 3000
  bucket.change_limits(Limits { ..link, burst: 400 }, 11 * second)
  expect bucket.balance() == 400
  expect bucket.admit(1500, 11 * second) == :too_large
  bucket.change_limits(Limits { ..link, burst: 5000 }, 11 * second)
  expect bucket.balance() == 400
  expect bucket.admit(1500, 11 * second) == :too_early
}

test "a cut takes the fraction above the new burst too" {
  var bucket = Bucket(link, 0)
  expect bucket.admit(1500, 0) == :conforms
  bucket.change_limits(narrow_link, millisecond - 1)
  expect bucket == Bucket(narrow_link, millisecond - 1)
}

test "a fraction of a token carries over many changes" {
  limits = Limits { rate: 1, burst: 1, max_packet: 1 }
  var bucket = Bucket(limits, 0)
  expect bucket.admit(1, 0) == :conforms
  for at, rate in [3, 1, 3, 1, 3] {
    bucket.change_limits(Limits { ..limits, rate }, (at + 1) * 100 * millisecond)
  }

  expect bucket.earliest_ns(1) == 533_333_334
}

test "giving the same limits again is just a refill" {
  now_ns = each(0, 1, second - 1, second + 1, 10 * second)
  var changed = in_debt(), refilled = in_debt()
  changed.change_limits(changed.limits, now_ns)
  refilled.refill(now_ns)
  expect changed == refilled
}

test "a debt carries over, and is repaid at the new rate" {
  var bucket = in_debt()
  bucket.change_limits(Limits { ..narrow_link, rate: 3000, burst: 10_000 }, 250 * millisecond)
  expect bucket.may_borrow
  expect bucket.balance() == -750
  expect bucket.admit(0, 499_999_999) == :too_early
  expect bucket.admit(0, 500_000_000) == :conforms
}

test "a change is refused until the debt is within the new maximum packet" {
  limits = Limits { ..narrow_link, rate: 5000, max_packet: 600 }
  var bucket = in_debt()
  for now_ns in [100 * millisecond, 399_999_999] {
    expect bucket.change_limits(limits, now_ns) fails DebtTooDeep { earliest_ns: some(400_000_000) }
    expect bucket.limits == narrow_link and bucket.balance() == -1000 and bucket.latest_ns == 0
    expect bucket == in_debt()
  }

  bucket.change_limits(limits, 400_000_000)
  expect bucket.balance() == -600
  expect bucket.earliest_ns(600) == 520_000_000
}

test "a time that goes back fails as such, whatever the debt" {
  var bucket = in_debt()
  limits = Limits { ..narrow_link, max_packet: each(600, 1500) }
  expect bucket.change_limits(limits, -1) fails TimeWentBack { given_ns: -1, latest_ns: 0 }
  expect bucket == in_debt()
}

test "a pause repays no debt, so a change that's refused during one has no time" {
  var bucket = in_debt()
  bucket.change_limits(Limits { ..narrow_link, rate: 0 }, 0)
  smaller = Limits { ..narrow_link, max_packet: 600 }
  expect bucket.change_limits(smaller, hour) fails DebtTooDeep { earliest_ns: none }
  bucket.change_limits(narrow_link, hour)
  expect bucket.balance() == -1000
  expect bucket.earliest_ns(1) == hour + second
}

test "what's held can be spent during a pause, which earns nothing" {
  var bucket = Bucket(link, 0)
  bucket.change_limits(Limits { ..link, rate: 0 }, 0)
  expect bucket.admit(1500, second) == :conforms
  bucket.change_limits(link, hour)
  expect bucket.balance() == 500
}

test "a refusal has no time beyond the end of the clock" {
  var bucket = in_deepest_debt(1, 0)
  just_in_time = Limits { ..bucket.limits, max_packet: most - 1 }
  expect bucket.change_limits(just_in_time, 0) fails DebtTooDeep { earliest_ns: some(most) }
  too_late = Limits { ..bucket.limits, max_packet: each(most - 2, 0) }
  expect bucket.change_limits(too_late, 0) fails DebtTooDeep { earliest_ns: none }
}

test "a different period rounds the balance down" {
  limits = Limits { rate: 1, period_ns: 3, burst: 5, max_packet: 5 }
  var bucket = Bucket(limits, 0)
  expect bucket.admit(5, 0) == :conforms

  // 2/3 of a token becomes 1/2, and then 1/3.
  bucket.change_limits(Limits { ..limits, period_ns: 2 }, 2)
  expect bucket.earliest_ns(1) == 3
  bucket.change_limits(limits, 2)
  expect bucket.earliest_ns(1) == 4
}

test "a change that leaves out the period goes back to one second" {
  var bucket = drained(three_a_minute)
  expect bucket.earliest_ns(1) == 20 * second
  bucket.change_limits(Limits { rate: 3, burst: 5, max_packet: 1 }, 0)
  expect bucket.earliest_ns(1) == 333_333_334
}

test "a pause with a short period loses the fraction, and one with the same period keeps it" {
  (period_ns, next_ns) = each((1, 39 * second), (60 * second, 20 * second))
  var bucket = drained(three_a_minute)
  bucket.change_limits(Limits { ..three_a_minute, rate: 0, period_ns }, 19 * second)
  bucket.change_limits(three_a_minute, 19 * second)
  expect bucket.earliest_ns(1) == next_ns
}

test "the deepest debt is rounded away from zero" {
  var bucket = in_deepest_debt(1, 0)
  bucket.change_limits(Limits { ..bucket.limits, rate: most, period_ns: most - 1 }, 1)
  expect bucket.balance() == -most
  expect bucket.earliest_ns(0) == most
}

test "the largest limits can be changed across the longest interval" {
  var bucket = in_deepest_debt(most, Int.min_value())
  limits = Limits { rate: 0, period_ns: each(1, most), burst: each(0, most), max_packet: 0 }
  expect bucket.change_limits(limits, -2) fails DebtTooDeep { earliest_ns: some(-1) }
  bucket.change_limits(limits, most)
  expect bucket == Bucket.borrowing(limits, most)
}

test "a throttle that adjusts itself ten times a second hands out only one burst" {
  var bucket = Bucket(link, 0), sent = 0
  for tenth in 0..=10 {
    now_ns = tenth * 100 * millisecond
    bucket.change_limits(Limits { ..link, rate: if tenth % 2 == 0 { 500 } else { 1500 } }, now_ns)
    while bucket.admit(1, now_ns) == :conforms { sent += 1 }
  }

  expect sent == 2000 + 1000
}

expect "{DebtTooDeep { earliest_ns: 7 }}"
  == "the debt is more than the new maximum packet until 7 ns"

expect "{DebtTooDeep { earliest_ns: none }}"
  == "the debt is more than the new maximum packet, and waiting won't help"

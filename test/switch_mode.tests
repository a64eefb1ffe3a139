// Turns borrowing on and off in buckets that are in use, as an importer would.
import token_bucket { Bucket, Limits, Mode, StillInDebt, TimeWentBack }
import ./helpers {
  borrowing, in_debt, largest_limits, link, millisecond, most, narrow_link, second,
}

test "a packet that was too early conforms on credit once borrowing is on" {
  var bucket = Bucket(link, 0)
  expect bucket.admit(1500, 0) == :conforms
  expect bucket.admit(1500, 100 * millisecond) == :too_early
  bucket.switch_mode(borrowing(), 100 * millisecond)
  expect bucket.may_borrow and bucket.balance() == 600
  expect bucket.admit(1500, 100 * millisecond) == :conforms
  expect bucket.balance() == -900
  expect bucket.earliest_ns(1) == second
}

test "a packet needs its whole size once borrowing is off" {
  var bucket = Bucket.borrowing(link, 0)
  expect bucket.admit(1500, 0) == :conforms
  bucket.switch_mode(Mode.strict(), 250 * millisecond)
  expect not bucket.may_borrow and bucket.balance() == 750
  expect bucket.earliest_ns(1500) == second
  expect bucket.admit(751, 250 * millisecond) == :too_early
  expect bucket.admit(750, 250 * millisecond) == :conforms
  expect bucket.balance() == 0
}

test "a packet above the burst is too large only while borrowing is off" {
  var bucket = Bucket.borrowing(narrow_link, 0)
  bucket.switch_mode(Mode.strict(), 10 * second)
  expect bucket.balance() == 500
  expect bucket.admit(1500, 10 * second) == :too_large
  expect bucket.earliest_ns(1500) is none
  bucket.switch_mode(borrowing(), 10 * second)
  expect bucket.admit(1500, 10 * second) == :conforms
  expect bucket.balance() == -1000
}

test "a fraction of a token carries over switches" {
  var bucket = Bucket(Limits { rate: 1, period_ns: 3, burst: 5, max_packet: 5 }, 0)
  expect bucket.admit(5, 0) == :conforms
  bucket.switch_mode(borrowing(), 1)
  bucket.switch_mode(Mode.strict(), 2)
  expect bucket.earliest_ns(1) == 3
}

test "a switch whose time goes back fails, and one to the same mode is just a refill" {
  var bucket = Bucket(link, 0)
  expect bucket.admit(1500, second) == :conforms
  var refilled = copy bucket
  expect bucket.switch_mode(borrowing(), 999_999_999) fails TimeWentBack {
    given_ns: 999_999_999,
    latest_ns: second,
  }

  expect not bucket.may_borrow and bucket.balance() == 500 and bucket.latest_ns == second
  expect bucket == refilled
  bucket.switch_mode(Mode.strict(), 1500 * millisecond)
  refilled.refill(1500 * millisecond)
  expect bucket == refilled and bucket.balance() == 1000
}

test "a change of limits keeps the mode that a switch set" {
  var bucket = Bucket(link, 0)
  expect bucket.admit(1500, 0) == :conforms
  bucket.switch_mode(borrowing(), 500 * millisecond)
  bucket.change_limits(Limits { ..bucket.limits, rate: 100 }, 500 * millisecond)
  expect bucket.may_borrow
  expect bucket.admit(1500, 500 * millisecond) == :conforms
  expect bucket.balance() == -500
  expect bucket.earliest_ns(0) == 5500 * millisecond
}

test "a mode brings nothing else from the bucket that it was read from" {
  var bucket = Bucket(link, 0)
  bucket.switch_mode(in_debt().mode(), 0)
  expect bucket == Bucket.borrowing(link, 0)
  bucket.switch_mode(Bucket(narrow_link, most).mode(), 0)
  expect bucket == Bucket(link, 0)
}

test "borrowing can't be turned off until the last nanosecond of a debt is repaid" {
  var bucket = in_debt()
  for now_ns in [0, 100 * millisecond, second - 1] {
    expect bucket.switch_mode(Mode.strict(), now_ns) fails StillInDebt { earliest_ns: some(second) }
    expect bucket == in_debt()
  }

  bucket.switch_mode(Mode.strict(), second)
  expect not bucket.may_borrow and bucket.balance() == 0
}

test "a packet that comes first at the time to try again puts the switch off" {
  var bucket = in_debt()
  expect bucket.admit(1000, second) == :conforms
  expect bucket.switch_mode(Mode.strict(), second) fails StillInDebt {
    earliest_ns: some(2 * second),
  }
}

test "a caller who tries again before each packet gets the switch, and lends no more" {
  var bucket = in_debt(), sent = 0
  for tenth in 0..=15 {
    now_ns = tenth * 100 * millisecond
    bucket.switch_mode(Mode.strict(), now_ns) catch StillInDebt(_) {}
    expect bucket.may_borrow == (now_ns < second)
    if bucket.admit(500, now_ns) == :conforms { sent += 500 }
  }

  expect sent == 500 and bucket.balance() == 0
}

test "asking for borrowing during a debt is just a refill" {
  now_ns = each(0, 1, second - 1, 10 * second)
  var switched = in_debt(), refilled = in_debt()
  switched.switch_mode(borrowing(), now_ns)
  refilled.refill(now_ns)
  expect switched == refilled
}

test "a time that goes back fails as such, whatever the debt" {
  var bucket = in_debt()
  mode = each(Mode.strict(), borrowing())
  expect bucket.switch_mode(mode, -1) fails TimeWentBack { given_ns: -1, latest_ns: 0 }
  expect bucket == in_debt()
}

test "a refusal has no time during a pause, or beyond the end of the clock" {
  var bucket = in_debt()
  bucket.change_limits(Limits { ..narrow_link, rate: each(0, 1), period_ns: most }, 0)
  expect bucket.switch_mode(Mode.strict(), most) fails StillInDebt { earliest_ns: none }
}

test "the largest limits can be switched across the longest interval" {
  var bucket = Bucket(largest_limits, Int.min_value())
  bucket.switch_mode(borrowing(), Int.min_value())
  for _ in 0..2 { expect bucket.admit(most, Int.min_value()) == :conforms }
  expect bucket.switch_mode(Mode.strict(), -2) fails StillInDebt { earliest_ns: some(-1) }
  bucket.switch_mode(Mode.strict(), most)
  expect bucket == Bucket(largest_limits, most)
}

test "a customer who moves ten times a second gets only one burst and one loan" {
  var bucket = Bucket(link, 0), sent = 0
  for tenth in 0..=10 {
    now_ns = tenth * 100 * millisecond
    for mode in [Mode.strict(), borrowing()] {
      bucket.switch_mode(mode, now_ns) catch StillInDebt(_) {}
      while bucket.admit(1500, now_ns) == :conforms { sent += 1500 }
    }
  }

  expect sent == 2000 + 1000 + 1500
}

expect "{StillInDebt { earliest_ns: 7 }}"
  == "the bucket is in debt, so borrowing can't be turned off until 7 ns"

expect "{StillInDebt { earliest_ns: none }}"
  == "the bucket is in debt, so borrowing can't be turned off, and waiting won't help"

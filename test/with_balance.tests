// Starts buckets from a stated balance, as an importer would.
import token_bucket { BalanceTooLow, Bucket, DebtTooDeep, Limits, Mode, StillInDebt, TimeWentBack }
import ./helpers { borrowing, largest_limits, link, most, narrow_link, second }

test "a bucket that starts in debt repays it first" {
  var bucket = Bucket.with_balance(narrow_link, borrowing(), -1000, 0)
  expect bucket.admit(1500, 0) == :too_early
  expect bucket.earliest_ns(1500) == second
  expect bucket.admit(1500, second) == :conforms
  expect bucket.balance() == -1500
}

test "a bucket holds the stated balance at the stated time, and earns from then on" {
  var bucket = Bucket.with_balance(link, Mode.strict(), 500, 7 * second)
  expect bucket.admit(1, 6 * second) fails TimeWentBack {
    given_ns: 6 * second,
    latest_ns: 7 * second,
  }

  expect bucket.admit(501, 7 * second) == :too_early
  expect bucket.admit(500, 7 * second) == :conforms
  expect bucket.balance() == 0
  expect bucket.earliest_ns(1000) == 8 * second
}

test "a balance above the burst is cut to it" {
  balance = each(2000, 2001, most)
  expect Bucket.with_balance(link, Mode.strict(), balance, 0).balance() == 2000
  expect Bucket.with_balance(link, Mode.strict(), balance, 0) == Bucket(link, 0)
  expect Bucket.with_balance(link, borrowing(), balance, 0) == Bucket.borrowing(link, 0)
}

test "a strict bucket can't start in debt" {
  expect Bucket.with_balance(link, Mode.strict(), 0, 0).balance() == 0
  given = each(-1, Int.min_value())
  expect Bucket.with_balance(link, Mode.strict(), given, 0) fails BalanceTooLow { given, lowest: 0 }
}

test "a borrowing bucket can't start with a debt of more than one maximum packet" {
  expect Bucket.with_balance(link, borrowing(), -1500, 0).balance() == -1500
  given = each(-1501, Int.min_value())
  expect Bucket.with_balance(link, borrowing(), given, 0) fails BalanceTooLow {
    given,
    lowest: -1500,
  }
}

test "a borrowing bucket with a maximum packet of zero can't start in debt" {
  closed = Limits { ..link, max_packet: 0 }
  expect Bucket.with_balance(closed, borrowing(), -1, 0) fails BalanceTooLow {
    given: -1,
    lowest: 0,
  }
}

test "a debt that a bucket starts with holds up a switch and a change, even at a negative time" {
  start_ns = -5 * second
  var bucket = Bucket.with_balance(link, borrowing(), -1500, start_ns)
  expect bucket.switch_mode(Mode.strict(), start_ns) fails StillInDebt {
    earliest_ns: some(-3_500_000_000),
  }

  expect bucket.change_limits(Limits { ..link, max_packet: 600 }, start_ns) fails DebtTooDeep {
    earliest_ns: some(-4_100_000_000),
  }
}

test "a bucket can start as far from full as the types allow" {
  var bucket = Bucket.with_balance(largest_limits, borrowing(), -most, Int.min_value())
  expect bucket.balance() == -most
  expect bucket.earliest_ns(0) == -1
  bucket.refill(most)
  expect bucket.balance() == most
}

test "a new start is the way back from a time far in the future" {
  var bucket = Bucket.with_balance(link, borrowing(), -1000, 0)
  expect bucket.admit(9000, most) == :too_large

  // The bad time has repaid the debt and filled the bucket, so this balance mustn't be kept.
  expect bucket.balance() == 2000
  bucket = Bucket.with_balance(bucket.limits, bucket.mode(), -bucket.limits.max_packet, second)
  expect bucket.admit(1500, second) == :too_early
  expect bucket.admit(1500, 2_500_000_000) == :conforms
}

expect "{BalanceTooLow { given: -1501, lowest: -1500 }}"
  == "the balance of -1501 is below the lowest allowed, which is -1500"

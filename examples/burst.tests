import token_bucket { Bucket, Limits, Mode }
import /test/helpers { borrowing, mode_that, most }

// Returns a full bucket for packets of 1500, with the burst that the README gives.
fn advised(rate: Int, may_borrow: Bool, tick_ns: Int, late_ns: Int) -> Bucket {
  limits = Limits { rate, burst: 0, max_packet: 1500 }
  mode = mode_that(may_borrow)
  burst = enough_burst(limits, mode, tick_ns, late_ns) else panic("these numbers are small")
  var bucket = Bucket(Limits { ..limits, burst }, 0)
  bucket.switch_mode(mode, 0)
  bucket
}

test "a shaper that always wakes 50 microseconds late gets the whole rate" {
  var bucket = advised(125_000_000, each(false, true), tick_ns: 1, late_ns: 50_000), now_ns = 0
  expect bucket.limits.burst <= 7751
  for _ in 0..100_000 {
    while bucket.admit(1500, now_ns) != :conforms {
      now_ns = (bucket.earliest_ns(1500) else panic("the rate isn't zero")) + 50_000
    }
  }

  expect now_ns <= 1_200_000_000
}

test "the burst goes by the period, is rounded up, and is none if it's too large for an Int" {
  slow = Limits { rate: 3, period_ns: 10, burst: 0, max_packet: 5 }
  expect enough_burst(slow, Mode.strict(), tick_ns: 4, late_ns: 3) == 8
  expect enough_burst(slow, borrowing(), tick_ns: 4, late_ns: 3) == 3
  fastest = Limits { ..slow, rate: most }
  expect enough_burst(fastest, Mode.strict(), tick_ns: each(10, 11), late_ns: 0) is none
}

test "a meter on a microsecond clock refuses nothing of an even stream, up to the whole rate" {
  gap_ns = each(240, 120)
  var bucket = advised(12_500_000_000, each(false, true), tick_ns: 1000, late_ns: 0), refused = 0
  expect bucket.limits.burst <= 14_013
  for number in 0..100_000 {
    if bucket.admit(1500, number * gap_ns / 1000 * 1000) != :conforms { refused += 1 }
  }

  expect refused == 0
}

// Offers packets to buckets of both modes, and asks for earliest times, as an importer would.
import token_bucket { Bucket, Limits, TimeWentBack }
import ./helpers { drained, hour, largest_limits, link, most, narrow_link, second, wide_link }

test "a new bucket lets one burst through at once, and no more" {
  var bucket = Bucket(wide_link, 0)
  expect bucket.balance() == 3000
  expect bucket.admit(1500, 0) == :conforms
  expect bucket.admit(1500, 0) == :conforms
  expect bucket.admit(1, 0) == :too_early
  expect bucket.balance() == 0
}

test "a packet conforms from the nanosecond at which the bucket holds its size" {
  var bucket = drained(Limits { ..wide_link, rate: 3 })
  expect bucket.admit(1, 333_333_333) == :too_early
  expect bucket.admit(1, 333_333_334) == :conforms
  expect bucket.admit(1, 666_666_666) == :too_early
  expect bucket.admit(1, 666_666_667) == :conforms
  expect bucket.admit(1, second - 1) == :too_early
  expect bucket.admit(1, second) == :conforms
}

test "a packet that's refused costs nothing" {
  var bucket = drained(wide_link)
  expect bucket.admit(1001, second) == :too_early
  expect bucket.admit(1501, second) == :too_large
  expect bucket.admit(1000, second) == :conforms
}

test "a packet above the burst is too large, even if it's within the maximum" {
  var bucket = Bucket(Limits { ..wide_link, burst: 1000 }, 0)
  expect bucket.admit(1001, 0) == :too_large
  expect bucket.admit(1000, 0) == :conforms
}

test "an empty packet conforms in an empty bucket" {
  var bucket = drained(wide_link)
  expect bucket.admit(0, 0) == :conforms
}

test "refills that are each less than a token add up exactly" {
  var bucket = drained(Limits { ..wide_link, rate: 7, period_ns: 1000 })
  for now in 1..=9999 { bucket.refill(now) }
  expect bucket.balance() == 69
  bucket.refill(10_000)
  expect bucket.balance() == 70
}

test "a full bucket saves up nothing, not even part of a token" {
  var bucket = Bucket(Limits { rate: 1, burst: 1, max_packet: 1 }, 0)
  expect bucket.admit(1, 100 * second - 1) == :conforms
  expect bucket.admit(1, 101 * second - 2) == :too_early
  expect bucket.admit(1, 101 * second - 1) == :conforms
}

test "a rate of zero never refills" {
  var bucket = drained(Limits { ..wide_link, rate: 0 })
  expect bucket.admit(1, most) == :too_early
}

test "a time that goes back fails, and changes nothing" {
  var bucket = Bucket(wide_link, 5)
  expect bucket.admit(1501, 10) == :too_large
  before = bucket
  expect bucket.admit(1, 9) fails TimeWentBack { given_ns: 9, latest_ns: 10 }
  expect bucket.refill(9) fails TimeWentBack { given_ns: 9, latest_ns: 10 }
  expect bucket == before
  expect bucket.admit(1, 10) == :conforms
}

expect "{TimeWentBack { given_ns: 9, latest_ns: 10 }}" == "the time went back from 10 ns to 9 ns"

test "the largest limits work across the longest interval" {
  var bucket = Bucket(largest_limits, Int.min_value())
  expect bucket.admit(most, Int.min_value()) == :conforms
  expect bucket.admit(2, Int.min_value() + 1) == :too_early
  expect bucket.balance() == 1
  bucket.refill(most)
  expect bucket.balance() == most
}

test "a borrowing bucket lets a packet through on credit" {
  var bucket = Bucket.borrowing(wide_link, 0)
  for size in [1500, 1400, 1500] { expect bucket.admit(size, 0) == :conforms }
  expect bucket.balance() == -1400
}

test "nothing conforms until the last nanosecond of the debt is repaid" {
  size = each(0, 1, 1500)
  var bucket = Bucket.borrowing(narrow_link, 0)
  expect bucket.admit(1500, 0) == :conforms
  expect bucket.admit(size, second - 1) == :too_early
  expect bucket.balance() == -1
  expect bucket.admit(size, second) == :conforms
  expect bucket.balance() == -size
}

test "borrowing doesn't let through more than a maximum packet" {
  var bucket = Bucket.borrowing(wide_link, 0)
  expect bucket.admit(1501, 0) == :too_large
  expect bucket.balance() == 3000
}

test "a rate and a burst of zero still lend one packet" {
  var bucket = Bucket.borrowing(Limits { ..link, rate: 0, burst: 0 }, 0)
  expect bucket.admit(1500, 0) == :conforms
  expect bucket.balance() == -1500
  expect bucket.admit(0, hour) == :too_early
  expect bucket.earliest_ns(0) is none
}

test "a maximum packet of zero lets only empty packets through, even with borrowing" {
  var bucket = Bucket.borrowing(Limits { ..link, max_packet: 0 }, 0)
  expect bucket.admit(0, 0) == :conforms
  expect bucket.admit(1, 0) == :too_large
}

test "the deepest debt that the types allow is kept exactly" {
  var bucket = Bucket.borrowing(Limits { ..largest_limits, rate: 1 }, 0)
  expect bucket.admit(most, 0) == :conforms
  expect bucket.admit(most, 0) == :conforms
  expect bucket.admit(0, most - 1) == :too_early
  expect bucket.balance() == -most
  bucket.refill(most)
  expect bucket.balance() == 1 - most
}

test "a strict bucket's earliest time is when it will hold the packet" {
  expect Bucket(wide_link, 7).earliest_ns(1500) == 7
  expect drained(wide_link).earliest_ns(1500) == 1_500_000_000
  expect drained(Limits { ..wide_link, rate: 3 }).earliest_ns(1) == 333_333_334
}

test "a borrowing bucket's earliest time is when its debt is repaid, whatever the packet" {
  var bucket = Bucket.borrowing(narrow_link, 0)
  expect bucket.admit(1500, 0) == :conforms
  expect bucket.earliest_ns(each(0, 1, 1500)) == second
}

test "a packet that can never conform has no earliest time" {
  expect Bucket(wide_link, 0).earliest_ns(1501) is none
  expect drained(Limits { ..wide_link, rate: 0 }).earliest_ns(1) is none
  expect drained(Limits { ..wide_link, rate: 0 }).earliest_ns(0) == 0
}

test "there's no earliest time beyond the end of the clock" {
  bucket = drained(Limits { ..wide_link, rate: 1, period_ns: most })
  expect bucket.earliest_ns(1) == most
  expect bucket.earliest_ns(each(2, 3, 1500)) is none
}

// Returns the times at which a shaper sends six one-token packets that are all waiting.
fn send_times(start: Bucket) -> List<Int> {
  var bucket = copy start, times = List<Int>()
  for _ in 0..6 {
    send_ns = bucket.earliest_ns(1) else panic("the rate isn't zero")
    expect bucket.admit(1, send_ns) == :conforms
    times.push(send_ns)
  }

  times
}

test "rounding a shaper's waits up to a nanosecond doesn't add up, if the bucket has room" {
  limits = Limits { rate: 3, period_ns: 10, burst: 2, max_packet: 1 }
  expect send_times(Bucket(limits, 0)) == [0, 0, 4, 7, 10, 14]
  expect send_times(Bucket.borrowing(Limits { ..limits, burst: 1 }, 0)) == [0, 0, 4, 7, 10, 14]
}

test "with no room to spare, packets are evenly spaced, and each gap is rounded up" {
  limits = Limits { rate: 3, period_ns: 10, burst: 1, max_packet: 1 }
  expect send_times(Bucket(limits, 0)) == [0, 4, 8, 12, 16, 20]
  expect send_times(Bucket.borrowing(Limits { ..limits, burst: 0 }, 0)) == [0, 4, 8, 12, 16, 20]
}

test "after an idle hour the earliest time is in the past, but a shaper sends just one burst" {
  arrival_ns = hour
  var bucket = Bucket(wide_link, 0), now_ns = arrival_ns
  expect bucket.earliest_ns(1000) == 0
  for delay in [0, 0, 0, second, 2 * second] {
    now_ns = max(now_ns, bucket.earliest_ns(1000) else panic("the rate isn't zero"))
    expect now_ns == arrival_ns + delay
    expect bucket.admit(1000, now_ns) == :conforms
  }
}

test "one time far in the future stops the refills, even if its packet is refused" {
  var bucket = drained(wide_link)
  expect bucket.admit(9000, most) == :too_large
  expect bucket.admit(1, 60 * second) fails TimeWentBack { .. }

  // Packets that are judged as stragglers get one burst, and then nothing.
  for size in [1500, 1500] { expect bucket.admit(size, bucket.latest_ns) == :conforms }
  expect bucket.admit(1, max(hour, bucket.latest_ns)) == :too_early
}

test "small packets can keep a large one out of a strict bucket" {
  var bucket = drained(wide_link)
  for seconds in 1..=100 {
    expect bucket.admit(1500, seconds * second) == :too_early
    expect bucket.admit(1000, seconds * second) == :conforms
  }
}

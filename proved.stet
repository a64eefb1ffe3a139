// Laws about several calls. Each is a function that makes the real calls, and is only here for its
// proof. The package's users can't import this file.

must be proved

import ./token_bucket { Bucket, Tokens }

// Refills don't drift: stopping at any times on the way leaves the very same bucket as one refill.
pub fn split_refill_equals_whole(start: Bucket, stops_ns: [Int], end_ns: Int) -> ProofOnly<Bool> {
  require start.latest_ns <= end_ns, stops_ns.is_sorted()
  require every stop in stops_ns { start.latest_ns <= stop <= end_ns }
  claim succeeds and result

  var whole = copy start, split = copy start
  whole.refill(end_ns)
  for at, stop in stops_ns {
    invariant split.latest_ns == if at == 0 { start.latest_ns } else { stops_ns[at - 1] }
    invariant split.exact_balance() == start.balance_at(split.latest_ns)

    split.refill(stop)
  }

  split.refill(end_ns)
  proof_only(identical(split, whole))
}

pub data Packet { size: Tokens, arrival_ns: Int }

// The link is never overrun. From any state, whatever packets arrive in whatever order, those that
// conform add up to no more than one burst and what the rate earns in the time that has passed.
// Borrowing adds one maximum packet to that, and only once.
pub fn traffic_is_bounded(start: Bucket, packets: [Packet]) -> ProofOnly<Bool> {
  claim result

  spec limits = start.limits
  spec var passed = 0
  var bucket = copy start
  for packet in packets {
    invariant limits.parts(passed) + bucket.exact_balance()
      <= start.exact_balance() + limits.rate * (bucket.latest_ns - start.latest_ns)

    verdict = bucket.admit(packet.size, packet.arrival_ns) catch _ { continue }
    if verdict == :conforms {
      spec passed += packet.size
    }
  }

  spec elapsed_ns = bucket.latest_ns - start.latest_ns
  spec credit = if start.may_borrow { limits.max_packet } else { 0 }
  proof_only((passed - limits.burst - credit) * limits.period_ns <= limits.rate * elapsed_ns)
}

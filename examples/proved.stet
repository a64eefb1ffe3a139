// Laws about the advice in README.md. Each is a function that follows that advice by calling the
// examples beside this file, and is only here for its proof.

must be proved

import token_bucket { Bucket, Limits, Tokens }
import /common/packet { Packet }
import ./burst { enough_burst }
import ./plans { Customer, Plan }
import ./restart { restore, save }

// A packet that's queued. If the shaper has to wait for it, then on waking it reads a time that's
// `delay_ns` past the packet's earliest.
pub data Queued { size: Tokens, delay_ns: Int }

// With enough burst, waking late costs nothing that adds up. However many packets a shaper sends,
// it's done within one tick and one late wakeup of when the rate has paid for them all.
pub fn late_shaper_gets_the_whole_rate(
  start: Bucket,
  tick_ns: Int,
  late_ns: Int,
  packets: [Queued],
) -> ProofOnly<Bool> {
  require tick_ns >= 1, late_ns >= 0
  require enough_burst(start.limits, start.mode(), tick_ns, late_ns) is some(enough)
    and enough <= start.limits.burst

  // A sleep is measured from a reading of the clock, which may be nearly a tick behind.
  require every packet in packets { 0 <= packet.delay_ns < tick_ns + late_ns }
  claim succeeds and result

  spec limits = start.limits
  spec room = limits.rate * (tick_ns + late_ns)

  // `enough_burst` rounds up to whole tokens, so the burst has at least this many parts to spare.
  prove room <= limits.parts(limits.burst - if start.may_borrow { 0 } else { limits.max_packet })
  spec var sent = 0
  var bucket = copy start
  for packet in packets {
    invariant limits.parts(sent) + bucket.exact_balance()
      == start.exact_balance() + limits.rate * (bucket.latest_ns - start.latest_ns)

    // Once the shaper has had to wait, it holds less than a tick and a late wakeup earn.
    invariant bucket.latest_ns == start.latest_ns or bucket.exact_balance() < room

    due_ns = bucket.earliest_ns(packet.size) else continue
    delay_ns = if due_ns > bucket.latest_ns { packet.delay_ns } else { 0 }
    now_ns = due_ns.checked_add(delay_ns) else continue
    if due_ns > bucket.latest_ns {
      proof late_wakeup_spills_nothing(bucket, packet.size, due_ns, now_ns, tick_ns + late_ns)
    }

    if bucket.admit(packet.size, now_ns) != :conforms { return proof_only(false) }
    spec sent += packet.size
  }

  spec elapsed_ns = bucket.latest_ns - start.latest_ns
  spec to_earn = limits.parts(sent) - start.exact_balance()
  proof_only(elapsed_ns == 0 or limits.rate * (elapsed_ns - tick_ns - late_ns) < to_earn)
}

// A packet was still too early a nanosecond before it was due, so what's earned from then until the
// shaper wakes fits in the room to spare.
proof fn late_wakeup_spills_nothing(
  bucket: Bucket,
  size: Int,
  due_ns: Int,
  now_ns: Int,
  slack_ns: Int,
) {
  spec limits = bucket.limits
  spec needed = if bucket.may_borrow { 0 } else { limits.parts(size) }
  spec unspilled = bucket.exact_balance() + limits.rate * (now_ns - bucket.latest_ns)

  require size <= limits.max_packet, not bucket.would_conform(size, due_ns - 1)
  require due_ns <= now_ns < due_ns + slack_ns
  require needed + limits.rate * slack_ns <= limits.parts(limits.burst)

  claim bucket.balance_at(now_ns) == unspilled and unspilled < needed + limits.rate * slack_ns
}

// A packet that really arrives at `arrival_ns`, when the clock reads `stamp_ns`.
pub data Stamped { size: Tokens, arrival_ns: Int, stamp_ns: Int }

// With enough burst, a coarse clock refuses nothing of a stream that keeps to the rate.
pub fn coarse_meter_refuses_nothing(start: Bucket, tick_ns: Int, packets: [Stamped]) -> Bool {
  require tick_ns >= 1, start.balance() == start.limits.burst
  require enough_burst(start.limits, start.mode(), tick_ns, 0) is some(enough)
    and enough <= start.limits.burst
  require every packet in packets {
    packet.size <= start.limits.max_packet
      and start.latest_ns <= packet.stamp_ns <= packet.arrival_ns < packet.stamp_ns + tick_ns
  }

  // The clock doesn't go back, and no packet comes until the rate has paid for the one before it.
  require every at in 1..packets.size {
    packets[at - 1].stamp_ns <= packets[at].stamp_ns
      and packets[at - 1].size * start.limits.period_ns
        <= start.limits.rate * (packets[at].arrival_ns - packets[at - 1].arrival_ns)
  }

  claim succeeds and result

  spec limits = start.limits
  var bucket = copy start
  for at, packet in packets {
    // By the true time, the bucket was full when the last packet came.
    invariant if at == 0 {
      identical(bucket, start)
    } else {
      last = packets[at - 1]
      bucket.latest_ns == last.stamp_ns
        and bucket.exact_balance() + limits.rate * (last.arrival_ns - last.stamp_ns)
          >= limits.parts(limits.burst - last.size)
    }

    if bucket.admit(packet.size, packet.stamp_ns) != :conforms { return false }
  }

  true
}

// A restart never gains a token or forgives a debt, whatever the new clock reads. It always works,
// keeps the limits and the mode, and loses less than one token of what was held at the save.
pub fn restart_gains_nothing(start: Bucket, saved_ns: Int, restart_ns: Int) -> ProofOnly<Bool> {
  require start.latest_ns <= saved_ns
  claim succeeds and result

  var stopped = copy start
  bucket = restore(save(edit stopped, saved_ns), restart_ns)
  spec held = start.balance_at(saved_ns)
  proof_only(
    bucket.limits == start.limits
      and bucket.may_borrow == start.may_borrow
      and bucket.latest_ns == restart_ns
      and held - start.limits.parts(1) < bucket.exact_balance() <= held
  )
}

fn is_on(customer: Customer, plan: Plan) -> Bool {
  customer.next_plan is none
    and customer.bucket.limits == plan.limits
    and customer.bucket.may_borrow == plan.mode.may_borrow
}

// No sender can put off a move. Once it's asked for, a packet only conforms under the new plan, and
// each packet finds the move finished unless there's still a debt.
pub fn sender_cant_put_off_a_move(
  start: Customer,
  plan: Plan,
  asked_ns: Int,
  packets: [Packet],
) -> Bool {
  claim result

  var customer = copy start
  customer.move_to(plan, asked_ns) catch _ {}
  for packet in packets {
    invariant is_on(customer, plan) or identical(customer.next_plan, some(plan))

    verdict = customer.admit(packet.size, packet.arrival_ns) catch _ { continue }
    if verdict == :conforms and packet.size > plan.limits.max_packet { return false }
    is_waiting = verdict != :conforms and customer.bucket.balance() < 0
    if not (is_on(customer, plan) or is_waiting) { return false }
  }

  true
}

// A pause never blocks a move. The new plan's rate repays the debt from when the move is asked for,
// and the move can be finished exactly when what's left is a debt that the plan allows.
pub fn paused_debt_is_repaid_at_the_new_rate(
  start: Customer,
  plan: Plan,
  asked_ns: Int,
  retry_ns: Int,
) -> ProofOnly<Bool> {
  require start.bucket.limits.rate == 0, start.bucket.latest_ns <= asked_ns <= retry_ns
  claim result

  spec paused = start.bucket.limits
  spec held = start.bucket.exact_balance()
  spec allowed = if plan.mode.may_borrow { plan.limits.max_packet } else { 0 }
  spec earned = plan.limits.rate * (retry_ns - asked_ns)

  var customer = copy start

  // In a pause, `move_to` starts the new rate first exactly when there's a debt.
  prove (start.bucket.earliest_ns(0) is none) == (held < 0)
  customer.move_to(plan, asked_ns) catch _ {}
  spec carried = customer.bucket.exact_balance()

  // Whether or not that try finished the move, the bucket now earns as the new plan does, from the
  // balance that was carried over. With these facts, the second try needn't go through each case.
  prove customer.bucket.latest_ns == asked_ns
  prove customer.bucket.limits.rate == plan.limits.rate
    and customer.bucket.limits.period_ns == plan.limits.period_ns
    and customer.bucket.limits.burst == plan.limits.burst
  prove plan.limits.carries_over(carried, held, paused)
  customer.move_to(plan, retry_ns) catch _ {}

  // This is the law, but in the new plan's parts, and for the balance after it was rounded to them.
  prove is_on(customer, plan) == (carried + earned >= -plan.limits.parts(allowed))

  // The balance before that rounding gives the same answer.
  proof rounding_delays_nothing(
    plan.limits,
    carried,
    held,
    paused,
    -plan.limits.parts(allowed) - earned,
  )

  // Each amount is multiplied by the other's period, as their parts may differ in size.
  spec to_repay = -held - paused.parts(allowed)
  proof_only(
    is_on(customer, plan) == (to_repay * plan.limits.period_ns <= earned * paused.period_ns)
  )
}

// Rounding a balance down to a new period doesn't take it below any whole number of the new parts.
proof fn rounding_delays_nothing(
  limits: Limits,
  carried: Int,
  held: Int,
  previous: Limits,
  parts: Int,
) {
  require limits.carries_over(carried, held, previous), parts <= 0
  claim (carried >= parts) == (held * limits.period_ns >= parts * previous.period_ns)
}

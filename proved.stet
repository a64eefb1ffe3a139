// Laws about several calls, by subject: refills, packets, shapers, changes of limits, switches of
// mode, and bounds on traffic. Each is a function that makes the real calls, and is only here for
// its proof. The package's users can't import this file.
//
// Unless its comment mentions the exact balance, a law is stated without the spec functions in
// token_bucket.stet, so it would catch a slip that was made in both a spec function and the code.

must be proved

import ./common/packet { Packet }
import ./token_bucket { Bucket, DebtTooDeep, Limits, Mode, StillInDebt, Tokens }

// ---- Refills ----

// Refills don't drift: stopping at any times on the way leaves the very same bucket as one refill.
pub fn split_refill_equals_whole(start: Bucket, stops_ns: [Int], end_ns: Int) -> ProofOnly<Bool> {
  require start.latest_ns <= end_ns, stops_ns.is_sorted()
  require every stop in stops_ns { start.latest_ns <= stop <= end_ns }
  claim succeeds and result

  var whole = copy start, split = copy start
  whole.refill(end_ns)
  for at, stop in stops_ns {
    invariant split.latest_ns == if at == 0 { start.latest_ns } else { stops_ns[at - 1] }
    invariant split.exact_balance() == start.balance_at(split.latest_ns)

    split.refill(stop)
  }

  split.refill(end_ns)
  proof_only(identical(split, whole))
}

// ---- Packets ----

// The verdict and the charge are what the spec says, given the balance that a caller can read.
pub fn verdict_follows_the_balance(start: Bucket, packet: Packet) -> Bool {
  require start.latest_ns <= packet.arrival_ns
  claim succeeds and result

  var watched = copy start, bucket = copy start
  watched.refill(packet.arrival_ns)
  held = watched.balance()
  if bucket.admit(packet.size, packet.arrival_ns) == :conforms {
    packet.size <= start.limits.max_packet
      and held >= 0
      and (start.may_borrow or held >= packet.size)
      and bucket.balance() == held - packet.size
  } else {
    bucket.balance() == held
      and (packet.size > start.limits.max_packet
        or held < 0
        or (not start.may_borrow and held < packet.size))
  }
}

// Asking is free: packets that are refused, or that come with an earlier time, leave the very same
// bucket as if they had never been offered.
pub fn refusals_leave_no_trace(start: Bucket, packets: [Packet], end_ns: Int) -> ProofOnly<Bool> {
  require start.latest_ns <= end_ns
  require every packet in packets { packet.arrival_ns <= end_ns }
  claim succeeds and result

  var quiet = copy start, asked = copy start
  quiet.refill(end_ns)
  for packet in packets {
    invariant start.latest_ns <= asked.latest_ns <= end_ns
    invariant asked.exact_balance() == start.balance_at(asked.latest_ns)

    verdict = asked.admit(packet.size, packet.arrival_ns) catch _ { continue }

    // The law is only about runs in which nothing conforms.
    if verdict == :conforms { return proof_only(true) }
  }

  asked.refill(end_ns)
  proof_only(identical(asked, quiet))
}

// Nobody is locked out. Whatever has been sent or borrowed, once the rate has had time to earn one
// maximum packet, any packet that's within the limits conforms.
pub fn waiting_is_bounded(start: Bucket, packet: Packet) -> Bool {
  require packet.size <= start.limits.max_packet
  require start.may_borrow or packet.size <= start.limits.burst
  require start.latest_ns <= packet.arrival_ns
  require start.limits.rate * (packet.arrival_ns - start.latest_ns)
    >= start.limits.max_packet * start.limits.period_ns
  claim succeeds and result

  var bucket = copy start
  bucket.admit(packet.size, packet.arrival_ns) == :conforms
}

// ---- Shapers ----

// A shaper that offers a packet at its `earliest_ns`, or at any later time, is never refused,
// whether or not the bucket has room to spare.
pub fn shaper_is_never_refused(start: Bucket, size: Tokens, now_ns: Int) -> Bool {
  claim succeeds and result

  var bucket = copy start
  ready_ns = bucket.earliest_ns(size) else return true
  now_ns < ready_ns or bucket.admit(size, now_ns) == :conforms
}

// The link is never left idle. A shaper that never stalls, and wakes exactly at each packet's
// `earliest_ns`, is never refused. However many it sends, it's done within a nanosecond of when the
// rate has paid for them all, counting from the exact balance at the start.
//
// `late_shaper_gets_the_whole_rate`, in examples/proved.stet, needs a burst with
// room for the maximum packet. This one only needs room for the packets that are sent, so it also
// covers a strict bucket whose burst is no more than its maximum packet.
pub fn shaper_gets_the_whole_rate(start: Bucket, sizes: [Tokens]) -> ProofOnly<Bool> {
  // A wait is rounded up to a nanosecond, and what that earns is only kept if the bucket has room.
  require every size in sizes {
    start.limits.rate
      <= (start.limits.burst - if start.may_borrow { 0 } else { size }) * start.limits.period_ns
  }

  claim succeeds and result

  spec limits = start.limits
  spec var sent = 0
  var bucket = copy start
  for size in sizes {
    invariant limits.parts(sent) + bucket.exact_balance()
      == start.exact_balance() + limits.rate * (bucket.latest_ns - start.latest_ns)

    // Once the shaper has had to wait, it holds less than one nanosecond earns.
    invariant bucket.latest_ns == start.latest_ns or bucket.exact_balance() < limits.rate

    send_ns = bucket.earliest_ns(size) else continue
    if bucket.admit(size, send_ns) != :conforms { return proof_only(false) }
    spec sent += size
  }

  spec elapsed_ns = bucket.latest_ns - start.latest_ns
  spec to_earn = limits.parts(sent) - start.exact_balance()
  proof_only(elapsed_ns == 0 or limits.rate * (elapsed_ns - 1) < to_earn)
}

// ---- Changes of limits ----

// Giving the same limits again leaves the very same bucket as a refill.
pub fn same_limits_are_a_refill(start: Bucket, now_ns: Int) -> ProofOnly<Bool> {
  require start.latest_ns <= now_ns
  claim succeeds and result

  var changed = copy start, refilled = copy start
  changed.change_limits(start.limits, now_ns)
  refilled.refill(now_ns)
  proof_only(identical(changed, refilled))
}

// A change is refused exactly when the balance that a caller can read shows too deep a debt.
// Otherwise it neither adds nor takes a whole token, apart from those above the new burst.
pub fn change_follows_the_balance(start: Bucket, limits: Limits, now_ns: Int) -> Bool {
  require start.latest_ns <= now_ns
  claim succeeds and result

  var watched = copy start, bucket = copy start
  watched.refill(now_ns)
  held = watched.balance()
  bucket.change_limits(limits, now_ns) catch DebtTooDeep(_) { return held < -limits.max_packet }

  // The old and the new parts may differ in size. So each bound on the new balance is first shown
  // with both periods multiplied in, and then with the old one divided out. This pair shows that no
  // whole token is added.
  prove bucket.exact_balance() * start.limits.period_ns
    < start.limits.parts(held + 1) * limits.period_ns
  prove bucket.exact_balance() < limits.parts(held + 1)

  // This pair shows that none is taken, since rounding down to a new part can't pass a whole number
  // of tokens.
  prove watched.exact_balance() * limits.period_ns >= start.limits.parts(held) * limits.period_ns
  prove bucket.exact_balance() >= limits.parts(min(held, limits.burst))
  held >= -limits.max_packet and bucket.balance() == min(held, limits.burst)
}

// A change that's refused and then tried again is accepted exactly from the time that it was told.
pub fn refused_change_says_when_to_retry(
  start: Bucket,
  limits: Limits,
  now_ns: Int,
  retry_ns: Int,
) -> Bool {
  require start.latest_ns <= now_ns
  claim succeeds and result

  var bucket = copy start
  bucket.change_limits(limits, now_ns) catch DebtTooDeep(refusal) {
    is_due = refusal.earliest_ns is some(first) and first <= retry_ns
    bucket.change_limits(limits, retry_ns) catch _ { return not is_due }
    return is_due
  }

  // The law is only about a change that's refused.
  true
}

// ---- Switches of mode ----

pub data Switch { mode: Mode, now_ns: Int }

// Switching is free: any run of switches, accepted or not, that ends in the first mode leaves the
// very same bucket as one refill.
pub fn switches_leave_no_trace(start: Bucket, switches: [Switch], end_ns: Int) -> ProofOnly<Bool> {
  require start.latest_ns <= end_ns
  require every switch in switches { switch.now_ns <= end_ns }
  claim succeeds and result

  var quiet = copy start, switched = copy start
  quiet.refill(end_ns)
  for switch in switches {
    invariant start.latest_ns <= switched.latest_ns <= end_ns
    invariant switched.exact_balance() == start.balance_at(switched.latest_ns)

    switched.switch_mode(switch.mode, switch.now_ns) catch _ { continue }
  }

  switched.switch_mode(start.mode(), end_ns)
  proof_only(identical(switched, quiet))
}

// A switch is refused exactly when it would leave a strict bucket with a negative balance, as a
// caller reads it. Otherwise the caller reads the new mode, and the same balance and limits.
pub fn switch_follows_the_balance(start: Bucket, mode: Mode, now_ns: Int) -> Bool {
  require start.latest_ns <= now_ns
  claim succeeds and result

  var watched = copy start, bucket = copy start
  watched.refill(now_ns)
  held = watched.balance()
  bucket.switch_mode(mode, now_ns) catch StillInDebt(_) { return held < 0 and not mode.may_borrow }
  (held >= 0 or mode.may_borrow)
    and bucket.may_borrow == mode.may_borrow
    and bucket.balance() == held
    and bucket.limits == start.limits
}

// A switch that's refused and then tried again is accepted exactly from the time that it was told.
pub fn refused_switch_says_when_to_retry(start: Bucket, switch: Switch, retry_ns: Int) -> Bool {
  require start.latest_ns <= switch.now_ns
  claim succeeds and result

  var bucket = copy start
  bucket.switch_mode(switch.mode, switch.now_ns) catch StillInDebt(refusal) {
    is_due = refusal.earliest_ns is some(first) and first <= retry_ns
    bucket.switch_mode(switch.mode, retry_ns) catch _ { return not is_due }
    return is_due
  }

  // The law is only about a switch that's refused.
  true
}

// A move to a plan with another mode is never left half done: once the switch is accepted, so is
// any change of limits at the same time.
pub fn change_can_follow_a_switch(start: Bucket, switch: Switch, limits: Limits) -> Bool {
  require switch.mode.may_borrow != start.may_borrow
  claim succeeds and result

  var bucket = copy start

  // The law is only about a switch that's accepted.
  bucket.switch_mode(switch.mode, switch.now_ns) catch _ { return true }
  bucket.change_limits(limits, switch.now_ns)
  bucket.limits == limits and bucket.may_borrow == switch.mode.may_borrow
}

// ---- Bounds on traffic ----

// The link is never overrun. From any state, whatever packets arrive in whatever order, those that
// conform add up to no more than one burst and what the rate earns in the time that has passed.
// Borrowing adds one maximum packet to that, and only once.
//
// `traffic_is_bounded_across_any_calls` allows more kinds of call, but its bound starts from a spec
// function, and is added up call by call. This one is a formula in the limits and the time alone.
pub fn traffic_is_bounded(start: Bucket, packets: [Packet]) -> ProofOnly<Bool> {
  claim result

  spec limits = start.limits
  spec var passed = 0
  var bucket = copy start
  for packet in packets {
    invariant limits.parts(passed) + bucket.exact_balance()
      <= start.exact_balance() + limits.rate * (bucket.latest_ns - start.latest_ns)

    verdict = bucket.admit(packet.size, packet.arrival_ns) catch _ { continue }
    if verdict == :conforms {
      spec passed += packet.size
    }
  }

  spec elapsed_ns = bucket.latest_ns - start.latest_ns
  spec credit = if start.may_borrow { limits.max_packet } else { 0 }
  proof_only((passed - limits.burst - credit) * limits.period_ns <= limits.rate * elapsed_ns)
}

pub type Call =
  | admit(Packet)
  | refill(Int)
  | change_limits(Limits, Int)
  | switch_mode(Mode, Int)
  | restart(Int)

// An exact number of tokens, for adding up what was earned under different periods.
spec data Fraction { numerator: Int, denominator: Int }

spec fn Fraction.plus(self, parts: Int, period_ns: Int) -> Fraction {
  Fraction {
    numerator: @numerator * period_ns + parts * @denominator,
    denominator: @denominator * period_ns,
  }
}

spec fn Fraction.is_at_least(self, parts: Int, period_ns: Int) -> Bool {
  @denominator > 0 and parts * @denominator <= @numerator * period_ns
}

// Changing limits or modes, or restarting from the balance, never makes a token or forgives a debt.
// From any state, whatever calls are made, the packets that conform add up to no more than the
// exact balance at the start and what each rate earns while it's in force. If the bucket borrows at
// the end, that adds the maximum packet that's then in force.
pub fn traffic_is_bounded_across_any_calls(start: Bucket, calls: [Call]) -> ProofOnly<Bool> {
  claim succeeds and result

  spec var allowance = Fraction {
    numerator: start.exact_balance(),
    denominator: start.limits.period_ns,
  }

  spec var passed = 0
  var bucket = copy start
  for call in calls {
    // The allowance covers all that has conformed, and the balance too.
    invariant allowance.is_at_least(
      bucket.limits.parts(passed) + bucket.exact_balance(),
      bucket.limits.period_ns,
    )

    spec before = bucket
    spec covered = before.limits.parts(passed) + before.exact_balance()
    match call {
      :admit(packet) => {
        verdict = bucket.admit(packet.size, packet.arrival_ns) catch _ { continue }
        if verdict == :conforms {
          spec passed += packet.size
        }
      }
      :refill(now_ns) => bucket.refill(now_ns) catch _ { continue }
      :change_limits(limits, now_ns) => bucket.change_limits(limits, now_ns) catch _ { continue }
      :switch_mode(mode, now_ns) => bucket.switch_mode(mode, now_ns) catch _ { continue }
      :restart(now_ns) => {
        // The law is only about a restart that comes after the balance was read.
        if now_ns < bucket.latest_ns { continue }
        bucket = Bucket.with_balance(bucket.limits, bucket.mode(), bucket.balance(), now_ns)
      }
    }

    spec earned = before.limits.rate * (bucket.latest_ns - before.latest_ns)
    spec allowance = allowance.plus(earned, before.limits.period_ns)
    proof order_is_transitive(
      allowance,
      covered + earned,
      before.limits.period_ns,
      bucket.limits.parts(passed) + bucket.exact_balance(),
      bucket.limits.period_ns,
    )
  }

  spec credit = if bucket.may_borrow { bucket.limits.max_packet } else { 0 }
  proof_only(allowance.is_at_least(passed - credit, 1))
}

proof fn order_is_transitive(
  total: Fraction,
  parts: Int,
  period_ns: Int,
  less: Int,
  less_period_ns: Int,
) {
  require period_ns > 0, less_period_ns > 0
  require total.is_at_least(parts, period_ns), less * period_ns <= parts * less_period_ns
  claim total.is_at_least(less, less_period_ns)
}

// A token bucket that's exact to the nanosecond, for shapers, throttles and meters.
//
// It reads no clock. Every time is an Int of nanoseconds, on any clock that never goes backward.

pub module

must be proved
must not panic
must terminate

import u128 { U128 }
import ./permit { Permit }

// Importers ban borrowing by naming `Bucket.borrowing`, so there mustn't be another way to turn it
// on. A bucket can't borrow without a permit, and only that function can get one.
claim never uses permit.issue except [Bucket.borrowing]

// A number of whatever is being metered, such as bytes or bits.
pub type Tokens = Int where it >= 0

// A length of time in nanoseconds.
pub type Period = Int where it >= 1

// The bucket gains `rate` tokens in each `period_ns`, evenly, and holds at most `burst`. The period
// is one second unless it's given.
pub data Limits {
  rate: Tokens,
  burst: Tokens,
  max_packet: Tokens,
  period_ns: Period = 1_000_000_000,
}

// A packet that's too early is short of tokens. One that's too large wouldn't conform even if the
// bucket were full, so waiting won't help it unless the limits or the mode change.
pub type Verdict = conforms | too_early | too_large

// A call gave a time before the latest one that the bucket had been given.
pub data TimeWentBack { given_ns: Int, latest_ns: Int }

TimeWentBack is Shown {
  fn text(self) -> Text { "the time went back from {@latest_ns} ns to {@given_ns} ns" }
}

// A change of limits would have left the bucket owing more than its new maximum packet. The same
// change would be accepted from `earliest_ns` on, if nothing else were done first. That's none if
// the current rate is zero, or the time wouldn't fit in an Int.
pub data DebtTooDeep { earliest_ns: Int? }

DebtTooDeep is Shown {
  fn text(self) -> Text {
    problem_until("the debt is more than the new maximum packet", @earliest_ns)
  }
}

// Borrowing can't be turned off while anything is owed. The same switch would be accepted from
// `earliest_ns` on, if nothing else were done first. That's none if the rate is zero, or the time
// wouldn't fit in an Int.
pub data StillInDebt { earliest_ns: Int? }

StillInDebt is Shown {
  fn text(self) -> Text {
    problem_until("the bucket is in debt, so borrowing can't be turned off", @earliest_ns)
  }
}

// Words a refusal that a debt has caused, with the time to try again. It's inline so that each
// text is built from a constant, which is quicker.
inline fn problem_until(problem: Str, earliest_ns: Int?) -> Text {
  time_ns = earliest_ns else return "{problem}, and waiting won't help"
  "{problem} until {time_ns} ns"
}

// A bucket was to start with more debt than its mode allows. `lowest` is 0 if it's strict, and
// minus one maximum packet if it borrows.
pub data BalanceTooLow { given: Int, lowest: Int }

BalanceTooLow is Shown {
  fn text(self) -> Text {
    "the balance of {@given} is below the lowest allowed, which is {@lowest}"
  }
}

// A mode to give a bucket: `Mode.strict()`, or `Bucket.borrowing(limits, now_ns).mode()`.
//
// There's no `Mode.borrowing()`, so that a ban on `Bucket.borrowing` covers modes too. If it got
// its own permit it would escape that ban, and if it called `Bucket.borrowing` it would break the
// build of every project that has the ban.
pub type Mode {
  pub readonly may_borrow: Bool,
  // Shows that `may_borrow` goes back to a call of `Bucket.borrowing`. Only claims look inside it.
  permit: Permit? = none,
}
  claim @may_borrow == (@permit is not none)

pub fn Mode.strict() -> Mode {
  claim not result.may_borrow

  Mode { may_borrow: false }
}

// Amounts are counted in parts, and a token is `period_ns` parts. Each nanosecond then adds exactly
// `rate` parts, so a refill has nothing to round.
pub type Bucket {
  pub readonly limits: Limits,
  // Repeats what `current_mode` says, since importers read it as a field.
  pub readonly may_borrow: Bool,
  pub readonly latest_ns: Int,
  // How many parts the bucket is short of being full, at `latest_ns`.
  shortfall: U128,
  current_mode: Mode,
}
  claim @may_borrow == @current_mode.may_borrow

  // The upper bound needs no work for as long as the shortfall is unsigned.
  claim @exact_balance() <= @limits.parts(@limits.burst)
  claim @exact_balance() >= if @may_borrow { -@limits.parts(@limits.max_packet) } else { 0 }
  claim every pub method except [switch_mode] { @may_borrow == old @may_borrow }
  claim every pub method except [change_limits] { @limits == old @limits }

  // Tokens only come from the passing of time, and no stretch of time pays twice. Each balance is
  // multiplied by the other's period, as their parts may differ in size.
  claim every pub method {
    held = (old self).balance_at(@latest_ns)
    @latest_ns >= old @latest_ns
      and @exact_balance() * old @limits.period_ns <= held * @limits.period_ns
  }

  // Nothing is taken from a bucket that's in debt, except by rounding it to a different period.
  claim every pub method {
    held = (old self).balance_at(@latest_ns)
    if held < 0 and @limits.period_ns == old @limits.period_ns { @exact_balance() == held }
  }

// Makes a full bucket, in which a packet conforms only if the bucket already holds its whole size.
pub fn Bucket.new(limits: Limits, now_ns: Int) -> Bucket {
  claim result.limits == limits and result.latest_ns == now_ns and not result.may_borrow
  claim result.exact_balance() == limits.parts(limits.burst)

  full_bucket(limits, Mode.strict(), now_ns)
}

// Makes a full bucket that lends. Any packet up to `max_packet` conforms while the balance isn't
// negative, and nothing conforms while it is.
pub restricted fn Bucket.borrowing(limits: Limits, now_ns: Int) -> Bucket {
  weakens "A packet may conform on credit, so traffic can exceed the burst by one maximum packet."
  claim result.limits == limits and result.latest_ns == now_ns and result.may_borrow
  claim result.exact_balance() == limits.parts(limits.burst)

  full_bucket(limits, Mode { may_borrow: true, permit: permit.issue() }, now_ns)
}

// Makes a bucket that holds `balance` whole tokens at `now_ns`, and earns from then on, as after a
// restart. A balance above the burst is cut to it.
pub fn Bucket.with_balance(limits: Limits, mode: Mode, balance: Int, now_ns: Int) -> Bucket
    fails BalanceTooLow {
  claim fails == (balance < -limits.max_packet or (balance < 0 and not mode.may_borrow))
  claim if fails BalanceTooLow(error) {
    error.given == balance and error.lowest == if mode.may_borrow { -limits.max_packet } else { 0 }
  }

  claim if succeeds {
    result.limits == limits
      and result.latest_ns == now_ns
      and result.may_borrow == mode.may_borrow
      and result.exact_balance() == limits.parts(min(balance, limits.burst))
  }

  lowest = if mode.may_borrow { -limits.max_packet } else { 0 }
  if balance < lowest { fail BalanceTooLow { given: balance, lowest } }
  shortfall = limits.shortfall_at(min(balance, limits.burst))
  Bucket { ..full_bucket(limits, mode, now_ns), shortfall }
}

// Returns the balance at `latest_ns`, rounded down to whole tokens, so any debt is negative. The
// bucket keeps the fraction.
pub fn Bucket.balance(self) -> Int {
  claim @limits.parts(result) <= @exact_balance() < @limits.parts(result + 1)
  claim -@limits.max_packet <= result <= @limits.burst
  claim @may_borrow or result >= 0

  missing = divide_up(@shortfall, u64(@limits.period_ns))
  Int(i128(@limits.burst) - missing.low)
}

// Adds the tokens that have been earned up to `now_ns`. `admit` does this itself, so it's only
// needed for reading the balance at a time when no packet arrives.
pub fn Bucket.refill(edit self, now_ns: Int) fails TimeWentBack {
  claim fails == (now_ns < old @latest_ns)
  claim if fails { identical(self, old self) }
  claim if fails TimeWentBack(error) { error.given_ns == now_ns and error.latest_ns == @latest_ns }
  claim if succeeds {
    @latest_ns == now_ns and @exact_balance() == (old self).balance_at(now_ns)
  }

  if now_ns < @latest_ns {
    fail TimeWentBack { given_ns: now_ns, latest_ns: @latest_ns }
  }

  // Each nanosecond earns `rate` parts, whatever the period.
  earned = u128.mul_wide(u64(@limits.rate), u64(i128(now_ns) - @latest_ns))

  // What doesn't fit in the bucket spills.
  @shortfall = @shortfall.checked_sub(earned) else u128.zero
  @latest_ns = now_ns
}

// Says whether a packet conforms at its arrival time, and takes its size from the balance if so.
pub fn Bucket.admit(edit self, size: Tokens, arrival_ns: Int) -> Verdict fails TimeWentBack {
  spec held = (old self).balance_at(arrival_ns)

  claim fails == (arrival_ns < old @latest_ns)
  claim if fails { identical(self, old self) }
  claim if fails TimeWentBack(error) {
    error.given_ns == arrival_ns and error.latest_ns == @latest_ns
  }

  claim if succeeds and held < 0 { result != :conforms }
  claim if succeeds {
    @latest_ns == arrival_ns
      and (result == :conforms) == (old self).would_conform(size, arrival_ns)
      and (result == :too_large) == (size > @largest_packet())
      and @exact_balance() == if result == :conforms { held - @limits.parts(size) } else { held }
  }

  @refill(arrival_ns)
  allowed = @allowed_shortfall(size) else return :too_large
  if allowed < @shortfall { return :too_early }
  @shortfall =
    @shortfall.checked_add(@limits.to_parts(u64(size))) else panic("the shortfall is bounded")
  :conforms
}

// Returns the first time, from `latest_ns` on, at which a packet would conform if nothing else were
// taken first and the limits and the mode stayed the same. Returns none if there's no such time,
// because the packet is too large, the rate is zero, or the time wouldn't fit in an Int.
//
// That's only a time to wake at, and after an idle spell or a stall it's in the past. A shaper
// admits the packet at the current time, once the link can take it.
pub fn Bucket.earliest_ns(self, size: Tokens) -> Int? {
  claim if result is some(first) { first >= @latest_ns }
  claim every time_ns: Int {
    if time_ns >= @latest_ns {
      @would_conform(size, time_ns) == (result is some(first) and first <= time_ns)
    }
  }

  @first_ns_within(try @allowed_shortfall(size))
}

// Refills up to `now_ns` under the old limits, and follows the new ones from then on. The balance
// carries over, with its fraction and any debt, except that it's cut to the new burst, and rounded
// down to a multiple of 1 / `period_ns` of a token. A change that fails changes nothing.
pub fn Bucket.change_limits(edit self, limits: Limits, now_ns: Int)
    fails TimeWentBack | DebtTooDeep {
  spec before = old self

  claim fails == (now_ns < before.latest_ns or before.owes_more_than(limits.max_packet, now_ns))
  claim if fails { identical(self, before) }
  claim if fails TimeWentBack(error) {
    now_ns < @latest_ns and error.given_ns == now_ns and error.latest_ns == @latest_ns
  }

  claim if fails DebtTooDeep(error) {
    now_ns >= @latest_ns and every time_ns: Int {
      (time_ns >= @latest_ns and not before.owes_more_than(limits.max_packet, time_ns))
        == (error.earliest_ns is some(first) and first <= time_ns)
    }
  }

  claim if succeeds {
    @limits == limits
      and @latest_ns == now_ns
      and limits.carries_over(@exact_balance(), before.balance_at(now_ns), before.limits)
  }

  refilled = @refilled_owing_at_most(limits.max_packet, now_ns)
  shortfall = refilled.shortfall_under(limits)
  proof debt_stays_bounded(refilled, limits, limits.parts(limits.burst) - shortfall.value())
  self = Bucket { ..refilled, limits, shortfall }
}

// Returns the bucket's mode, which `switch_mode` and `Bucket.with_balance` can give to any bucket.
pub fn Bucket.mode(self) -> Mode {
  claim result.may_borrow == @may_borrow

  @current_mode
}

// Refills up to `now_ns`, and follows the given mode from then on. The limits and the exact balance
// carry over. A switch that fails changes nothing.
pub fn Bucket.switch_mode(edit self, mode: Mode, now_ns: Int) fails TimeWentBack | StillInDebt {
  spec before = old self

  claim fails
    == (now_ns < before.latest_ns or (not mode.may_borrow and before.owes_more_than(0, now_ns)))
  claim if fails { identical(self, before) }
  claim if fails TimeWentBack(error) {
    now_ns < @latest_ns and error.given_ns == now_ns and error.latest_ns == @latest_ns
  }

  claim if fails StillInDebt(error) {
    now_ns >= @latest_ns and every time_ns: Int {
      (time_ns >= @latest_ns and not before.owes_more_than(0, time_ns))
        == (error.earliest_ns is some(first) and first <= time_ns)
    }
  }

  claim if succeeds {
    @may_borrow == mode.may_borrow
      and @latest_ns == now_ns
      and @exact_balance() == before.balance_at(now_ns)
  }

  if mode.may_borrow {
    @refill(now_ns)
  } else {
    // A strict bucket's balance is never negative, and a switch mustn't forgive a debt.
    self = @refilled_owing_at_most(0, now_ns) catch DebtTooDeep(refusal) {
      fail StillInDebt { earliest_ns: refusal.earliest_ns }
    }
  }

  self = Bucket { ..full_bucket(@limits, mode, now_ns), shortfall: @shortfall }
}

// Returns a copy that's refilled up to `now_ns`, or fails if that would still owe more than `debt`.
// It's a copy because a change or a switch that's refused mustn't even move `latest_ns`.
fn Bucket.refilled_owing_at_most(self, debt: Tokens, now_ns: Int) -> Bucket
    fails TimeWentBack | DebtTooDeep {
  var refilled = copy self
  refilled.refill(now_ns)
  allowed = @limits.shortfall_at(-debt)
  if allowed < refilled.shortfall { fail DebtTooDeep { earliest_ns: @first_ns_within(allowed) } }
  refilled
}

// This is the only place where a bucket is given a mode.
fn full_bucket(limits: Limits, mode: Mode, latest_ns: Int) -> Bucket {
  Bucket {
    limits,
    may_borrow: mode.may_borrow,
    latest_ns,
    shortfall: u128.zero,
    current_mode: mode,
  }
}

// Returns the shortfall that stands for this balance under other limits, rounded up to their parts.
fn Bucket.shortfall_under(self, limits: Limits) -> U128 {
  claim limits.carries_over(limits.parts(limits.burst) - result.value(), @exact_balance(), @limits)

  // Whole tokens and the fraction are converted apart, as the shortfall times a period could take
  // 190 bits.
  old_period = u64(@limits.period_ns)
  new_period = u64(limits.period_ns)
  (tokens, parts) = @shortfall.divmod(U128 { low: old_period }) else panic("a period isn't 0")
  prove tokens.value() <= @limits.burst + @limits.max_packet
  prove tokens.value() == tokens.low and parts.value() == parts.low
  missing = i128(tokens.low) + limits.burst - @limits.burst

  // What doesn't fit in the new burst spills.
  if missing < 0 { return u128.zero }
  whole = limits.to_parts(u64(missing))
  fraction = divide_up(u128.mul_wide(parts.low, new_period), old_period)
  whole.checked_add(fraction) else panic("the shortfall is bounded")
}

// Returns the first time, from `latest_ns` on, at which refills leave a shortfall of no more than
// `allowed`, or none if there's no such time.
fn Bucket.first_ns_within(self, allowed: U128) -> Int? {
  missing = @shortfall.checked_sub(allowed) else u128.zero
  if missing == u128.zero { return @latest_ns }
  if @limits.rate == 0 { return none }
  wait_ns = divide_up(missing, u64(@limits.rate))
  if wait_ns.high > 0 { return none }
  Int.of(i128(@latest_ns) + wait_ns.low)
}

// Returns the largest shortfall at which a packet conforms, or none if it's too large ever to.
fn Bucket.allowed_shortfall(self, size: Tokens) -> U128? {
  up_front = if @may_borrow { 0 } else { size }
  if size > @limits.max_packet or up_front > @limits.burst { return none }
  @limits.shortfall_at(up_front)
}

// Returns the shortfall of a bucket that holds this many whole tokens, or owes them if it's
// negative.
fn Limits.shortfall_at(self, balance: Int) -> U128 {
  require balance <= @burst

  @to_parts(u64(i128(@burst) - balance))
}

// This is the only place where tokens become parts. It takes a u64, since a burst and a debt
// together may not fit in an Int.
fn Limits.to_parts(self, tokens: u64) -> U128 { u128.mul_wide(tokens, u64(@period_ns)) }

// Divides, and rounds the quotient up.
fn divide_up(amount: U128, divisor: u64) -> U128 {
  require divisor > 0
  claim (result.value() - 1) * divisor < amount.value() <= result.value() * divisor

  (quotient, remainder) = amount.divmod(U128 { low: divisor }) else panic("the divisor isn't 0")
  if remainder == u128.zero { return quotient }
  quotient.checked_add(U128 { low: 1 }) else panic("a remainder means a divisor of 2 or more")
}

// The claims are written in terms of these definitions, whose numbers have no limit.

// How many parts make up this many tokens.
pub spec fn Limits.parts(self, tokens: Int) -> Int { tokens * @period_ns }

// The balance in parts, at `latest_ns`.
pub spec fn Bucket.exact_balance(self) -> Int { @limits.parts(@limits.burst) - @shortfall.value() }

// The balance in parts at a later time, if nothing is taken before then.
pub spec fn Bucket.balance_at(self, time_ns: Int) -> Int {
  min(@exact_balance() + @limits.rate * (time_ns - @latest_ns), @limits.parts(@limits.burst))
}

// The rule of conformance, for a packet that's the next to arrive.
pub spec fn Bucket.would_conform(self, size: Int, time_ns: Int) -> Bool {
  needed = if @may_borrow { 0 } else { @limits.parts(size) }
  size <= @limits.max_packet and @balance_at(time_ns) >= needed
}

// The largest packet that conforms in a full bucket.
pub spec fn Bucket.largest_packet(self) -> Int {
  if @may_borrow { @limits.max_packet } else { min(@limits.max_packet, @limits.burst) }
}

// Whether the debt at a later time is more than this many tokens, if nothing is taken before then.
pub spec fn Bucket.owes_more_than(self, tokens: Int, time_ns: Int) -> Bool {
  @balance_at(time_ns) < -@limits.parts(tokens)
}

// Whether `balance` is the most parts under these limits that fit in the burst, and are worth no
// more than `held` parts were under the previous ones.
pub spec fn Limits.carries_over(self, balance: Int, held: Int, previous: Limits) -> Bool {
  balance <= @parts(@burst)
    and balance * previous.period_ns <= held * @period_ns
    and (balance == @parts(@burst) or (balance + 1) * previous.period_ns > held * @period_ns)
}

// Rounding can't take a debt past the new maximum packet, since that's a whole number of tokens.
proof fn debt_stays_bounded(bucket: Bucket, limits: Limits, balance: Int) {
  require limits.carries_over(balance, bucket.exact_balance(), bucket.limits)
  require bucket.exact_balance() >= -bucket.limits.parts(limits.max_packet)
  claim balance >= -limits.parts(limits.max_packet)
}

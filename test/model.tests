// Compares the package with a slow bucket that's written from the spec's words. The model keeps
// whole tokens and a fraction, and lives through every nanosecond.
import token_bucket { BalanceTooLow, Bucket, DebtTooDeep, Limits, StillInDebt }
import ./helpers { mode_that }

type Model { limits: Limits, may_borrow: Bool, tokens: Int, fraction: Int = 0, now: Int }

fn Model.tick(edit self) {
  @now += 1
  @fraction += @limits.rate
  while @fraction >= @limits.period_ns {
    @fraction -= @limits.period_ns
    @tokens += 1
  }

  if @tokens >= @limits.burst {
    @tokens = @limits.burst
    @fraction = 0
  }
}

fn Model.accepts(self, size: Int) -> Bool {
  if size > @limits.max_packet or @tokens < 0 { return false }
  @may_borrow or @tokens >= size
}

// The fraction only adds to the tokens, so a debt with one is less than a whole `-tokens`.
fn Model.owes_more_than(self, amount: Int) -> Bool { @tokens < -amount }

// With these small numbers, any bucket that refills at all is full within this many nanoseconds.
const longest_refill = 200

// Returns the first time, from now on, at which a condition holds if nothing is taken.
fn Model.first_time(self, holds: fn(Model) -> Bool) -> Int? {
  var future = copy self
  for _ in 0..=longest_refill {
    if holds(future) { return future.now }
    future.tick()
  }

  none
}

fn Model.change(edit self, limits: Limits) {
  // This counts up to the last multiple of the new fraction that isn't above the old one.
  var fraction = 0
  while (fraction + 1) * @limits.period_ns <= @fraction * limits.period_ns { fraction += 1 }
  @fraction = fraction
  @limits = limits
  if @tokens >= limits.burst {
    @tokens = limits.burst
    @fraction = 0
  }
}

type Small = Int where 0 <= it <= 9

type SmallLimits { rate: Small, burst: Small, max_packet: Small, period_ns: Small }
  where period_ns >= 1

fn SmallLimits.to_limits(self) -> Limits {
  Limits { rate: @rate, burst: @burst, max_packet: @max_packet, period_ns: @period_ns }
}

type Balance = Int where -10 <= it <= 10

type Step =
  | wait(Small)
  | send(Small)
  | refill
  | change(SmallLimits)
  | switch(Bool)
  | restart(Bool, Balance)

// Each method below makes one kind of call on both of these, and compares their answers.
type Pair { bucket: Bucket, model: Model }

fn Pair.expect_agreement(self) {
  expect @bucket.limits == @model.limits and @bucket.latest_ns == @model.now
  expect @bucket.may_borrow == @model.may_borrow and @bucket.balance() == @model.tokens
}

fn Pair.refill(edit self) {
  @bucket.refill(@model.now)
  @expect_agreement()
}

fn Pair.send(edit self, size: Small) {
  full = Model { ..@model, tokens: @model.limits.burst }
  verdict = @bucket.admit(size, @model.now)
  expect (verdict == :conforms) == @model.accepts(size)
  expect (verdict == :too_large) == not full.accepts(size)
  if @model.accepts(size) { @model.tokens -= size }
  expect @bucket.earliest_ns(size) == @model.first_time(future => future.accepts(size))
  @expect_agreement()
}

fn Pair.change(edit self, limits: Limits) {
  if @model.owes_more_than(limits.max_packet) {
    before = @bucket
    first = @model.first_time(future => not future.owes_more_than(limits.max_packet))
    expect @bucket.change_limits(limits, @model.now) fails DebtTooDeep { earliest_ns: first }
    expect @bucket == before
    return
  }

  @bucket.change_limits(limits, @model.now)
  @model.change(limits)
  @expect_agreement()
}

fn Pair.switch(edit self, may_borrow: Bool) {
  mode = mode_that(may_borrow)
  if not may_borrow and @model.owes_more_than(0) {
    before = @bucket
    first = @model.first_time(future => not future.owes_more_than(0))
    expect @bucket.switch_mode(mode, @model.now) fails StillInDebt { earliest_ns: first }
    expect @bucket == before
    return
  }

  @bucket.switch_mode(mode, @model.now)
  @model.may_borrow = may_borrow
  @expect_agreement()
}

fn Pair.restart(edit self, may_borrow: Bool, tokens: Balance) {
  limits = @model.limits
  mode = mode_that(may_borrow)
  if tokens < 0 and (not may_borrow or -tokens > limits.max_packet) {
    expect Bucket.with_balance(limits, mode, tokens, @model.now) fails BalanceTooLow { .. }
    return
  }

  @bucket = Bucket.with_balance(limits, mode, tokens, @model.now)
  @model = Model { limits, may_borrow, tokens: min(tokens, limits.burst), now: @model.now }
  @expect_agreement()
}

test "a bucket agrees with the model" (
  rate: Small,
  burst: Small,
  max_packet: Small,
  steps: List<Step>,
) {
  may_borrow = each(false, true)
  limits = Limits { rate, burst, max_packet, period_ns: each(1, 4, 7) }
  start_ns = -20
  var pair = Pair {
    bucket: if may_borrow { Bucket.borrowing(limits, start_ns) } else { Bucket(limits, start_ns) },
    model: Model { limits, may_borrow, tokens: burst, now: start_ns },
  }

  for step in steps {
    match step {
      // The bucket only learns of a wait from the time of its next call.
      :wait(nanoseconds) => {
        for _ in 0..nanoseconds { pair.model.tick() }
      }
      :send(size) => pair.send(size)
      :refill => pair.refill()
      :change(small) => pair.change(small.to_limits())
      :switch(lends) => pair.switch(lends)
      :restart(lends, tokens) => pair.restart(lends, tokens)
    }
  }
}

// Compares the package with a slow bucket that's written from the spec's words. The model keeps
// whole tokens and a fraction, and lives through every nanosecond.
import token_bucket { BalanceTooLow, Bucket, DebtTooDeep, Limits, StillInDebt }
import ./helpers { mode_that }

type Model { limits: Limits, may_borrow: Bool, tokens: Int, fraction: Int = 0, now: Int }

fn Model.tick(edit self) {
  @now += 1
  @fraction += @limits.rate
  while @fraction >= @limits.period_ns {
    @fraction -= @limits.period_ns
    @tokens += 1
  }

  if @tokens >= @limits.burst {
    @tokens = @limits.burst
    @fraction = 0
  }
}

fn Model.accepts(self, size: Int) -> Bool {
  if size > @limits.max_packet or @tokens < 0 { return false }
  @may_borrow or @tokens >= size
}

// With these small numbers, any bucket that refills at all is full within this many nanoseconds.
const longest_refill = 200

fn Model.first_chance(self, size: Int) -> Int? {
  var future = copy self
  for _ in 0..=longest_refill {
    if future.accepts(size) { return future.now }
    future.tick()
  }

  none
}

// The fraction only adds to the tokens, so a debt with one is less than a whole `-tokens`.
fn Model.owes_more_than(self, amount: Int) -> Bool { @tokens < -amount }

fn Model.first_owing_at_most(self, amount: Int) -> Int? {
  var future = copy self
  for _ in 0..=longest_refill {
    if not future.owes_more_than(amount) { return future.now }
    future.tick()
  }

  none
}

fn Model.change(edit self, limits: Limits) {
  // This counts up to the last multiple of the new fraction that isn't above the old one.
  var fraction = 0
  while (fraction + 1) * @limits.period_ns <= @fraction * limits.period_ns { fraction += 1 }
  @fraction = fraction
  @limits = limits
  if @tokens >= limits.burst {
    @tokens = limits.burst
    @fraction = 0
  }
}

type Small = Int where 0 <= it <= 9

type SmallLimits { rate: Small, burst: Small, max_packet: Small, period_ns: Small }
  where period_ns >= 1

type Balance = Int where -10 <= it <= 10

type Step =
  | wait(Small)
  | send(Small)
  | refill
  | change(SmallLimits)
  | switch(Bool)
  | start(Bool, Balance)

test "a bucket agrees with the model" (
  rate: Small,
  burst: Small,
  max_packet: Small,
  steps: List<Step>,
) {
  may_borrow = each(false, true)
  limits = Limits { rate, burst, max_packet, period_ns: each(1, 4, 7) }
  start = -20
  var bucket = if may_borrow { Bucket.borrowing(limits, start) } else { Bucket(limits, start) }
  var model = Model { limits, may_borrow, tokens: burst, now: start }
  for step in steps {
    match step {
      :wait(nanoseconds) => {
        for _ in 0..nanoseconds { model.tick() }
        continue
      }
      :refill => bucket.refill(model.now)
      :send(size) => {
        full = Model { ..model, tokens: model.limits.burst }
        verdict = bucket.admit(size, model.now)
        expect (verdict == :conforms) == model.accepts(size)
        expect (verdict == :too_large) == not full.accepts(size)
        if model.accepts(size) { model.tokens -= size }
        expect bucket.earliest_ns(size) == model.first_chance(size)
      }
      :change(small) => {
        wanted = Limits {
          rate: small.rate,
          burst: small.burst,
          max_packet: small.max_packet,
          period_ns: small.period_ns,
        }

        if model.owes_more_than(wanted.max_packet) {
          before = bucket
          first = model.first_owing_at_most(wanted.max_packet)
          expect bucket.change_limits(wanted, model.now) fails DebtTooDeep { earliest_ns: first }
          expect bucket == before
          continue
        }

        bucket.change_limits(wanted, model.now)
        model.change(wanted)
      }
      :switch(lends) => {
        mode = mode_that(lends)
        if not lends and model.owes_more_than(0) {
          before = bucket
          first = model.first_owing_at_most(0)
          expect bucket.switch_mode(mode, model.now) fails StillInDebt { earliest_ns: first }
          expect bucket == before
          continue
        }

        bucket.switch_mode(mode, model.now)
        model.may_borrow = lends
      }
      :start(lends, tokens) => {
        mode = mode_that(lends)
        if tokens < 0 and (not lends or -tokens > model.limits.max_packet) {
          expect Bucket.with_balance(model.limits, mode, tokens, model.now) fails BalanceTooLow {
            ..,
          }

          continue
        }

        bucket = Bucket.with_balance(model.limits, mode, tokens, model.now)
        model = Model {
          ..model,
          may_borrow: lends,
          tokens: min(tokens, model.limits.burst),
          fraction: 0,
        }
      }
    }

    expect bucket.limits == model.limits and bucket.latest_ns == model.now
    expect bucket.may_borrow == model.may_borrow and bucket.balance() == model.tokens
  }
}

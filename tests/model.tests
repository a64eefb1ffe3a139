// Compares the package with a slow bucket that's written from the spec's words. The model keeps
// whole tokens and a fraction, and lives through every nanosecond.
import token_bucket { Bucket, Limits }

type Model { limits: Limits, may_borrow: Bool, tokens: Int, fraction: Int = 0, now: Int }

fn Model.tick(edit self) {
  @now += 1
  @fraction += @limits.rate
  while @fraction >= @limits.period_ns {
    @fraction -= @limits.period_ns
    @tokens += 1
  }

  if @tokens >= @limits.burst {
    @tokens = @limits.burst
    @fraction = 0
  }
}

fn Model.accepts(self, size: Int) -> Bool {
  if size > @limits.max_packet or @tokens < 0 { return false }
  @may_borrow or @tokens >= size
}

// With these small numbers, any bucket that refills at all is full within this many nanoseconds.
const longest_refill = 200

fn Model.first_chance(self, size: Int) -> Int? {
  var future = copy self
  for _ in 0..=longest_refill {
    if future.accepts(size) { return future.now }
    future.tick()
  }

  none
}

type Small = Int where 0 <= it <= 9
type Step = wait(Small) | send(Small) | refill

test "a bucket agrees with the model" (
  rate: Small,
  burst: Small,
  max_packet: Small,
  steps: List<Step>,
) {
  may_borrow = each(false, true)
  limits = Limits { rate, burst, max_packet, period_ns: each(1, 4, 7) }
  start = -20
  var bucket = if may_borrow { Bucket.borrowing(limits, start) } else { Bucket(limits, start) }
  var model = Model { limits, may_borrow, tokens: burst, now: start }
  for step in steps {
    match step {
      :wait(nanoseconds) => {
        for _ in 0..nanoseconds { model.tick() }
        continue
      }
      :refill => bucket.refill(model.now)
      :send(size) => {
        verdict = bucket.admit(size, model.now)
        expect (verdict == :conforms) == model.accepts(size)
        expect (verdict == :too_large) == not Model { ..model, tokens: burst }.accepts(size)
        if model.accepts(size) { model.tokens -= size }
        expect bucket.earliest_ns(size) == model.first_chance(size)
      }
    }

    expect bucket.balance() == model.tokens
  }
}

// README.md shows this file, so make any edit there too. test/readme_examples.sh compares them.

import token_bucket { Bucket, Limits, Mode, Tokens, Verdict }

pub data Plan { limits: Limits, mode: Mode }

pub data Customer { bucket: Bucket, next_plan: Plan? = none }

// If this fails, as it may during a debt, it keeps the plan for `admit` to try again.
pub fn Customer.move_to(edit self, plan: Plan, now_ns: Int) {
  @next_plan = plan

  // If the debt would never be repaid, as during a pause, start the new rate now. Keeping the old
  // maximum packet means that the debt can't stop this change.
  if @bucket.earliest_ns(0) is none {
    @bucket.change_limits(Limits { ..plan.limits, max_packet: @bucket.limits.max_packet }, now_ns)
  }

  @bucket.switch_mode(plan.mode, now_ns)
  @bucket.change_limits(plan.limits, now_ns)
  @next_plan = none
}

pub fn Customer.admit(edit self, size: Tokens, now_ns: Int) -> Verdict {
  // A move only fails during a debt, or if the time went back, and then nothing conforms either.
  if @next_plan is some(plan) {
    @move_to(plan, now_ns) catch _ {}
  }

  @bucket.admit(size, now_ns)
}

fn main() {
  fast = Limits { rate: 1000, burst: 500, max_packet: 1500 }
  slow = Limits { rate: 100, burst: 500, max_packet: 600 }

  var busy = Customer { bucket: Bucket.borrowing(fast, 0) }
  Console.print("{busy.admit(1500, 0)}, with {busy.bucket.balance()} left")
  busy.move_to(Plan { limits: slow, mode: busy.bucket.mode() }, 0) catch e { Console.print("{e}") }
  Console.print("{busy.admit(1500, 1_000_000_000)}, at a rate of {busy.bucket.limits.rate}")

  var paused = Customer { bucket: Bucket.borrowing(Limits { ..fast, rate: 0 }, 0) }
  Console.print("{paused.admit(1500, 0)}, with {paused.bucket.balance()} left")
  for now_ns in [10_000_000_000, 20_000_000_000] {
    paused.move_to(Plan { limits: slow, mode: Mode.strict() }, now_ns) catch e {
      Console.print("{e}")
      continue
    }

    Console.print("may borrow: {paused.bucket.may_borrow}, with {paused.bucket.balance()} left")
  }
}

import token_bucket { Bucket, DebtTooDeep, Limits, Mode, StillInDebt }
import /test/helpers { borrowing, in_debt, link, millisecond, most, narrow_link, second }

const lower = Limits { rate: 100, burst: 500, max_packet: 600 }

fn strict_plan() -> Plan { Plan { limits: lower, mode: Mode.strict() } }

test "a customer who owes nothing moves to a borrowing plan at once" {
  var customer = Customer { bucket: Bucket(link, 0) }
  expect customer.admit(1500, 0) == :conforms
  customer.move_to(Plan { limits: lower, mode: borrowing() }, 100 * millisecond)
  expect customer.next_plan is none and customer.bucket.balance() == 500
  expect customer.admit(600, 100 * millisecond) == :conforms
  expect customer.bucket.balance() == -100
  expect customer.bucket.earliest_ns(600) == 1100 * millisecond
}

test "a busy sender can't put off a lower plan" {
  var customer = Customer { bucket: in_debt() }
  plan = Plan { limits: lower, mode: customer.bucket.mode() }
  expect customer.move_to(plan, 0) fails DebtTooDeep { earliest_ns: some(400_000_000) }
  expect customer.admit(1500, second) == :too_large
  expect customer.bucket.limits == lower and customer.next_plan is none
  expect customer.admit(600, second) == :conforms
}

test "a busy sender can't put off a strict plan, and gets none of it before the debt is repaid" {
  var customer = Customer { bucket: in_debt() }
  expect customer.move_to(strict_plan(), 0) fails StillInDebt { earliest_ns: some(second) }
  expect customer.admit(1, second - 1) == :too_early
  expect customer.bucket.may_borrow and customer.bucket.limits.rate == 1000
  expect customer.admit(1, second) == :too_early
  expect customer == Customer { bucket: Bucket.with_balance(lower, Mode.strict(), 0, second) }
}

test "a later move replaces one that's waiting" {
  var customer = Customer { bucket: in_debt() }
  strict = Plan { limits: narrow_link, mode: Mode.strict() }
  expect customer.move_to(strict, 0) fails StillInDebt { earliest_ns: some(second) }
  faster = Plan { limits: Limits { ..narrow_link, rate: 2000 }, mode: borrowing() }
  customer.move_to(faster, 100 * millisecond)
  expect customer.admit(1500, 549_999_999) == :too_early
  expect customer.admit(1500, 550 * millisecond) == :conforms
  expect customer.bucket.balance() == -1500 and customer.bucket.may_borrow
}

// Returns a customer who owes 1000 tokens at time 0, and is paused.
fn paused_in_debt() -> Customer {
  var customer = Customer { bucket: in_debt() }
  customer.bucket.change_limits(Limits { ..customer.bucket.limits, rate: 0 }, 0)
  customer
}

test "a paused customer repays a debt at a strict plan's rate, and ends on that plan" {
  var customer = paused_in_debt()
  for now_ns in [10 * second, 15 * second, 20 * second - 1] {
    expect customer.move_to(strict_plan(), now_ns) fails StillInDebt {
      earliest_ns: some(20 * second),
    }

    for size in [0, 600, 1500] { expect customer.admit(size, now_ns) != :conforms }
  }

  expect customer.admit(1, 20 * second) == :too_early
  expect customer == Customer { bucket: Bucket.with_balance(lower, Mode.strict(), 0, 20 * second) }
}

test "a paused customer can be moved to a lower maximum packet, and still borrow" {
  var customer = paused_in_debt()
  plan = Plan { limits: lower, mode: customer.bucket.mode() }
  expect customer.move_to(plan, 10 * second) fails DebtTooDeep { earliest_ns: some(14 * second) }
  customer.move_to(plan, 14 * second)
  expect customer == Customer { bucket: Bucket.with_balance(lower, plan.mode, -600, 14 * second) }
  expect customer.bucket.earliest_ns(600) == 20 * second
}

test "a debt that would outlast the clock is repaid at the new plan's rate too" {
  var customer = paused_in_debt()
  crawl = Limits { ..customer.bucket.limits, rate: 1, period_ns: most }
  customer.bucket.change_limits(crawl, 0)
  expect customer.move_to(strict_plan(), 0) fails StillInDebt { earliest_ns: some(10 * second) }
}

test "a move from one pause to another forgives no debt, and waits for a plan with a rate" {
  var customer = paused_in_debt()
  plan = Plan { ..strict_plan(), limits: Limits { ..lower, rate: 0 } }
  expect customer.move_to(plan, 0) fails StillInDebt { earliest_ns: none }
  expect customer.admit(0, 60 * second) == :too_early
  expect customer.move_to(strict_plan(), 60 * second) fails StillInDebt {
    earliest_ns: some(70 * second),
  }
}

# token_bucket
This package is a token bucket for traffic shapers, upload throttles and gateway meters, and it's
exact to the nanosecond. You set a rate, a burst and a maximum packet size. The bucket earns tokens
at the rate, and holds at most the burst. You then ask whether each packet *conforms*, which means
that it may be sent, and one that does costs its size in tokens.

By default a packet conforms only if the bucket already holds its whole size. If you'd rather let a
large packet through on credit than delay it, you can let the bucket borrow. A project can also
forbid that.

## Getting started
With `stet` installed, run these commands in this folder. They make a new program beside it, and add
the package to that. `acme` is any scope that you like, and the package needs no grants.

```sh
source="$PWD"
stet new ../meter tool empty
cd ../meter
stet add "$source" acme/token_bucket
```

Replace what's in the new program's src/main.stet with this:

```stet
import acme/token_bucket { Bucket, Limits }

fn main() {
  // 1000 bytes a second. The bucket starts full, at time 0.
  var bucket = Bucket(Limits { rate: 1000, burst: 2000, max_packet: 1500 }, 0)

  for arrival_ns in [0, 999_999_999, 1_000_000_000] {
    match bucket.admit(1500, arrival_ns) {
      :conforms => Console.print("sent, with {bucket.balance()} left")
      :too_early => Console.print("held or dropped")
      :too_large => Console.print("dropped, since it's too large under the current limits")
    }
  }
}
```
Then run it:
```sh
stet run
```
That prints:
```text
sent, with 500 left
held or dropped
sent, with 0 left
```

Every example below runs in the same way. To see a meter and a shaper in both modes, run
`stet run demo/main.stet` in this folder.

## Strict and borrowing buckets
In either mode, a packet above `max_packet` is too large.

- **In a strict bucket,** a packet conforms once the bucket holds its whole size, so the balance is
  never negative. The maximum packet may exceed the burst, but a packet above the burst is too large
  as well. Small packets can keep a large one out, by spending the tokens that it's waiting for.
- **In a bucket that borrows,** a packet conforms as long as the balance isn't negative, even if
  it's larger than the burst. That may leave a debt of up to one maximum packet. Until refills have
  repaid all of it, nothing conforms, not even an empty packet.

```stet
import acme/token_bucket { Bucket, Limits }

fn main() {
  // The bucket holds 500 tokens, so it borrows the other 1000, which take a second to repay.
  var bucket = Bucket.borrowing(Limits { rate: 1000, burst: 500, max_packet: 1500 }, 0)

  for (size, arrival_ns) in [(1500, 0), (1, 500_000_000), (1500, 1_000_000_000)] {
    Console.print("{size}: {bucket.admit(size, arrival_ns)}, with {bucket.balance()} left")
  }
}
```
That prints:
```text
1500: conforms, with -1000 left
1: too_early, with -500 left
1500: conforms, with -1500 left
```

A rate and a burst of 0 don't close a link that borrows, since one packet still conforms on credit.
To let only empty packets through, use a maximum packet of 0.

## Forbidding borrowing
To forbid borrowing in all of your project, and in the libraries that it uses, add this block to
your package.stet.

    limits
      nobody may use other opt-outs

That bans other packages' opt-outs too. To keep one that you need, add a line that names it, such as
`only src/main may use system.any_path`. The ban doesn't cover your tests.

A program can have only one `limits` block, so if you have any already, put the `nobody` line in
those. A block with a path, such as `limits src/main.stet`, covers only what's at that path. So each
of your other programs and web pages then needs the line in a block of its own.

The line `nobody may use acme/token_bucket.Bucket.borrowing` bans borrowing alone, but only from the
package with that name. It doesn't stop a library that has added this one under another scope, if
you've granted that library borrowing.

Under either ban you can still change a bucket's limits, switch it to strict, and start a strict one
from a balance. A ban is on where borrowing starts, so a library that its user hands a borrowing
bucket or mode can give that mode to other buckets.

## The calls
| Call | What it does |
|-|-|
| `Bucket(limits, now_ns)` | Makes a full, strict bucket. |
| `Bucket.borrowing(limits, now_ns)` | Makes a full bucket that borrows. |
| `Bucket.with_balance(limits, mode, balance, now_ns)` | Makes a bucket in either mode that holds a stated balance. See Restarting. |
| `admit(size, arrival_ns)` | Refills, says whether the packet conforms, and takes its size if it does. |
| `earliest_ns(size)` | Returns the first time from `latest_ns` on at which the packet would conform, or none if it never would under the current limits and mode. |
| `refill(now_ns)` | Brings the bucket up to a time, with no packet. |
| `balance()` | Returns the balance at `latest_ns`, rounded down. The bucket keeps the fraction. |
| `change_limits(limits, now_ns)` | Refills, and follows new limits from then on. See Changing limits or mode. |
| `switch_mode(mode, now_ns)` | Refills, and turns borrowing on or off from then on. See the same section. |
| `mode()` | Returns the mode, as `switch_mode` and `with_balance` take it. The field `may_borrow` says which it is. |

- **Times** are Ints of nanoseconds on any clock that never goes back, such as `FineClock.nanos()`
  or `Clock.monotonic_micros() * 1000`. The field `latest_ns` is the latest that the bucket has been
  given. `admit`, `refill`, `change_limits` and `switch_mode` fail with `TimeWentBack` for an
  earlier one, and change nothing. To judge a straggler as if it had only just arrived, pass
  `max(arrival_ns, bucket.latest_ns)`. Don't pass a time that a sender chose, since one far in the
  future stops all refills until then. Only a new bucket recovers, as Restarting shows.
- **Rates** are per second, unless you set `period_ns`. For three tokens a minute, write
  `Limits { rate: 3, period_ns: 60_000_000_000, burst: 3, max_packet: 1 }`.
- **Sizes and limits** are `Tokens`, which is any Int from 0 up. Passing a negative number panics in
  your code, so check one from outside with `Tokens.of(n)`. The exception is `period_ns`, which has
  to be at least 1, so check that with `Period.of(n)`.
- **A Bucket is a plain value,** and a copy has its own tokens. Pass it with `edit` to spend from
  it.
- **If threads share a bucket, read the clock while you hold its lock,** or treat their packets as
  stragglers. Otherwise a thread with a later time can get there first, and the call fails with
  `TimeWentBack`, even on a clock that never goes back.

## Shaping
A shaper holds each packet until it conforms. Wait until the link can take the packet, read the
clock, and admit it at that time. If it conforms, send it at once. If it's too early, sleep until
its `earliest_ns`, and start again.

```stet
import tasks
import acme/token_bucket { Bucket, Limits, Tokens }

// Whatever the packets leave on. `write` never blocks, so a stall is spent in `wait_for_room`.
pub port Link {
  wait_for_room() within forever -> ready
  write(size: Tokens)
}

// Tasks share the bucket, so one can change its limits while another waits.
pub shared port Throttle = Bucket { admit, earliest_ns, change_limits }

const limits_changed = tasks.Notify.new()

// Holds a packet until it conforms, and sends it. Returns false if it's too large.
pub fn send(size: Tokens) -> Bool {
  loop {
    :ready = Link.wait_for_room() else fail NoAnswer {}

    // Nothing may wait between reading the clock and writing the packet.
    now_ns = FineClock.nanos()
    match Throttle.admit(size, now_ns) {
      :conforms => break
      :too_large => return false
      :too_early => {}
    }

    // During a pause there's no earliest time, so only a change ends the sleep.
    wait = Throttle.earliest_ns(size).map(due_ns => (due_ns - now_ns).ceil_div(1000) * 1us)
    _ = tasks.cancel_on_wake(limits_changed, () => Timer.sleep(wait else forever))
  }

  Link.write(size)
  true
}

pub fn change_limits(limits: Limits) {
  Throttle.change_limits(limits, FineClock.nanos())
  limits_changed.wake_all()
}

type Screen {}

Screen is Link {
  fn wait_for_room(self) -> Link.wait_for_room { :ready }

  fn write(self, size: Tokens) { Console.print("sent {size}") }
}

fn main() {
  paused = Limits { rate: 0, burst: 2000, max_packet: 1500 }
  with Link = Screen {}, Throttle = Bucket(paused, FineClock.nanos()) {
    for size in [1500, 9000] {
      if not send(size) { Console.print("dropped {size}") }
    }

    // Only 500 tokens are left, so this packet waits until the other task ends the pause.
    _ = tasks.all(
      () => send(1000),
      () => {
        _ = tasks.sleep(50ms)
        Console.print("resuming")
        change_limits(Limits { ..paused, rate: 100_000 })
      },
    )
  }
}
```
That prints:
```text
sent 1500
dropped 9000
resuming
sent 1000
```

- **Admit only at the current time.** After a stall or an idle spell, a packet's arrival and its
  `earliest_ns` are both in the past, and admitting at either lets a backlog out at once, far beyond
  the burst. Admitting at a time that's still to come makes a change fail until then.
- **Wait for the link before you admit, and not after.** A packet that's admitted and then blocked
  leaves together with the burst that's earned meanwhile.

## Getting the whole rate
What's earned while the bucket is full is lost, so it needs room for what's earned while a shaper
oversleeps or the clock stands still. Make the burst at least **what the rate earns in one tick of
the clock plus the longest that a shaper may wake late,** rounded up, plus the maximum packet if the
bucket is strict.

```stet
import acme/token_bucket { Limits, Mode, Tokens }

// Returns a burst that's enough for the rate and the maximum packet, or none if no Int is.
pub fn enough_burst(limits: Limits, mode: Mode, tick_ns: Int, late_ns: Int) -> Tokens? {
  require tick_ns >= 1, late_ns >= 0

  room = try limits.rate.mul_div(try tick_ns.checked_add(late_ns), limits.period_ns, :ceiling)
  room.checked_add(if mode.may_borrow { 0 } else { limits.max_packet })
}

fn main() {
  gigabit = Limits { rate: 125_000_000, burst: 0, max_packet: 1500 }
  shaper = enough_burst(gigabit, Mode.strict(), tick_ns: 1, late_ns: 50_000) else return
  Console.print("{shaper} for a shaper that may wake 50 µs late")

  hundred_gigabits = Limits { ..gigabit, rate: 12_500_000_000 }
  meter = enough_burst(hundred_gigabits, Mode.strict(), tick_ns: 1000, late_ns: 0) else return
  Console.print("{meter} for a meter on a microsecond clock")
}
```
That prints:
```text
7751 for a shaper that may wake 50 µs late
14000 for a meter on a microsecond clock
```

- **The tick** is the step in which your clock really moves. That's 1000 ns for
  `Clock.monotonic_micros()`, and up to 100 ns for `FineClock.nanos()`, or more in a browser.
- **Lateness** is all that delays a shaper past a packet's earliest time, including the rounding of
  its sleep and other work on its core. Measure it, since it can be milliseconds on a busy machine.
  A meter never sleeps, so for one it's 0.
- **That's enough for even traffic.** For a meter, add any bunching that you mean to allow.
- **Work it out again when you change limits,** as it goes by the rate and the maximum packet.

## Changing limits or mode
`change_limits` gives a bucket a new rate, period, burst and maximum packet, and keeps its mode.

```stet
import acme/token_bucket { Bucket, Limits }

fn main() {
  var bucket = Bucket(Limits { rate: 1000, burst: 2000, max_packet: 1500 }, 0)
  Console.print("{bucket.admit(1500, 0)}, with {bucket.balance()} left")

  // Half a second later, slow down to 100 bytes a second, and keep the other limits.
  bucket.change_limits(Limits { ..bucket.limits, rate: 100 }, 500_000_000)
  Console.print("{bucket.balance()} carried over, at a rate of {bucket.limits.rate}")

  // The next packet's earliest time now goes by the new rate.
  if bucket.earliest_ns(1500) is some(time_ns) { Console.print("next at {time_ns} ns") }
}
```
That prints:
```text
conforms, with 500 left
1000 carried over, at a rate of 100
next at 5500000000 ns
```

`switch_mode` gives a bucket another mode, and keeps its limits. Pass `Mode.strict()` to turn
borrowing off. To turn it on, pass the `mode()` of any bucket that borrows. The first of those has
to come from `Bucket.borrowing`, so forbidding that forbids the switch too.

```stet
import acme/token_bucket { Bucket, DebtTooDeep, Limits, Mode, StillInDebt }

fn main() {
  limits = Limits { rate: 1000, burst: 2000, max_packet: 1500 }
  var bucket = Bucket(limits, 0)
  Console.print("{bucket.admit(1500, 0)}, with {bucket.balance()} left")

  // A mode holds no limits or tokens, so this one will do for any bucket.
  borrowing = Bucket.borrowing(limits, 0).mode()
  bucket.switch_mode(borrowing, 100_000_000)
  if bucket.earliest_ns(1500) is some(time_ns) { Console.print("next at {time_ns} ns") }
  Console.print("{bucket.admit(1500, 100_000_000)}, with {bucket.balance()} left")

  // The debt holds up a lower maximum packet, and then a switch back to strict.
  for now_ns in [100_000_000, 400_000_000, 1_000_000_000] {
    bucket.change_limits(Limits { ..limits, max_packet: 600 }, now_ns) catch DebtTooDeep(e) {
      if e.earliest_ns is some(retry_ns) { Console.print("can change at {retry_ns} ns") }
      continue
    }

    bucket.switch_mode(Mode.strict(), now_ns) catch StillInDebt(e) {
      if e.earliest_ns is some(retry_ns) { Console.print("can switch at {retry_ns} ns") }
      continue
    }

    Console.print("may borrow: {bucket.may_borrow}, with {bucket.balance()} left")
  }
}
```
That prints:
```text
conforms, with 500 left
next at 100000000 ns
conforms, with -900 left
can change at 400000000 ns
can switch at 1000000000 ns
may borrow: false, with 0 left
```

These points go for both calls.

- **Call it when the time comes.** The bucket earns under the old limits up to `now_ns`, which
  becomes `latest_ns`, so neither call can be booked ahead. Giving the limits or the mode that it
  already has is just a refill, even during a debt.
- **The balance carries over,** with its fraction of a token and any debt.
- **Wake any shaper afterward, and have it ask again** for `earliest_ns`, even for a packet that had
  none. The packet may now conform sooner, later or not at all.
- **`:too_large` means too large under the current limits and mode.** Either call can make such a
  packet fit, or make one that's waiting too large.
- **A debt can make the whole call fail,** and leave the bucket as it was. A change fails with
  `DebtTooDeep` if the debt is more than the new maximum packet, and a switch to strict fails with
  `StillInDebt` if there's any debt. The failure's `earliest_ns` is the first time at which the same
  call would be accepted, if nothing else were done first. That's none if the current rate is zero,
  or the time wouldn't fit in an Int. Changing plan, below, says what to do next.

These are only about limits.

- **Start from `..bucket.limits`** to keep the limits that you don't name. Without it, a period that
  you leave out goes back to one second.
- **A higher burst adds nothing,** and a burst below the balance cuts the balance to it, for good.
- **A different period** of P nanoseconds rounds the balance down to a multiple of 1/P of a token,
  so a debt rounds away from zero. If you change limits often, keep one period, and nothing is
  rounded.
- **A rate of zero** pauses earning, and a later rate earns nothing for the pause. What's held can
  still be spent.

## Changing plan
A plan is a set of limits and a mode. A busy sender borrows again as soon as its debt is repaid, and
so could put off a new plan forever. So in a meter or a shaper, keep the plan that was refused, and
**try it again just before you admit each packet, at that packet's time.** Nothing conforms during a
debt, so the new plan is in force before another packet conforms.

```stet
import acme/token_bucket { Bucket, Limits, Mode, Tokens, Verdict }

pub data Plan { limits: Limits, mode: Mode }

pub data Customer { bucket: Bucket, next_plan: Plan? = none }

// If this fails, as it may during a debt, it keeps the plan for `admit` to try again.
pub fn Customer.move_to(edit self, plan: Plan, now_ns: Int) {
  @next_plan = plan

  // If the debt would never be repaid, as during a pause, start the new rate now. Keeping the old
  // maximum packet means that the debt can't stop this change.
  if @bucket.earliest_ns(0) is none {
    @bucket.change_limits(Limits { ..plan.limits, max_packet: @bucket.limits.max_packet }, now_ns)
  }

  @bucket.switch_mode(plan.mode, now_ns)
  @bucket.change_limits(plan.limits, now_ns)
  @next_plan = none
}

pub fn Customer.admit(edit self, size: Tokens, now_ns: Int) -> Verdict {
  // A move only fails during a debt, or if the time went back, and then nothing conforms either.
  if @next_plan is some(plan) {
    @move_to(plan, now_ns) catch _ {}
  }

  @bucket.admit(size, now_ns)
}

fn main() {
  fast = Limits { rate: 1000, burst: 500, max_packet: 1500 }
  slow = Limits { rate: 100, burst: 500, max_packet: 600 }

  var busy = Customer { bucket: Bucket.borrowing(fast, 0) }
  Console.print("{busy.admit(1500, 0)}, with {busy.bucket.balance()} left")
  busy.move_to(Plan { limits: slow, mode: busy.bucket.mode() }, 0) catch e { Console.print("{e}") }
  Console.print("{busy.admit(1500, 1_000_000_000)}, at a rate of {busy.bucket.limits.rate}")

  var paused = Customer { bucket: Bucket.borrowing(Limits { ..fast, rate: 0 }, 0) }
  Console.print("{paused.admit(1500, 0)}, with {paused.bucket.balance()} left")
  for now_ns in [10_000_000_000, 20_000_000_000] {
    paused.move_to(Plan { limits: slow, mode: Mode.strict() }, now_ns) catch e {
      Console.print("{e}")
      continue
    }

    Console.print("may borrow: {paused.bucket.may_borrow}, with {paused.bucket.balance()} left")
  }
}
```
That prints:
```text
conforms, with -1000 left
the debt is more than the new maximum packet until 400000000 ns
too_large, at a rate of 100
conforms, with -1000 left
the bucket is in debt, so borrowing can't be turned off until 20000000000 ns
may borrow: false, with 0 left
```

- **A pause repays nothing, so give a paused debtor the new rate first,** with the old mode and
  maximum packet. The debt is then repaid at that rate, and a later try finishes the move. If the
  new rate is zero too, nothing is repaid, and the move may never finish.
- **Switch before you set the final limits.** If a switch to the other mode is accepted, the change
  at the same time will be too.
- **Unless it's paused, the old rate earns until a try succeeds.** To move an idle customer as soon
  as you can, also try at the refusal's `earliest_ns`.
- **Save a plan that's waiting** along with the balance, if you may restart before it's in force.

## Restarting
A new bucket is full, so making one after a restart would forgive a debt and hand out a burst. Save
the balance with the limits and the mode, and start from it with `Bucket.with_balance`.

```stet
import json { Json }
import acme/token_bucket { Bucket, Limits, Mode }

pub data Saved { limits: Limits, may_borrow: Bool, balance: Int }

Saved is Json

pub fn save(edit bucket: Bucket, now_ns: Int) -> Saved {
  bucket.refill(now_ns)
  Saved { limits: bucket.limits, may_borrow: bucket.may_borrow, balance: bucket.balance() }
}

// In a project that forbids borrowing, always pass `Mode.strict()`.
pub fn restore(saved: Saved, now_ns: Int) -> Bucket {
  mode = if saved.may_borrow { Bucket.borrowing(saved.limits, 0).mode() } else { Mode.strict() }
  Bucket.with_balance(saved.limits, mode, saved.balance, now_ns)
}

fn main() {
  var bucket = Bucket.borrowing(Limits { rate: 1000, burst: 500, max_packet: 1500 }, 7_000_000_000)
  Console.print("{bucket.admit(1500, 7_000_000_000)}, with {bucket.balance()} left")
  stored = json.encode(save(edit bucket, 7_000_000_000))

  // The program starts again, and its clock now reads 0.
  var restarted = restore(json.decode<Saved>(stored), 0)
  Console.print("{restarted.admit(1500, 0)}, with {restarted.balance()} left")
  if restarted.earliest_ns(1500) is some(time_ns) { Console.print("next at {time_ns} ns") }
}
```
That prints:
```text
conforms, with -1000 left
too_early, with -1000 left
next at 1000000000 ns
```

- **The balance is in whole tokens, so the fraction of a token is lost.** `balance()` rounds down,
  and a debt away from zero. At three tokens a day, a restart can cost eight hours of earning.
- **Save after the last packet,** since whatever conforms after a save is forgotten. If a crash may
  have lost some, only the lowest balance is sure to gain nothing. That's 0, or minus the maximum
  packet if the bucket borrows.
- **The bucket earns from the time that you state.** With the current time, it earns nothing for the
  time that you were down. To count that, as for a daily quota, subtract it from the current time.
  Never state a time from before the save, since that stretch would be paid twice, or one that was
  read from another clock, such as a monotonic clock before a reboot.
- **A balance above the burst** is cut to the burst.
- **Too deep a debt** fails with `BalanceTooLow`, which you can catch. That's any negative balance
  if the bucket is strict, and a debt of more than one maximum packet if it borrows. So restore the
  limits and the mode that you saved, and change them afterward.
- **This is also the way back from a time far in the future.** Start again at the current time, with
  `bucket.limits` and `bucket.mode()`. The bad time has filled the bucket and repaid any debt, so
  don't go by its `balance()`. Unless you know the true one, start from the lowest.

## What's proved
These hold for all limits, sizes and times, and go by the limits and the mode in force at the time.
They rest on the claims of Stet's std. `stet prove --list-claims` prints their exact terms.

- **Refills are exact.** They add the rate times the time that has passed, up to the burst, however
  the interval is split and whatever packets are refused on the way.
- **The balance stays in bounds.** It never exceeds the burst, or falls below zero in a strict
  bucket, or below minus one maximum packet in one that borrows. `balance` rounds it down.
- **Packets are judged by the rules of the two modes.** One that conforms costs exactly its
  size, and any other costs nothing. If nothing else is done first, a packet conforms exactly from
  its `earliest_ns` on. Unless it's too large, it conforms once the rate has had time to earn one
  maximum packet, counting from `latest_ns`.
- **Traffic is bounded.** Under one plan, what conforms in any stretch of time is at most one burst
  plus what the rate earns, plus one maximum packet if the bucket borrows. Across changes and
  switches, it's at most the exact balance at the start plus what each rate earns, plus the last
  maximum packet if the bucket ends up borrowing. That also holds across restarts, if each is from
  the latest `balance()`, with the same limits and mode, at `latest_ns` or later.
- **The burst from `enough_burst` is enough.** A shaper with a backlog is done within a tick and a
  late wakeup of when the rate has paid for it, if it only loses time when it has to wait, and then
  less than those two. A meter that starts full, on a clock that's less than a tick behind, refuses
  no packet within the maximum, if each comes once the rate has paid for the one before.
- **Changes, switches and `with_balance` give exactly the balance that's described above.** Once a
  switch to the other mode is accepted, so is any change that comes next at the same time.
- **No sender can put off a move that's made as shown.** From when it's asked for, no packet above
  the new maximum conforms, and each packet whose time hasn't gone back finishes it, unless that
  packet is refused and there's still a debt. A paused debtor repays at the new rate, and a second
  try finishes the move exactly when what's left is a debt that the new plan allows.
- **A restart that's made as shown always works.** It keeps the limits and the mode, gains nothing,
  and loses less than one token.
- **The package's own calls fail exactly when this page says,** and then change nothing. A time to
  try again is neither early nor late. None of them panics, overflows or runs forever.
- **Every public method keeps to the same rules.** None turns its bucket's time back, adds more than
  was earned, or takes anything during a debt, apart from rounding to a different period. Only
  `change_limits` changes the limits, and only `switch_mode` changes the mode.
- **Borrowing needs a private value, called a permit,** and of the functions that token_bucket.stet
  offers, only `Bucket.borrowing` can call for a new one.

## What's only tested
- The compiler refuses a project that makes, restarts or switches a bucket to borrow after
  forbidding it, by itself or through a library, and still allows the strict calls (test/ban.sh).
- No constant, default or other module gets a permit, permit.stet has no second way to make one, and
  the package offers no wrapper of `Bucket.borrowing` (test/back_doors.sh).
- The shaper above admits each packet at the time when it leaves, so the bounds on traffic hold for
  the link whatever the stalls, and limits can change while it waits (examples/shaper.tests).
- The first packet after a debt is judged wholly by the new plan, and a debt that would outlast the
  clock is treated as a paused one (examples/plans.tests).
- `enough_burst` gives a burst for ordinary limits, and not a needlessly large one
  (examples/burst.tests).
- An importer can prove that its use of every call never panics (test/importer_proofs.sh).
- The commands in Getting started work, and the examples print what they say
  (test/readme_examples.sh).
- The default period of one second, the wording of the failures and the demo are only tested too.

## Working on the package
To check a change, run `stet prove --thorough`, and then `stet test --thorough --scripts`.

| Where | What it holds |
|-|-|
| token_bucket.stet | All that importers can call, with the claims about each call. |
| permit.stet | The permit that a bucket needs in order to borrow. |
| proved.stet | The laws about several calls, by subject. |
| test/ | The package's tests, their helpers and the slow model, and the scripts that check the ban, an importer's proofs and this page. |
| examples/ | Copies of four of this page's examples, with their tests and laws. They have to match this page. |
| demo/ | A program that runs a meter and a shaper in both modes. |
| common/ | The `Packet` that the laws and the demo share. |
| proofs/ | Proofs that Stet has saved, to find them again sooner. |
| NOTES.md | The rules that must always hold, and those that this page leaves out. |

A public method that you add to `Bucket` has to prove what's said of every method above, but only
for the bucket that it's called on. That doesn't cover a bucket that's passed as an argument, or one
that's built and returned.

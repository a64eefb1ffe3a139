# Reviews

## 2027-01-07, at dc3e863
No bug found in the library.

### What I tried
- 1.97 million calls from an importing program, compared with a model in exact fractions. They mixed
  packets, refills, earliest times, changes and switches, with limits from 0 to the largest Int,
  times over the whole clock, many ties, and calls a nanosecond either side of each earliest time.
  Every verdict, balance, failure and time to retry agreed. Half a million calls took 0.1 s.
- Getting around both bans by a constant, a default, a stored or passed function, an alias, a
  provider, a task, an export or the fields. Under the README's block, also by JSON, bytes, a second
  program, a page and a library for C or JavaScript. All were refused.
- Each gap that README.md and NOTES.md name. They behave as described.

### For the owner to decide
These look deliberate, but could hurt a user. Unless it says otherwise, each has a rate of 1000 a
second, a burst of 2000 and a maximum packet of 1500.
1. **One bad time stops a bucket for good.** A packet of 9000 stamped with wall-clock time, on a
   bucket that began at 0, is too large but still moves `latest_ns`. Real times then fail. With the
   README's advice for stragglers, 2000 tokens got through in the next hour, and not 360,000.
   Should there be a way back that doesn't hand out a full bucket?
2. **A busy sender can keep borrowing on.** Trying the switch to strict just after each packet was
   refused 10,000 times running, over four hours. Trying it just before a packet, as the README
   says, worked at once. Should a refused switch stop further borrowing?
3. **A paused bucket that's in debt can't be made strict.** With a debt of 1000 and a rate of 0, the
   switch fails with no time to retry, so "switch first" can't move it to a strict plan. Setting a
   rate first, and switching a second later, works.
4. **A rate and a burst of 0 don't close a link that borrows.** One packet of 1500 still conforms.
5. **Small packets can starve a large one.** In a strict bucket that held 500, with 100 taken every
   100 ms, a packet of 1500 that was offered first each time never conformed in an hour.
6. **A change that leaves out the period resets it.** Giving a bucket of 3 a minute
   `Limits { rate: 3, burst: 5, max_packet: 1 }` makes it 3 a second, with no warning.
7. **A strict shaper with no room to spare falls short.** At 100 Gb/s, with packets and a burst of 64
   bytes, it got 85% of the rate. With a burst of 77 it got all of it.
8. **Two bans let borrowing through.** A library that forbids it went to -1000, with a burst of 500,
   on a mode that its user passed in. And under the ban by name, a library with a grant borrowed
   through a copy in another scope.

### Where the documents say too much
The next commit corrects README.md for the first five.
- It says that limits are `Tokens`, from 0 up, and to check them with `Tokens.of`. A `period_ns` of 0
  passes that check, and then panics in the caller. `Period.of` catches it.
- Its ban doesn't build in a project that has another `limits` block, as one with a new web page
  does. The compiler suggests narrowing it to `limits src/main.stet`, and after that a page and a
  second program both built and borrowed. A ban in the page's own block stops the page.
- The ban doesn't cover a project's tests, which can still borrow.
- It says that a public method that's added later has to prove that it makes no tokens. In a copy of
  the package, one that fills a bucket passed as an argument, and not as `self`, passed the prover.
  There's no such method today.
- It never says that a strict bucket refuses a packet above the maximum.
- Rule 3 in NOTES.md has that slip too: a strict packet conforms "exactly when the bucket holds its
  full size". A packet of 1800 is too large for a bucket that holds 2000, which is surely right.
  Rule 7, "no part of my project", has the exception for tests.

## 2027-01-07, at 4f20258
No bug found in the library. This review looked where the one above didn't, and didn't go through
what README.md calls proved again.

### What I tried
- Other builds: 60,000 calls of every kind, compared with a new model in exact fractions, as a
  development, optimized and release build, and as JavaScript and Wasm. The numbers clustered around
  2^31, 2^32, 2^53 and 2^63. Every answer and every failure's wording agreed.
- Shipping: the package releases and publishes. An importer with the ban, `must not panic` and
  claims of its own releases too. From Python, through a wrapper, bad arguments were refused and
  left the bucket as it was. Bad limits in a caller's JSON were refused as they were read.
- Four cores sharing one bucket behind a lock, for 6 million packets. They never exceeded the bound.
- Shapers on the real clock, with a stalled link, and meters on a microsecond clock.
- Editing a bucket's limits or time from outside, in nine ways, and borrowing under the ban from a
  table, a contract, a trait, a cleanup or a port's default. All were refused. The ban also works in
  the starters for a tool, a daemon and both kinds of server.
- Speed: a packet, an earliest time and a change take 50 to 65 ns in all, with limits from 1 to 2^62.

### For the owner to decide
In each of these the bucket's answers are right for the times that it was given, but a user could be
hurt. The numbers go on from the list above, and the limits are the same unless it says otherwise.

9. **A shaper that stalls sends its whole backlog at once.** The README says to admit a packet at
   its earliest time or its arrival, whichever is later, but after a stall both are in the past.
   With 100 packets of 1500 queued at 0, and the link blocked for 60 s after the first, 60,000
   tokens went out in one instant, on a burst of 2000. On the real clock, at 1 MB/s, a stall of 1 s
   let 1,002,000 bytes out in a millisecond. Admitting at the current time let out 1500 in both.
   The README warns only of an idle spell. Should its advice, and the comment on `earliest_ns`, name
   the current time too?
10. **A nanosecond of room isn't enough on a real clock.** At 125 MB/s, with packets of 1500 and the
    README's least burst of 1501, a shaper that sleeps and then admits at the current time got 17%
    of the rate. With a burst of 150,000 it got all of it. On a microsecond clock, which the README
    offers, a meter of 100 Gb/s with its least burst of 1513 refused 76% of an even stream at half
    that rate. With a burst of 14,000 it refused none. The room has to cover a tick or a late wakeup.
11. **A busy sender can put off a lower plan,** as in 2, but here the README gives no warning. A
    borrowing bucket with a burst of 500 was sent packets of 1500 as fast as it allowed. A change to
    a rate of 100 and a maximum packet of 600, tried after each, was refused 10,000 times running,
    so the rate stayed at 1000 for four hours. So was one to a maximum of 0. Trying just before a
    packet worked at once.
12. **A restart forgives a debt and hands out a burst.** A bucket can't be saved, since a record
    that holds one can't be `Json`, and every new one starts full. One that owed 1000 was made again
    with the same limits and time, and 1500 conformed at once. That matters most for a daily quota.
13. **A shaper that books ahead blocks changes.** Take 1500 at 0, and admit another at its earliest
    time of 1 s before sleeping until then. A pause at 500 ms fails with `TimeWentBack`.
14. **Threads make the time go back, even on a clock that never does.** When four cores read the
    clock and then took the lock, 11% of their calls failed. Reading it inside the lock, or following
    the README's advice for stragglers, left none. The README doesn't mention sharing a bucket.
15. **A pause with a short period loses the fraction.** An empty bucket of 3 a minute was paused at
    19 s with `rate: 0, period_ns: 1`, and resumed at once. Its next token came at 39 s, and not at
    20 s. That's the rounding in rule 9 of NOTES.md, and the default period left it at 20 s.

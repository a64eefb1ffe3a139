# Reviews

## 2027-01-07, at dc3e863
No bug found in the library.

### What I tried
- 1.97 million calls from an importing program, compared with a model in exact fractions. They mixed
  packets, refills, earliest times, changes and switches, with limits from 0 to the largest Int,
  times over the whole clock, many ties, and calls a nanosecond either side of each earliest time.
  Every verdict, balance, failure and time to retry agreed. Half a million calls took 0.1 s.
- Getting around both bans by a constant, a default, a stored or passed function, an alias, a
  provider, a task, an export or the fields. Under the README's block, also by JSON, bytes, a second
  program, a page and a library for C or JavaScript. All were refused.
- Each gap that README.md and NOTES.md name. They behave as described.

### For the owner to decide
These look deliberate, but could hurt a user. Unless it says otherwise, each has a rate of 1000 a
second, a burst of 2000 and a maximum packet of 1500.
1. **One bad time stops a bucket for good.** A packet of 9000 stamped with wall-clock time, on a
   bucket that began at 0, is too large but still moves `latest_ns`. Real times then fail. With the
   README's advice for stragglers, 2000 tokens got through in the next hour, and not 360,000.
   Should there be a way back that doesn't hand out a full bucket?
2. **A busy sender can keep borrowing on.** Trying the switch to strict just after each packet was
   refused 10,000 times running, over four hours. Trying it just before a packet, as the README
   says, worked at once. Should a refused switch stop further borrowing?
3. **A paused bucket that's in debt can't be made strict.** With a debt of 1000 and a rate of 0, the
   switch fails with no time to retry, so "switch first" can't move it to a strict plan. Setting a
   rate first, and switching a second later, works.
4. **A rate and a burst of 0 don't close a link that borrows.** One packet of 1500 still conforms.
5. **Small packets can starve a large one.** In a strict bucket that held 500, with 100 taken every
   100 ms, a packet of 1500 that was offered first each time never conformed in an hour.
6. **A change that leaves out the period resets it.** Giving a bucket of 3 a minute
   `Limits { rate: 3, burst: 5, max_packet: 1 }` makes it 3 a second, with no warning.
7. **A strict shaper with no room to spare falls short.** At 100 Gb/s, with packets and a burst of 64
   bytes, it got 85% of the rate. With a burst of 77 it got all of it.
8. **Two bans let borrowing through.** A library that forbids it went to -1000, with a burst of 500,
   on a mode that its user passed in. And under the ban by name, a library with a grant borrowed
   through a copy in another scope.

### Where the documents say too much
The next commit corrects README.md for the first five.
- It says that limits are `Tokens`, from 0 up, and to check them with `Tokens.of`. A `period_ns` of 0
  passes that check, and then panics in the caller. `Period.of` catches it.
- Its ban doesn't build in a project that has another `limits` block, as one with a new web page
  does. The compiler suggests narrowing it to `limits src/main.stet`, and after that a page and a
  second program both built and borrowed. A ban in the page's own block stops the page.
- The ban doesn't cover a project's tests, which can still borrow.
- It says that a public method that's added later has to prove that it makes no tokens. In a copy of
  the package, one that fills a bucket passed as an argument, and not as `self`, passed the prover.
  There's no such method today.
- It never says that a strict bucket refuses a packet above the maximum.
- Rule 3 in NOTES.md has that slip too: a strict packet conforms "exactly when the bucket holds its
  full size". A packet of 1800 is too large for a bucket that holds 2000, which is surely right.
  Rule 7, "no part of my project", has the exception for tests.

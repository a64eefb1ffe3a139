# Notes

## Open questions about the spec
- **What if arrival times go backward?** The spec doesn't say. The call fails and changes nothing,
  since judging the packet at a later time could spend tokens that weren't there when it arrived.
- **Should a time far in the future be refused?** It's accepted, even with a packet that's too
  large, since the bucket can't tell it from a long idle spell. Every earlier time then fails, and
  only a new bucket recovers. The alternative is a limit on the gap between calls.
- **Should a shaper with no room to spare get the whole rate?** It doesn't, since each wait is
  rounded up to a nanosecond and the excess spills. At 100 Gb/s, with packets and a strict burst of
  64 bytes, it gets 85%. The alternative is to let the balance exceed the burst by what a nanosecond
  earns, which the spec rules out.
- **May the maximum packet be larger than the burst?** It may, since that's where borrowing helps
  most. A strict bucket can never hold enough for a packet above its burst, and calls it too large.
- **Does a new bucket start full?** It does.

## Rules that must always hold
1. I get exactly the rate that I set, however often or seldom I ask: no split of an interval gains
   or loses any part of a token.
2. However long the link is idle, the balance never exceeds the burst size.
3. Unless I chose borrowing, a packet conforms exactly when the bucket holds its full size, and the
   balance is never negative.
4. If I chose borrowing, I never owe more than one maximum packet.
5. While I owe anything, nothing conforms. Once the balance is back to zero, packets conform again.
6. A packet that conforms costs exactly its size, and one that doesn't costs nothing.
7. If I forbid borrowing as the README says, no part of my project that turns it on builds, even
   through a library.

## Other rules
- A rate of zero is allowed, and makes a fixed allowance that never refills.
- A burst of zero is allowed. With borrowing, that spaces packets evenly, by the time that each
  takes at the rate, rounded up to a nanosecond.
- Packets may share an arrival time, and are judged in the order of the calls.
- A packet that's refused still moves `latest_ns` up to its arrival time.
- `earliest_ns` also returns none if the time would be later than the largest Int.

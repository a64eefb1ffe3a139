# Notes

## Open questions about the spec
None.

## Rules that must always hold
The rate, the burst size, the maximum packet and the mode are those in force at the time.

1. I get exactly the rate that I set, however often or seldom I ask: no split of an interval gains
   or loses any part of a token.
2. However long the link is idle, the balance never exceeds the burst size.
3. Unless I chose borrowing, a packet conforms exactly when it's no larger than the maximum packet
   and the bucket holds its full size, and the balance is never negative.
4. If I chose borrowing, I never owe more than one maximum packet.
5. While I owe anything, nothing conforms. Once the balance is back to zero, packets conform again.
6. A packet that conforms costs exactly its size, and one that doesn't costs nothing.
7. If I forbid borrowing as the README says, no part of my project that turns it on builds, even
   through a library. The ban doesn't cover my tests. It's on where borrowing starts, so a library
   that forbids it, but is handed a borrowing bucket or mode, may use that.
8. Changing limits never makes a token or forgives a debt. However often I change them or switch
   modes, what conforms in any stretch of time is at most the balance at its start, plus what each
   rate earned while in force, plus, if I borrow at its end, the maximum packet in force then.
9. A change of limits costs me only what's above the new burst, and, if it has a different period of
   P nanoseconds, what's lost by rounding the balance down to a multiple of 1/P of a token.
10. A change or a switch that fails leaves the bucket exactly as it was.
11. Nothing but `change_limits` changes a bucket's limits, and nothing but `switch_mode` changes its
    mode.
12. A switch never gains or loses me any part of a token, however often I switch.
13. If I shape as the README says, no stall between packets lets out more than the limits allow.
14. Restarting from a balance that I read never gains me a token or forgives a debt.

## Other rules
- A new bucket starts full, unless it's given a balance.
- A call whose time goes back fails, and changes nothing. A change of limits or a switch fails that
  way whatever the debt.
- A time far in the future is accepted, even with a packet that's too large. Every earlier time then
  fails, and only a new bucket recovers, which can start from a stated balance.
- A shaper with no room to spare may fall short of the rate, since each wait is rounded up to a
  nanosecond and the excess spills. At 100 Gb/s, with packets and a strict burst of 64 bytes, it
  gets 85%.
- The maximum packet may exceed the burst. A strict bucket calls a packet above its burst too large.
- A rate of zero is allowed, and pauses earning. What's held can still be spent, and a later change
  earns nothing for the pause.
- A burst of zero is allowed. With borrowing, that spaces packets evenly, by the time that each
  takes at the rate, rounded up to a nanosecond.
- Packets, changes of limits and switches may share a time, and count in the order of the calls.
- A packet that's refused still moves `latest_ns` up to its arrival time. A change or a switch moves
  it only if it's accepted.
- A change is refused if the debt at its time is more than the new maximum packet, by even part of a
  token. The refusal gives the first nanosecond at which it would be accepted, or none if the
  current rate is zero or that would be later than the largest Int.
- A switch to the mode that the bucket already has is just a refill, even during a debt.
- Borrowing can't be turned off during a debt, even of part of a token. The refusal gives a time, or
  none, as that of a change does.
- `earliest_ns` also returns none if the time would be later than the largest Int.

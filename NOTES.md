# Notes

## Open questions about the spec
None.

## Rules that must always hold
The rate, the burst size, the maximum packet and the mode are those in force at the time.

1. I get exactly the rate that I set, however often or seldom I ask: no split of an interval gains
   or loses any part of a token.
2. However long the link is idle, the balance never exceeds the burst size.
3. Unless I chose borrowing, a packet conforms exactly when it's no larger than the maximum packet
   and the bucket holds its full size, and the balance is never negative.
4. If I chose borrowing, I never owe more than one maximum packet.
5. While I owe anything, nothing conforms. Once the balance is back to zero, packets conform again.
6. A packet that conforms costs exactly its size, and one that doesn't costs nothing.
7. If I forbid borrowing as the README says, no part of my project that turns it on builds, even
   through a library. The ban doesn't cover my tests. It's on where borrowing starts, so a library
   that forbids it, but is handed a borrowing bucket or mode, may use that.
8. No change of limits, switch of mode or restart from a balance that I read ever gains me any part
   of a token or forgives a debt. However often I change or switch, what conforms in any stretch of
   time is at most the balance at its start, plus what each rate earned while in force, plus, if I
   borrow at its end, the maximum packet in force then.
9. A switch costs me nothing, however often I switch. A change of limits costs me only what's above
   the new burst, and, if it has a different period of P nanoseconds, what's lost by rounding the
   balance down to a multiple of 1/P of a token.
10. A call that fails leaves the bucket exactly as it was. One whose time goes back always fails,
    and for that reason, whatever the debt.
11. Nothing but `change_limits` changes a bucket's limits, and nothing but `switch_mode` changes its
    mode.
12. If I shape as the README says, no stall between packets lets out more than the limits allow.

## Other rules
- Packets, changes of limits and switches may share a time, and count in the order of the calls.
- A packet that's refused, even as too large, still moves `latest_ns` up to its arrival time,
  however far in the future that is.
- Even part of a token counts when a debt holds up a change of limits or a switch.
- A burst of zero is allowed. With borrowing, that spaces packets evenly, by the time that each
  takes at the rate, rounded up to a nanosecond.
- A shaper with no room to spare may fall short of the rate, since each wait is rounded up to a
  nanosecond and the excess spills. At 100 Gb/s, with packets and a strict burst of 64 bytes, it
  gets 85%.
- `earliest_ns` returns none if the time would be later than the largest Int.

import token_bucket { Bucket, Limits, Tokens }

// Whatever the packets leave on. `write` never blocks, so a stall is spent in `wait_for_room`.
pub port Link {
  wait_for_room() within forever -> ready
  write(size: Tokens)
}

pub shared port Throttle = Bucket { admit, earliest_ns, change_limits }

// Holds a packet until it conforms, and sends it. Returns false if it's too large.
pub fn send(size: Tokens, arrival_ns: Int) -> Bool {
  send_ns = max(Throttle.earliest_ns(size) else return false, arrival_ns)
  _ = Throttle.admit(size, send_ns)
  _ = Timer.sleep(max(send_ns - FineClock.nanos(), 0).ceil_div(1000) * 1us)
  :ready = Link.wait_for_room() else fail NoAnswer {}
  Link.write(size)
  true
}

pub fn change_limits(limits: Limits) { Throttle.change_limits(limits, FineClock.nanos()) }

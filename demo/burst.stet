import token_bucket { Limits, Mode, Tokens }

// Returns a burst that's enough for the rate and the maximum packet, or none if no Int is.
pub fn enough_burst(limits: Limits, mode: Mode, _tick_ns: Int, _late_ns: Int) -> Tokens? {
  room = limits.rate.ceil_div(limits.period_ns)
  room.checked_add(if mode.may_borrow { 0 } else { limits.max_packet })
}

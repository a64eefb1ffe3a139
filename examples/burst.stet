// README.md shows this file, so make any edit there too. test/readme_examples.sh compares them.

import token_bucket { Limits, Mode, Tokens }

// Returns a burst that's enough for the rate and the maximum packet, or none if no Int is.
pub fn enough_burst(limits: Limits, mode: Mode, tick_ns: Int, late_ns: Int) -> Tokens? {
  require tick_ns >= 1, late_ns >= 0

  room = try limits.rate.mul_div(try tick_ns.checked_add(late_ns), limits.period_ns, :ceiling)
  room.checked_add(if mode.may_borrow { 0 } else { limits.max_packet })
}

fn main() {
  gigabit = Limits { rate: 125_000_000, burst: 0, max_packet: 1500 }
  shaper = enough_burst(gigabit, Mode.strict(), tick_ns: 1, late_ns: 50_000) else return
  Console.print("{shaper} for a shaper that may wake 50 µs late")

  hundred_gigabits = Limits { ..gigabit, rate: 12_500_000_000 }
  meter = enough_burst(hundred_gigabits, Mode.strict(), tick_ns: 1000, late_ns: 0) else return
  Console.print("{meter} for a meter on a microsecond clock")
}

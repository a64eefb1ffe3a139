import sim
import tasks
import token_bucket { Bucket, Limits, Tokens }

const millisecond = 1_000_000

const link = Limits { rate: 1000, burst: 2000, max_packet: 1500 }

// The link is blocked for these milliseconds, which count from when it was opened.
data Stall { from_ms: Int, until_ms: Int }

data Departure { size: Tokens, time_ms: Int }

shared type FakeLink { opened_ns: Int, stalls: List<Stall>, departures: List<Departure> = [] }

fn open_link(stalls: [Stall]) -> FakeLink {
  sim.set_max_delay(0ms)
  FakeLink { opened_ns: FineClock.nanos(), stalls: stalls.sorted_by(stall => stall.from_ms) }
}

fn ms_since(start_ns: Int) -> Int { (FineClock.nanos() - start_ns) / millisecond }

// Returns the first time, from `now_ms` on, at which the link isn't blocked.
fn first_free_ms(stalls: [Stall], now_ms: Int) -> Int {
  var free_ms = now_ms
  for stall in stalls {
    if stall.from_ms <= free_ms < stall.until_ms { free_ms = stall.until_ms }
  }

  free_ms
}

FakeLink is Link {
  fn wait_for_room(self) -> Link.wait_for_room {
    now_ms = ms_since(@opened_ns)
    Sim.delay(first_free_ms(@stalls, now_ms) - now_ms)
    :ready
  }

  // A packet that's written during a stall only leaves when that's over.
  fn write(edit self, size: Tokens) {
    @departures.push(Departure { size, time_ms: first_free_ms(@stalls, ms_since(@opened_ns)) })
  }
}

fn times_ms(departures: [Departure]) -> List<Int> { departures.map(departure => departure.time_ms) }

test "only one packet leaves when a stall ends" {
  // The link is blocked right after the first packet, or while the second waits for its tokens.
  stall = Stall { from_ms: each(1, 500), until_ms: 60_000 }
  with Link = open_link([stall]), Throttle = Bucket(link, FineClock.nanos()) {
    for _ in 0..100 { expect send(1500, Link.opened_ns) }
    expect times_ms(Link.departures)[..4] == [0, 60_000, 61_000, 62_500]
  }
}

test "a packet that's waiting follows a change of limits, whether that speeds it up or slows it" {
  (rate, leaves_ms) = each((5000, 600), (100, 5500))
  with Link = open_link([]), Throttle = Bucket(link, FineClock.nanos()) {
    _ = tasks.all(
      () => {
        for _ in 0..2 { expect send(1500, Link.opened_ns) }
      },
      () => {
        _ = tasks.sleep(500ms)
        change_limits(Limits { ..link, rate })
      },
    )

    expect times_ms(Link.departures) == [0, leaves_ms]
  }
}

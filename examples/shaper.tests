import sim
import tasks
import token_bucket { Bucket, Limits, Tokens }
import /test/helpers { link, millisecond }

// The link is blocked for these milliseconds, which count from when it was opened.
data Stall { from_ms: Int, until_ms: Int }

data Departure { size: Tokens, time_ms: Int }

shared type FakeLink { opened_ns: Int, stalls: List<Stall>, departures: List<Departure> = [] }

fn open_link(stalls: [Stall]) -> FakeLink {
  sim.set_max_delay(0ms)
  FakeLink { opened_ns: FineClock.nanos(), stalls: stalls.sorted_by(stall => stall.from_ms) }
}

fn ms_since(start_ns: Int) -> Int { (FineClock.nanos() - start_ns) / millisecond }

// Returns the first time, from `now_ms` on, at which the link isn't blocked.
fn first_free_ms(stalls: [Stall], now_ms: Int) -> Int {
  var free_ms = now_ms
  for stall in stalls {
    if stall.from_ms <= free_ms < stall.until_ms { free_ms = stall.until_ms }
  }

  free_ms
}

FakeLink is Link {
  fn wait_for_room(self) -> Link.wait_for_room {
    now_ms = ms_since(@opened_ns)
    Sim.delay(first_free_ms(@stalls, now_ms) - now_ms)
    :ready
  }

  // A packet that's written during a stall only leaves when that's over.
  fn write(edit self, size: Tokens) {
    @departures.push(Departure { size, time_ms: first_free_ms(@stalls, ms_since(@opened_ns)) })
  }
}

fn times_ms(departures: [Departure]) -> List<Int> { departures.map(departure => departure.time_ms) }

test "only one packet leaves when a stall ends" {
  // The link is blocked right after the first packet, or while the second waits for its tokens.
  stall = Stall { from_ms: each(1, 500), until_ms: 60_000 }
  with Link = open_link([stall]), Throttle = Bucket(link, FineClock.nanos()) {
    for _ in 0..100 { expect send(1500) }
    expect times_ms(Link.departures)[..4] == [0, 60_000, 61_000, 62_500]
  }
}

test "a packet that's waiting follows a change of limits, whether that speeds it up or slows it" {
  (rate, leaves_ms) = each((5000, 600), (100, 5500))
  with Link = open_link([]), Throttle = Bucket(link, FineClock.nanos()) {
    _ = tasks.all(
      () => {
        for _ in 0..2 { expect send(1500) }
      },
      () => {
        _ = tasks.sleep(500ms)
        change_limits(Limits { ..link, rate })
      },
    )

    expect times_ms(Link.departures) == [0, leaves_ms]
  }
}

test "a packet is held through a pause, unless a change makes it too large" {
  max_packet = each(1500, 1499)
  with Link = open_link([]), Throttle = Bucket(Limits { ..link, rate: 0 }, FineClock.nanos()) {
    expect send(1500)
    _ = tasks.all(
      () => { expect send(1500) == (max_packet == 1500) },
      () => {
        _ = tasks.sleep(1h)
        change_limits(Limits { ..link, max_packet })
      },
    )

    expect times_ms(Link.departures) == if max_packet == 1500 { [0, 3_601_000] } else { [0] }
  }
}

test "a sender that gives up while it waits is charged nothing" {
  with Link = open_link([]), Throttle = Bucket(link, FineClock.nanos()) {
    expect send(1500)
    expect tasks.limit_waits(300ms, () => send(1500)) fails NoAnswer {}
    expect send(1500)
    expect times_ms(Link.departures) == [0, 1000]
  }
}

type Small = Int where 0 <= it <= 20
type Millis = Int where 0 <= it <= 300

// In each turn, the sender is idle for a while, and then has a packet.
data Turn { idle_ms: Millis, size: Small }

test "whatever the stalls, every packet leaves, and no stretch of time has more than its limit" (
  burst: Small,
  turns: List<Turn>,
  blocks: List<(Millis, Millis)>,
) {
  may_borrow = each(false, true)
  limits = Limits { rate: each(70, 1000), burst, max_packet: 15 }
  stalls = blocks.map(((from_ms, length_ms)) => Stall { from_ms, until_ms: from_ms + length_ms })
  now_ns = FineClock.nanos()
  bucket = if may_borrow { Bucket.borrowing(limits, now_ns) } else { Bucket(limits, now_ns) }
  with Link = open_link(stalls), Throttle = bucket {
    var sizes = List<Int>()
    for turn in turns {
      _ = tasks.sleep(turn.idle_ms * 1ms)
      fits = turn.size <= limits.max_packet and (may_borrow or turn.size <= burst)
      expect send(turn.size) == fits
      if fits { sizes.push(turn.size) }
    }

    departures = Link.departures
    expect departures.map(departure => Int(departure.size)) == sizes
    credit = if may_borrow { limits.max_packet } else { 0 }
    for at, first in departures {
      var sent = 0
      for last in departures[at..] {
        sent += last.size
        expect (sent - burst - credit) * 1000 <= limits.rate * (last.time_ms - first.time_ms)
      }
    }
  }
}

test "senders that share a link keep to its limits, while it stalls and the limits change" {
  faster = Limits { ..link, rate: 3000 }
  stalls = [Stall { from_ms: 500, until_ms: 20_000 }]
  with Link = open_link(stalls), Throttle = Bucket(link, FineClock.nanos()) {
    simulate(only: [], () => {
      _ = tasks.all(
        () => tasks.each_index(3, _ => {
          for _ in 0..2 { expect send(1500) }
        }),
        () => {
          _ = tasks.sleep(21s)
          change_limits(faster)
        },
      )
    })

    expect times_ms(Link.departures) == [0, 20_000, 21_000, 21_500, 22_000, 22_500]
  }
}

// README.md shows this file, so make any edit there too. test/readme_examples.sh compares them.

import tasks
import token_bucket { Bucket, Limits, Tokens }

// Whatever the packets leave on. `write` never blocks, so a stall is spent in `wait_for_room`.
pub port Link {
  wait_for_room() within forever -> ready
  write(size: Tokens)
}

// Tasks share the bucket, so one can change its limits while another waits.
pub shared port Throttle = Bucket { admit, earliest_ns, change_limits }

const limits_changed = tasks.Notify.new()

// Holds a packet until it conforms, and sends it. Returns false if it's too large.
pub fn send(size: Tokens) -> Bool {
  loop {
    :ready = Link.wait_for_room() else fail NoAnswer {}

    // Nothing may wait between reading the clock and writing the packet.
    now_ns = FineClock.nanos()
    match Throttle.admit(size, now_ns) {
      :conforms => break
      :too_large => return false
      :too_early => {}
    }

    // During a pause there's no earliest time, so only a change ends the sleep.
    wait = Throttle.earliest_ns(size).map(due_ns => (due_ns - now_ns).ceil_div(1000) * 1us)
    _ = tasks.cancel_on_wake(limits_changed, () => Timer.sleep(wait else forever))
  }

  Link.write(size)
  true
}

pub fn change_limits(limits: Limits) {
  Throttle.change_limits(limits, FineClock.nanos())
  limits_changed.wake_all()
}

type Screen {}

Screen is Link {
  fn wait_for_room(self) -> Link.wait_for_room { :ready }

  fn write(self, size: Tokens) { Console.print("sent {size}") }
}

fn main() {
  paused = Limits { rate: 0, burst: 2000, max_packet: 1500 }
  with Link = Screen {}, Throttle = Bucket(paused, FineClock.nanos()) {
    for size in [1500, 9000] {
      if not send(size) { Console.print("dropped {size}") }
    }

    // Only 500 tokens are left, so this packet waits until the other task ends the pause.
    _ = tasks.all(
      () => send(1000),
      () => {
        _ = tasks.sleep(50ms)
        Console.print("resuming")
        change_limits(Limits { ..paused, rate: 100_000 })
      },
    )
  }
}

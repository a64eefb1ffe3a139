// Puts the same packets through a strict bucket and a borrowing one. A meter drops each packet that
// doesn't conform, and a shaper holds it until it does.
import token_bucket { Bucket, Limits }
import /common/packet { Packet }

const millisecond = 1_000_000

// 100 bytes are earned in each millisecond.
const link = Limits { rate: 100_000, burst: 2000, max_packet: 1500 }

const packets = [
  Packet { size: 1000, arrival_ns: 0 },
  Packet { size: 1500, arrival_ns: 1 * millisecond },
  Packet { size: 64, arrival_ns: 2 * millisecond },
  Packet { size: 9000, arrival_ns: 3 * millisecond },
  Packet { size: 500, arrival_ns: 20 * millisecond },
]

fn describe(packet: Packet) -> Text { "{packet.size} bytes at {in_ms(packet.arrival_ns)}" }

fn in_ms(time_ns: Int) -> Text { "{F64(time_ns) / F64(millisecond)} ms" }

fn meter(start: Bucket) {
  var bucket = copy start
  for packet in packets {
    verdict = bucket.admit(packet.size, packet.arrival_ns)
    Console.print("  {describe(packet)}: {verdict}, balance {bucket.balance()}")
  }
}

// Each packet is admitted at the current time, on a clock that jumps over the waits.
// examples/shaper.stet does the same on a real clock.
fn shape(start: Bucket) {
  var bucket = copy start, now_ns = start.latest_ns
  for packet in packets {
    now_ns = max(now_ns, packet.arrival_ns)
    var verdict = bucket.admit(packet.size, now_ns)
    if verdict == :too_early {
      now_ns = bucket.earliest_ns(packet.size) else panic("the rate isn't zero")
      verdict = bucket.admit(packet.size, now_ns)
    }

    outcome = if verdict == :conforms { "sent at {in_ms(now_ns)}" } else { "dropped" }
    Console.print("  {describe(packet)}: {outcome}")
  }
}

fn main() {
  Console.print("Strict meter")
  meter(Bucket(link, 0))
  Console.print("Borrowing meter")
  meter(Bucket.borrowing(link, 0))
  Console.print("Strict shaper")
  shape(Bucket(link, 0))
  Console.print("Borrowing shaper")
  shape(Bucket.borrowing(link, 0))
}

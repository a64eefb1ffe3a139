// README.md shows this file, so make any edit there too. test/readme_examples.sh compares them.

import json { Json }
import token_bucket { Bucket, Limits, Mode }

pub data Saved { limits: Limits, may_borrow: Bool, balance: Int }

Saved is Json

pub fn save(edit bucket: Bucket, now_ns: Int) -> Saved {
  bucket.refill(now_ns)
  Saved { limits: bucket.limits, may_borrow: bucket.may_borrow, balance: bucket.balance() }
}

// In a project that forbids borrowing, always pass `Mode.strict()`.
pub fn restore(saved: Saved, now_ns: Int) -> Bucket {
  mode = if saved.may_borrow { Bucket.borrowing(saved.limits, 0).mode() } else { Mode.strict() }
  Bucket.with_balance(saved.limits, mode, saved.balance, now_ns)
}

fn main() {
  var bucket = Bucket.borrowing(Limits { rate: 1000, burst: 500, max_packet: 1500 }, 7_000_000_000)
  Console.print("{bucket.admit(1500, 7_000_000_000)}, with {bucket.balance()} left")
  stored = json.encode(save(edit bucket, 7_000_000_000))

  // The program starts again, and its clock now reads 0.
  var restarted = restore(json.decode<Saved>(stored), 0)
  Console.print("{restarted.admit(1500, 0)}, with {restarted.balance()} left")
  if restarted.earliest_ns(1500) is some(time_ns) { Console.print("next at {time_ns} ns") }
}

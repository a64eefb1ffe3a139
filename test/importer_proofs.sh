#!/bin/sh
# Checks that an importer who uses every call can prove a claim, and that it never panics. The
# package's own proof doesn't show that. A `proved require` on a private function can pass it, and
# still leave such an importer with guards that it can't prove.
. test/support.sh

start_project project "$package" acme/token_bucket
mkdir src
cat > src/main.stet <<'END'
must not panic
must terminate

import acme/token_bucket { Bucket, Limits }

fn use_every_call(limits: Limits, balance: Int, now_ns: Int) -> Int {
  claim if succeeds { result <= limits.burst }

  var bucket = Bucket.with_balance(limits, Bucket.borrowing(limits, 0).mode(), balance, 0)
  _ = bucket.admit(5, now_ns)
  bucket.refill(bucket.earliest_ns(5) else now_ns)
  bucket.switch_mode(Bucket(limits, 0).mode(), now_ns)
  bucket.change_limits(limits, now_ns)
  bucket.balance()
}

fn main() {
  limits = Limits { rate: 1, burst: 9, max_packet: 7 }
  _ = use_every_call(limits, Env.args().size, 4) catch _ { 0 }
}
END
stet prove > "$log" 2>&1 || give_up "The importer wasn't proved."

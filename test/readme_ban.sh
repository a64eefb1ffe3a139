#!/bin/sh
set -e
# Checks that the ban in README.md, copied as it's written there, forbids borrowing.

package=$PWD
work=$(mktemp -d)
trap 'rm -rf "$work"' EXIT

ban=$(sed -n '/^    limits/,/^$/s/^    //p' README.md)

give_up() {
  echo "$1"
  cat log
  exit 1
}

# A library that borrows, and whose author chose another scope for the package.
mkdir "$work/uplink"
cd "$work/uplink"
cp "$package/package.stet" .
stet add "$package" beta/token_bucket
cat > uplink.stet <<END
pub module

import beta/token_bucket { Bucket, Limits }

pub fn lends() -> Bool uses Bucket.borrowing {
  Bucket.borrowing(Limits { rate: 1000, burst: 500, max_packet: 1500 }, 0).may_borrow
}
END

mkdir -p "$work/project/src"
cd "$work/project"
cp "$package/package.stet" .
stet add "$package" acme/token_bucket
stet add "$work/uplink" beta/uplink
echo '  may use token_bucket.Bucket.borrowing' >> package.stet
cat > src/main.stet <<END
import beta/uplink

fn main() { Console.print("{uplink.lends()}") }
END

stet check > log 2>&1 || give_up "This was refused with no ban."
echo "$ban" >> package.stet
if stet check > log 2>&1; then give_up "The library got around the ban."; fi
grep -q 'error: over-limits: .*Bucket.borrowing' log || give_up "It wasn't the ban."

#!/bin/sh
set -e
# Adds the package to a new program, and checks that the program can forbid borrowing.

package=$PWD
work=$(mktemp -d)
trap 'rm -rf "$work"' EXIT
mkdir "$work/src"
cp package.stet "$work"
cd "$work"
stet add "$package" acme/token_bucket
cp package.stet unlimited

imports=

# Builds a program under the limit in $1, if any. The lines in $2 make its bucket, and may use any
# module that $imports names.
build() {
  cp unlimited package.stet
  if [ -n "$1" ]; then printf 'limits src/main.stet\n  %s\n' "$1" >> package.stet; fi
  cat > src/main.stet <<END
import acme/token_bucket { Bucket, Limits, Mode }
$imports

fn main() {
  limits = Limits { rate: 1000, burst: 500, max_packet: 1500 }
  $2
  Console.print("{bucket.admit(1500, bucket.latest_ns)} {bucket.balance()}")
}
END
  stet build --dev -o program > log 2>&1
}

give_up() {
  echo "$1"
  cat log
  exit 1
}

prints() {
  build "$2" "$3" || give_up "This didn't build: $3"
  [ "$(./program)" = "$1" ] || give_up "This didn't print '$1': $3"
}

is_refused() {
  if build "$2" "$3"; then give_up "This was built: $3"; fi
  grep -q "src/main.stet.*error: $1" log || give_up "This wasn't refused with '$1': $3"
}

strict='var bucket = Bucket(limits, 0)'
borrowing='var bucket = Bucket.borrowing(limits, 0)'
switched="$strict
  bucket.switch_mode(Bucket.borrowing(limits, 0).mode(), 0)"
started='wide = Limits { ..limits, burst: 2000 }
  var bucket = Bucket.with_balance(wide, Mode.strict(), 500, 7_000_000_000)
  _ = bucket.admit(1, 6_000_000_000) catch e { Console.print("{e}") }
  for size in [501, 500] { Console.print("{bucket.admit(size, 7_000_000_000)}") }'
started_in_debt='mode = Bucket.borrowing(limits, 0).mode()
  var bucket = Bucket.with_balance(limits, mode, -1000, 0)'
ban='nobody may use acme/token_bucket.Bucket.borrowing'

prints 'conforms -1000' '' "$borrowing"
prints 'conforms -1000' '' "$switched"
prints 'too_early -1000' '' "$started_in_debt"
for limit in "$ban" 'nobody may use other opt-outs'; do
  prints 'too_large 500' "$limit" "$strict"
  prints 'too_early 500' "$limit" "$strict
  bucket.change_limits(Limits { ..limits, burst: 2000 }, 0)"
  prints 'too_large 500' "$limit" "$strict
  bucket.switch_mode(Mode.strict(), 0)"
  prints 'the time went back from 7000000000 ns to 6000000000 ns
too_early
conforms
too_early 0' "$limit" "$started"
  is_refused 'over-limits: .*Bucket.borrowing' "$limit" "$borrowing"
  is_refused 'over-limits: .*Bucket.borrowing' "$limit" "$switched"
  is_refused 'over-limits: .*Bucket.borrowing' "$limit" "$started_in_debt"
done

# A program can keep another opt-out that it needs, and still ban this one.
imports='import system'
all_but_paths='nobody may use other opt-outs
  only src/main may use system.any_path'
prints 'too_large 500' "$all_but_paths" "$strict
  _ = system.any_path(\"log\")"
is_refused 'over-limits: .*Bucket.borrowing' "$all_but_paths" "$borrowing"
imports=

# There's no way around the ban through the bucket's fields.
is_refused private-field "$ban" "$strict
  bucket.may_borrow = true"
is_refused private-field "$ban" 'var bucket = Bucket { ..Bucket(limits, 0), may_borrow: true }'

# Nor through a mode's.
is_refused private-field "$ban" "$strict
  bucket.switch_mode(Mode { may_borrow: true }, 0)"
is_refused private-field "$ban" "$strict
  var mode = Mode.strict()
  mode.may_borrow = true
  bucket.switch_mode(mode, 0)"

# Nor can a program get a permit for itself.
imports='import acme/token_bucket/permit'
is_refused not-listed "$ban" "$strict
  _ = permit.issue()"

# A library that borrows on the program's behalf needs a grant, and a ban overrules the grant.
mkdir uplink
cp "$package/package.stet" uplink
cat > uplink/uplink.stet <<END
pub module

import acme/token_bucket { Bucket, Limits }

pub fn open(limits: Limits) -> Bucket uses Bucket.borrowing { Bucket.borrowing(limits, 0) }
END
(cd uplink && stet add "$package" acme/token_bucket)
cp unlimited package.stet
stet add ./uplink acme/uplink
cp package.stet unlimited

imports='import acme/uplink'
through_library='var bucket = uplink.open(limits)'
is_refused 'package-not-granted: .*Bucket.borrowing' '' "$through_library"
echo '  may use token_bucket.Bucket.borrowing' >> unlimited
prints 'conforms -1000' '' "$through_library"
is_refused 'over-limits: .*Bucket.borrowing' 'nobody may use other opt-outs' "$through_library"
if build "$ban" "$through_library"; then give_up "A library got around the ban."; fi
grep -q 'error: over-limits: acme/uplink.*Bucket.borrowing' log || give_up "It wasn't the ban."

#!/bin/sh
# An importer's ban only sees calls of `Bucket.borrowing`. This checks that there's no other way to
# get a permit. Then it adds such ways to copies of the package, and checks that each is caught.
# What an importer can build under a ban is checked in ban.sh.
. test/support.sh

# The `claim never uses` in token_bucket.stet doesn't see a call in a constant, a default or another
# pub module, or a second function in permit.stet. It also allows a wrapper of `Bucket.borrowing`,
# which wouldn't be an opt-out. So this asks the compiler what permit.stet offers, who names
# `issue`, and who borrows, apart from the tests, the demo and the examples. A user with a # is that
# claim itself.
permits_have_one_source() {
  {
    stet doc permit.stet --quiet
    stet doc permit.issue -v | sed -n 's/^  [^ ]* in /named in /p' | sed 's/#.*/#/'
    stet doc token_bucket.Bucket.borrowing -v | grep -Ev '^  (demo|examples)/' |
      sed -n 's/^  [^ ]*\.stet:[^ ]* in /borrows in /p' | sed 's/#.*/#/'
  } > "$work/found"
  diff - "$work/found" <<END
permit.stet
internal type Permit { seal: () }
internal fn issue() -> Permit
named in token_bucket.stet#
named in ./token_bucket.Bucket.borrowing
borrows in token_bucket.stet#
END
}

if ! permits_have_one_source; then
  echo "The lines marked > may be a way to borrow that importers can't ban (rule 7 in NOTES.md)."
  exit 1
fi

# Makes a fresh copy of the package, with the code in $2 at the end of the file $1.
plant() {
  start_copy copy
  printf '\n%s\n' "$2" >> "$1"
}

readonly lending='pub fn lending(from: Bucket) -> Bucket'

# Prints a function that makes a bucket borrow, with the permit that the code in $1 gives.
lending_with() {
  echo "$lending {
  Bucket { ..from, may_borrow: true, current_mode: Mode { may_borrow: true, permit: $1 } }
}"
}

plant token_bucket.stet "$lending { Bucket { ..from, may_borrow: true } }"
fails_with 'this claim is false. Fails in `lending`' stet prove token_bucket.stet lending

plant token_bucket.stet 'pub fn lending() -> Mode { Mode { may_borrow: true } }'
fails_with 'this claim is false. Fails in `lending`' stet prove token_bucket.stet lending

plant token_bucket.stet "$(lending_with 'permit.issue()')"
fails_with 'error: other-route' stet check token_bucket.stet

plant token_bucket.stet "$(lending_with 'Permit { seal: () }')"
fails_with 'error: private-field' stet check token_bucket.stet

plant token_bucket.stet "const spare = permit.issue()
$(lending_with spare)"
fails_with '^> named in .*spare' permits_have_one_source

plant permit.stet 'internal fn forge() -> Permit { Permit { seal: () } }'
fails_with '^> internal fn forge' permits_have_one_source

plant other.stet 'pub module
import ./permit
pub fn collect() { _ = permit.issue() }'
fails_with '^> named in .*other.collect' permits_have_one_source

plant other.stet 'pub module
import ./token_bucket { Bucket, Limits }
pub fn on_credit(limits: Limits) -> Bucket uses Bucket.borrowing { Bucket.borrowing(limits, 0) }'
fails_with '^> borrows in .*other.on_credit' permits_have_one_source

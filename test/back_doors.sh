#!/bin/sh
set -e
# Importers ban borrowing by naming `Bucket.borrowing`. This adds other ways to turn it on to copies
# of the package, and checks that each is caught.

package=$PWD
work=$(mktemp -d)
trap 'rm -rf "$work"' EXIT
cd "$work"

# Makes a fresh copy of the package, with the code in $2 at the end of the file $1.
plant() {
  rm -f ./*.stet
  cp "$package"/*.stet .
  printf '\n%s\n' "$2" >> "$1"
}

# Expects the command after $1 to fail, and to print something that matches $1.
is_caught() {
  reason=$1
  shift
  if ! "$@" > log 2>&1 && grep -q "$reason" log; then return; fi
  echo "'$*' didn't fail with '$reason':"
  cat log
  exit 1
}

lending='pub fn lending(from: Bucket) -> Bucket'

plant token_bucket.stet "$lending { Bucket { ..from, may_borrow: true } }"
is_caught 'this claim is false. Fails in `lending`' stet prove token_bucket.stet lending

plant token_bucket.stet "$lending { Bucket { ..from, may_borrow: true, permit: permit.issue() } }"
is_caught 'error: other-route' stet check token_bucket.stet

plant token_bucket.stet "$lending { Bucket { ..from, may_borrow: true, permit: Permit { seal: () } } }"
is_caught 'error: private-field' stet check token_bucket.stet

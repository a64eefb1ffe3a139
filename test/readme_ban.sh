#!/bin/sh
set -e
# Checks that the ban in README.md, copied as it's written there, forbids borrowing in every part of
# a project, whichever copy of the package would lend, and whatever has been granted. That goes for
# a bucket that's switched to borrowing or started in debt, as well as one that's made so.

package=$PWD
work=$(mktemp -d)
trap 'rm -rf "$work"' EXIT

ban=$(sed -n '/^    limits/,/^$/s/^    //p' README.md)
limits='Limits { rate: 1000, burst: 500, max_packet: 1500 }'

# Makes an empty project in the folder $1, adds the package in $2 to it as $3, and goes there.
start_project() {
  rm -rf "${work:?}/$1"
  mkdir "$work/$1"
  cd "$work/$1"
  cp "$package/package.stet" .
  stet add "$2" "$3" > log 2>&1
}

# Each of these is the body of a library's function that borrows.
by_making="Bucket.borrowing($limits, 0).may_borrow"
by_switching="var bucket = Bucket($limits, 0)
  bucket.switch_mode(Bucket.borrowing(bucket.limits, 0).mode(), 0) catch _ { return false }
  bucket.may_borrow"
by_starting="mode = Bucket.borrowing($limits, 0).mode()
  bucket = Bucket.with_balance($limits, mode, -1000, 0) catch _ { return false }
  bucket.may_borrow"

# Makes a library that borrows from the package in $1, which it knows as $2, by the code in $3.
make_uplink() {
  start_project uplink "$1" "$2"
  cat > uplink.stet <<END
pub module

import $2 { Bucket, Limits }

pub fn lends() -> Bool uses Bucket.borrowing {
  $3
}
END
}

# Adds that library to the project, and grants it borrowing from the copy that's named $1. Any other
# arguments are for `stet add`.
add_uplink() {
  copy=$1 module=zeta/uplink lends='uplink.lends()'
  shift
  stet add "$work/uplink" zeta/uplink "$@" > log 2>&1
  echo "  may use ${copy#*/}.Bucket.borrowing" >> package.stet
}

# Each route starts a project, in which $lends is a call into $module that borrows from $copy.
directly() {
  start_project project "$package" acme/token_bucket
  copy=acme/token_bucket module=acme/token_bucket
  lends="token_bucket.Bucket.borrowing(token_bucket.$limits, 0).may_borrow"
}

through_the_same_copy() {
  make_uplink "$package" acme/token_bucket "$by_making"
  start_project project "$package" acme/token_bucket
  add_uplink acme/token_bucket
}

through_another_scope() {
  make_uplink "$package" beta/token_bucket "$by_making"
  start_project project "$package" acme/token_bucket
  add_uplink beta/token_bucket
}

through_a_switch() {
  make_uplink "$package" beta/token_bucket "$by_switching"
  start_project project "$package" acme/token_bucket
  add_uplink beta/token_bucket
}

through_a_start() {
  make_uplink "$package" beta/token_bucket "$by_starting"
  start_project project "$package" acme/token_bucket
  add_uplink beta/token_bucket
}

through_another_version() {
  mkdir -p "$work/version"
  cp "$package"/*.stet "$work/version"
  echo '// This is another version.' >> "$work/version/token_bucket.stet"
  make_uplink "$work/version" acme/token_bucket "$by_making"
  start_project project "$package" acme/token_bucket
  add_uplink acme/token_bucket_1 --with-its acme/token_bucket
}

write_program() {
  mkdir -p "$1"
  printf 'import %s\n\nfn main() { Console.print("{%s}") }\n' "$module" "$lends" > "$1/main.stet"
}

# Each place puts that call in a part of the project.
in_the_main_program() { write_program src; }

in_a_second_program() {
  write_program src/worker
  echo 'fn main() {}' > src/main.stet
}

in_a_library() {
  # A pub function has to name the copy in its `uses`, and a bundled one can't be imported.
  grep -v 'bundled with' package.stet > accepted
  mv accepted package.stet
  cat > meter.stet <<END
pub module

$(printf 'import %s\n' "$copy" "$module" | uniq)

pub fn lends() -> Bool uses ${copy#*/}.Bucket.borrowing { $lends }
END
}

status=0

report() {
  echo "$route, $place: $1"
  grep 'error:' log || true
  status=1
}

for route in directly through_the_same_copy through_another_scope through_a_switch \
  through_a_start through_another_version; do
  for place in in_the_main_program in_a_second_program in_a_library; do
    $route
    $place
    stet check > log 2>&1 || report "refused with no ban"
    echo "$ban" >> package.stet
    if stet check > log 2>&1; then
      report "got around the ban"
    elif ! grep -q 'error: over-limits: .*Bucket.borrowing' log; then
      report "refused, but not for borrowing"
    fi
  done
done

exit $status

#!/bin/sh
# Checks what an importer can and can't build once it has forbidden borrowing. Every check of a ban
# goes here. back_doors.sh looks at the package's own source instead.
. test/support.sh

# The README's ban, copied as it's written there, and two that cover only the main program.
readonly readme_ban="$(sed -n '/^    limits/,/^$/s/^    //p' README.md)"
readonly ban_on_opt_outs='limits src/main.stet
  nobody may use other opt-outs'
readonly ban_by_name='limits src/main.stet
  nobody may use acme/token_bucket.Bucket.borrowing'

readonly import_package='import acme/token_bucket { Bucket, Limits, Mode }'
readonly import_uplink='import zeta/uplink'

# Each of these is code that leaves a `bucket`. All but the first are ways to borrow.
readonly limits='Limits { rate: 1000, burst: 500, max_packet: 1500 }'
readonly strict="var bucket = Bucket($limits, 0)"
readonly by_making="var bucket = Bucket.borrowing($limits, 0)"
readonly by_switching="$strict
  bucket.switch_mode(Bucket.borrowing($limits, 0).mode(), 0) catch _ { panic(\"refused\") }"
readonly by_starting="mode = Bucket.borrowing($limits, 0).mode()
  var bucket = Bucket.with_balance($limits, mode, -1000, 0) catch _ { panic(\"refused\") }"
readonly by_asking_uplink='var bucket = uplink.open()'

# Writes a program in the folder $1, with the imports in $2. It offers a packet to the bucket that
# the code in $3 leaves, and prints the verdict and the balance.
write_program() {
  mkdir -p "$1"
  cat > "$1/main.stet" <<END
$2

fn main() {
  $3
  Console.print("{bucket.admit(1500, bucket.latest_ns)} {bucket.balance()}")
}
END
}

# Makes the library uplink, which knows the package in the folder $1 as $2, and returns the bucket
# that the code in $3 leaves.
make_uplink() (
  start_project uplink "$1" "$2"
  cat > uplink.stet <<END
pub module

import $2 { Bucket, Limits }

pub fn open() -> Bucket uses Bucket.borrowing {
  $3
  bucket
}
END
)

# Starts a project that has both the package and uplink. Any arguments are for `stet add`.
start_project_with_uplink() {
  start_project project "$package" acme/token_bucket
  stet add "$work/uplink" zeta/uplink "$@" > "$log" 2>&1 || give_up "uplink wasn't added."
}

# Lets uplink borrow from the copy of the package that the project knows as $1.
grant_borrowing() { echo "  may use ${1#*/}.Bucket.borrowing" >> package.stet; }

# Runs the command after $1 while the project has the ban in $1.
under() (
  cp package.stet "$work/unbanned"
  trap 'cp "$work/unbanned" package.stet' EXIT
  echo "$1" >> package.stet
  shift
  "$@"
)

# Expects the main program to build, and to print $1.
prints() {
  stet build --dev -o program > "$log" 2>&1 || give_up "This didn't build: $(cat src/main.stet)"
  ./program > "$log"
  [ "$(cat "$log")" = "$1" ] || give_up "This didn't print '$1': $(cat src/main.stet)"
}

# Expects the main program to be refused, with an error in its own code that matches $1.
is_refused() {
  fails_with "src/main.stet.*error: $1" stet build --dev -o program || {
    cat src/main.stet
    exit 1
  }
}

# Expects a main program that runs the code in $1 to print $2, under any of the bans.
is_allowed() (
  write_program src "$import_package" "$1"
  for ban in "$readme_ban" "$ban_on_opt_outs" "$ban_by_name"; do under "$ban" prints "$2"; done
)

# Expects a main program that runs the code in $1 to print $2, until it has any of the bans.
is_banned() (
  write_program src "$import_package" "$1"
  prints "$2"
  for ban in "$readme_ban" "$ban_on_opt_outs" "$ban_by_name"; do
    under "$ban" is_refused 'over-limits: .*Bucket.borrowing'
  done
)

# Each of these puts code in one part of a project. $1 is the imports, $2 is the code, and $3 is the
# copy of the package that it borrows from.
in_the_main_program() { write_program src "$1" "$2"; }

in_a_second_program() {
  write_program src/worker "$1" "$2"
  echo 'fn main() {}' > src/main.stet
}

in_a_library() {
  # A pub function has to name the copy in its `uses`, and a bundled one can't be imported.
  grep -v 'bundled with' package.stet > accepted
  mv accepted package.stet
  cat > meter.stet <<END
pub module

$1
$(echo "$1" | grep -q "^import $3 " || echo "import $3")

pub fn lends() -> Bool uses ${3#*/}.Bucket.borrowing {
  $2
  bucket.may_borrow
}
END
}

# Tries code in each of those parts of the project, with their arguments, and expects it to be
# accepted until the project has the README's ban.
is_banned_everywhere() (
  for place in in_the_main_program in_a_second_program in_a_library; do
    echo "Borrowing from $3 $place"
    start_folder trial
    cp -R "$work/project/." .
    rm -rf src
    $place "$@"
    stet check > "$log" 2>&1 || give_up "This was refused with no ban."
    under "$readme_ban" fails_with 'error: over-limits: .*Bucket.borrowing' stet check
  done
)

echo 'A ban leaves every strict call.'
start_project project "$package" acme/token_bucket
is_allowed "$strict" 'too_large 500'
is_allowed "$strict
  bucket.change_limits(Limits { ..bucket.limits, burst: 2000 }, 0)" 'too_early 500'
is_allowed "$strict
  bucket.switch_mode(Mode.strict(), 0)" 'too_large 500'
is_allowed 'limits = Limits { rate: 1000, burst: 2000, max_packet: 1500 }
  var bucket = Bucket.with_balance(limits, Mode.strict(), 500, 7_000_000_000)
  _ = bucket.admit(1, 6_000_000_000) catch e { Console.print("{e}") }
  for size in [501, 500] { Console.print("{bucket.admit(size, 7_000_000_000)}") }' \
  'the time went back from 7000000000 ns to 6000000000 ns
too_early
conforms
too_early 0'

echo "It stops each way to borrow in the project's own code."
is_banned "$by_making" 'conforms -1000'
is_banned "$by_switching" 'conforms -1000'
is_banned "$by_starting" 'too_early -1000'
is_banned_everywhere "$import_package" "$by_making" acme/token_bucket

echo 'A program can keep another opt-out that it needs.'
readonly all_but_paths="$ban_on_opt_outs
  only src/main may use system.any_path"
write_program src "$import_package
import system" "$strict
  _ = system.any_path(\"log\")"
under "$all_but_paths" prints 'too_large 500'
write_program src "$import_package
import system" "$by_making"
under "$all_but_paths" is_refused 'over-limits: .*Bucket.borrowing'

echo "There's no way around a ban through the fields of a bucket or a mode."
for code in "$strict
  bucket.may_borrow = true" \
  "var bucket = Bucket { ..Bucket($limits, 0), may_borrow: true }" \
  "$strict
  bucket.switch_mode(Mode { may_borrow: true }, 0)" \
  "$strict
  var mode = Mode.strict()
  mode.may_borrow = true
  bucket.switch_mode(mode, 0)"; do
  write_program src "$import_package" "$code"
  under "$ban_by_name" is_refused private-field
done

echo 'Nor can a program get a permit for itself.'
write_program src "$import_package
import acme/token_bucket/permit" "$strict
  _ = permit.issue()"
under "$ban_by_name" is_refused not-listed

echo "A library that borrows on the program's behalf needs a grant, and a ban overrules the grant."
make_uplink "$package" acme/token_bucket "$by_making"
start_project_with_uplink
write_program src "$import_uplink" "$by_asking_uplink"
is_refused 'package-not-granted: .*Bucket.borrowing'
grant_borrowing acme/token_bucket
prints 'conforms -1000'
under "$ban_on_opt_outs" is_refused 'over-limits: .*Bucket.borrowing'
under "$ban_by_name" \
  fails_with 'error: over-limits: zeta/uplink.*Bucket.borrowing' stet build --dev -o program
is_banned_everywhere "$import_uplink" "$by_asking_uplink" acme/token_bucket

echo "The README's ban stops each way to borrow from a copy of the package in another scope."
for code in "$by_making" "$by_switching" "$by_starting"; do
  echo "$code"
  make_uplink "$package" beta/token_bucket "$code"
  start_project_with_uplink
  grant_borrowing beta/token_bucket
  is_banned_everywhere "$import_uplink" "$by_asking_uplink" beta/token_bucket
done

echo 'It stops borrowing from another version too.'
start_copy version
echo '// This is another version.' >> token_bucket.stet
make_uplink "$work/version" acme/token_bucket "$by_making"
start_project_with_uplink --with-its acme/token_bucket
grant_borrowing acme/token_bucket_1
is_banned_everywhere "$import_uplink" "$by_asking_uplink" acme/token_bucket_1

# What the scripts beside this file share. It has no #! line, so `stet test` doesn't run it.
set -e

readonly package="$PWD"
work=$(mktemp -d)
readonly work
trap 'rm -rf "$work"' EXIT

# Where a script sends a command's output, for `give_up` to show.
readonly log="$work/log"
: > "$log"

give_up() {
  echo "$1"
  cat "$log"
  exit 1
}

# Expects the command after $1 to fail, and to print something that matches $1.
fails_with() (
  reason=$1
  shift
  if "$@" > "$log" 2>&1; then give_up "'$*' didn't fail."; fi
  grep -q "$reason" "$log" || give_up "'$*' didn't fail with '$reason':"
)

# Makes an empty scratch folder named $1, and goes there.
start_folder() {
  cd "$work"
  rm -rf "./$1"
  mkdir "$1"
  cd "$1"
}

# Makes a scratch copy of the package's source named $1, and goes there.
start_copy() {
  start_folder "$1"
  cp -R "$package"/*.stet "$package/common" .
}

# Makes an empty project named $1, adds the package in the folder $2 to it as $3, and goes there.
start_project() {
  start_folder "$1"
  cp "$package/package.stet" .
  stet add "$2" "$3" > "$log" 2>&1 || give_up "$3 wasn't added to $1."
}

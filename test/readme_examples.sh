#!/bin/sh
# Follows the commands in README.md that make a program, and checks that each of its examples then
# prints the block of text that follows it. The README's advice is tested and proved on the copies
# in examples/, so this also checks that each of those is one of the examples.
. test/support.sh

# Prints block number $2 of those in the language $1.
block() {
  awk -v fence="\`\`\`$1" -v wanted="$2" '
    /^```/ { is_inside = ($0 == fence && ++seen == wanted); next }
    is_inside
  ' "$package/README.md"
}

# The commands make their program beside the package, so they're run in a copy of it.
start_copy token_bucket
block sh 1 > "$work/set_up"
block sh 2 > "$work/run"
. "$work/set_up"

examples=$(grep -c '^```stet$' "$package/README.md")
for number in $(seq "$examples"); do
  block stet "$number" > src/main.stet
  sh "$work/run" > printed
  block text "$number" | diff - printed
  sed 's|^import acme/|import |' src/main.stet > "example_$number"
done

# Says whether the file $1 is one of the README's examples, below the note that says so.
is_an_example() {
  head -n 1 "$1" | grep -q '^// README.md shows this file' || return 1
  for example in example_*; do
    if tail -n +3 "$1" | cmp -s "$example" -; then return; fi
  done
  return 1
}

for file in "$package"/examples/*.stet; do
  if [ "${file##*/}" != proved.stet ] && ! is_an_example "$file"; then
    echo "README.md doesn't show examples/${file##*/} as it is, or the file doesn't say so."
    exit 1
  fi
done

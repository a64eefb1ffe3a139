#!/bin/sh
# Builds each example in README.md as an importer would, and checks that it prints the block of text
# that follows it. The README's advice is tested and proved on the copies in demo/, so this also
# checks that each of those is one of the examples.
. test/support.sh

start_project project "$package" acme/token_bucket
mkdir src

# Prints block number $2 of those in the language $1.
block() {
  awk -v fence="\`\`\`$1" -v wanted="$2" '
    /^```/ { is_inside = ($0 == fence && ++seen == wanted); next }
    is_inside
  ' "$package/README.md"
}

examples=$(grep -c '^```stet$' "$package/README.md")
for number in $(seq "$examples"); do
  block stet "$number" > src/main.stet
  stet build --dev -o program
  ./program > printed
  block text "$number" | diff - printed
  sed 's|^import acme/|import |' src/main.stet > "example_$number"
done

is_an_example() {
  for example in example_*; do
    if cmp -s "$example" "$1"; then return; fi
  done
  return 1
}

for name in shaper burst plans restart; do
  if ! is_an_example "$package/demo/$name.stet"; then
    echo "README.md doesn't show demo/$name.stet as it is."
    exit 1
  fi
done

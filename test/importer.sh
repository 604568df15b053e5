#!/bin/sh
# Runs each of the README's examples as a program of its own, and proves it. An importer proves the
# package's `proved require` lines again, without proofs/found, so they could fail there alone.
set -eu

package=$PWD
work=$(mktemp -d)
trap 'rm -rf "$work"' EXIT

# Prints the nth of the README's blocks in some language.
block() {
  awk -v fence='```'"$1" -v n="$2" '
    /^```/ { is_inside = ($0 == fence && ++seen == n); next }
    is_inside' "$package/README.md"
}

stet new "$work/app" tool empty
cd "$work/app"
rm -f src/*.tests
stet add "$package" local/billpack

example_count=$(grep -c '^```stet$' "$package/README.md")
for n in $(seq "$example_count"); do
  block stet "$n" > src/main.stet
  block text "$n" > "$work/expected"
  stet run src/main.stet | diff "$work/expected" -
  stet prove
done

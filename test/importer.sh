#!/bin/sh
# Runs the README's example in a program of its own, and proves that program. An importer proves the
# package's `proved require` lines again, without proofs/found, so they could fail there alone.
set -eu

package=$PWD
work=$(mktemp -d)
trap 'rm -rf "$work"' EXIT

block() { sed -n "/^\`\`\`$1\$/,/^\`\`\`\$/p" "$package/README.md" | sed '1d;$d'; }

stet new "$work/app" tool empty
cd "$work/app"
rm -f src/*.tests
stet add "$package" local/billpack
block stet > src/main.stet
block text > "$work/expected"

stet run src/main.stet | diff "$work/expected" -
stet prove

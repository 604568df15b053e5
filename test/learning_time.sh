#!/bin/sh
# Tests aren't optimized, and their clock is simulated, so learning is timed in a built program.
set -eu

work=$(mktemp -d)
trap 'rm -rf "$work"' EXIT

stet build bench/learning/main.stet -o "$work/learning"
"$work/learning"

#!/bin/sh
# Runs the built demo and benchmark on 50,000 birds.
set -e

work=$(mktemp -d)
trap 'rm -rf "$work"' EXIT
stet build demo/main.stet -o "$work/murmuration"
stet build bench/main.stet -o "$work/bench"

# Ten frames take about a quarter of a second. Comparing every pair would take far longer than this.
timeout 10 "$work/murmuration" --frames 10 > "$work/first"
grep -q '^50,000 starlings flew 10 frames in ' "$work/first"

# The same seed gives the same flock, however the work falls among the cores.
timeout 10 "$work/murmuration" --frames 10 > "$work/second"
test "$(grep -v ' ms\.$' "$work/first")" = "$(grep -v ' ms\.$' "$work/second")"

# The benchmark fails if a search disagrees with checking every point.
"$work/bench"

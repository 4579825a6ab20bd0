#!/bin/sh
# Runs the built demo and benchmark on 50,000 birds, and whole frames on up to a million.
set -e

work=$(mktemp -d)
trap 'rm -rf "$work"' EXIT
stet build demo/main.stet -o "$work/murmuration"
stet build bench/main.stet -o "$work/bench"
stet build bench/frames.stet -o "$work/frames"
stet build bench/buffers.stet -o "$work/buffers"

# Ten frames take about a tenth of a second. Comparing every pair would take far longer than this.
timeout 10 "$work/murmuration" --frames 10 > "$work/first"
grep -q '^50,000 starlings flew 10 frames in ' "$work/first"

# The same seed gives the same flock, however the work falls among the cores.
timeout 10 "$work/murmuration" --frames 10 > "$work/second"
test "$(grep -v ' ms\.$' "$work/first")" = "$(grep -v ' ms\.$' "$work/second")"

# The benchmark fails if a search disagrees with checking every point.
"$work/bench"

# Ranking a million points takes under a second. Moving each to its place in turn would take minutes.
timeout 30 "$work/buffers"

# These checksums cover every answer of every search. They came from the first version of the package,
# which had no tree, and sorted and searched on one core.
for calls in at-once by-id; do
  "$work/frames" --calls $calls --frames 100 | grep -q '^checksum 50025a6cdf453b26,'
  "$work/frames" --calls $calls --frames 5 --birds 1000000 | grep -q '^checksum 2de69673dc49ef68,'
done

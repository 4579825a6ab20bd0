#!/bin/sh
# Runs the benchmarks of the searches at full size. Each fails if a search gives a wrong answer.
set -e

work=$(mktemp -d)
trap 'rm -rf "$work"' EXIT
for name in shapes buffers sight include_self far; do
  stet build "bench/$name.stet" -o "$work/$name"
done

"$work/shapes"

# Ranking a million points takes under a second. Moving each to its place in turn would take minutes.
timeout 30 "$work/buffers"

# These take about ten seconds together. They'd take hours if each search tried the whole flock.
timeout 90 "$work/sight"
timeout 30 "$work/include_self"

# This one also fails if a search from far off a flat flock takes over half a millisecond.
"$work/far"

#!/bin/sh
# Runs the built demo and benchmark on 50,000 birds, and whole frames on up to a million.
set -e

work=$(mktemp -d)
trap 'rm -rf "$work"' EXIT
stet build demo/main.stet -o "$work/murmuration"
stet build bench/main.stet -o "$work/bench"
stet build bench/frames.stet -o "$work/frames"
stet build bench/buffers.stet -o "$work/buffers"
stet build bench/sight.stet -o "$work/sight"

# Ten frames take about a tenth of a second. Comparing every pair would take far longer than this.
timeout 10 "$work/murmuration" --frames 10 > "$work/first"
grep -q '^50,000 starlings flew 10 frames in ' "$work/first"

# The same seed gives the same flock, however the work falls among the cores.
timeout 10 "$work/murmuration" --frames 10 > "$work/second"
test "$(grep -v ' ms\.$' "$work/first")" = "$(grep -v ' ms\.$' "$work/second")"

# The falcon's range is round. The cube around it held up to 13,375.
"$work/murmuration" > "$work/plain"
test "$(sed -n 's/^Up to \([0-9]*\) were near the falcon at once\.$/\1/p' "$work/plain")" -lt 13375
too_few='starlings saw fewer than seven flockmates in the last frame.'
test "$(tail -n 1 "$work/plain")" = "0 $too_few"
test "$("$work/murmuration" --birds 5 --frames 1 | tail -n 1)" = "5 $too_few"
test "$("$work/murmuration" --birds 9 --frames 1 --sight 0 --blind 180 | tail -n 1)" = "9 $too_few"
test "$("$work/murmuration" --birds 9 --frames 1 --sight 4000 | tail -n 1)" = "0 $too_few"

# With limited sight, the flock still flies in seconds, and the same way each time.
timeout 60 "$work/murmuration" --sight 3 --blind 90 > "$work/first"
timeout 60 "$work/murmuration" --sight 3 --blind 90 > "$work/second"
grep -q '^50,000 starlings flew 60 frames in ' "$work/first"
test "$(grep -v ' ms\.$' "$work/first")" = "$(grep -v ' ms\.$' "$work/second")"

for option in '--blind 181' '--blind -1' '--blind 0.5' '--sight -1' '--sight 4001' '--sight 2.5'; do
  status=0
  "$work/murmuration" $option > /dev/null 2>&1 || status=$?
  test $status = 2
done

# The benchmark fails if a search disagrees with checking every point.
"$work/bench"

# Ranking a million points takes under a second. Moving each to its place in turn would take minutes.
timeout 30 "$work/buffers"

# Searches with a range take about ten seconds in all. They'd take hours if each tried the whole flock.
timeout 120 "$work/sight"

# These checksums cover every answer of every search. They came from the first version of the package,
# which had no tree, and sorted and searched on one core.
for calls in at-once by-id; do
  "$work/frames" --calls $calls --frames 100 | grep -q '^checksum 50025a6cdf453b26,'
  "$work/frames" --calls $calls --frames 5 --birds 1000000 | grep -q '^checksum 2de69673dc49ef68,'
done

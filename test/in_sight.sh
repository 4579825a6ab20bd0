#!/bin/sh
# Runs the built demo with and without limits on sight, and the searches with a range on a million birds.
set -e

work=$(mktemp -d)
trap 'rm -rf "$work"' EXIT
stet build demo/main.stet -o "$work/murmuration"
stet build bench/sight.stet -o "$work/sight"

# The falcon's range is round. The cube around it held up to 13,375.
"$work/murmuration" > "$work/plain"
test "$(sed -n 's/^Up to \([0-9]*\) were near the falcon at once\.$/\1/p' "$work/plain")" -lt 13375
too_few='starlings saw fewer than seven flockmates in the last frame.'
test "$(tail -n 1 "$work/plain")" = "0 $too_few"
test "$("$work/murmuration" --birds 5 --frames 1 | tail -n 1)" = "5 $too_few"
test "$("$work/murmuration" --birds 9 --frames 1 --sight 0 --blind 180 | tail -n 1)" = "9 $too_few"
test "$("$work/murmuration" --birds 9 --frames 1 --sight 4000 | tail -n 1)" = "0 $too_few"

# With limited sight, the flock still flies in seconds, and the same way each time.
timeout 60 "$work/murmuration" --sight 3 --blind 90 > "$work/first"
timeout 60 "$work/murmuration" --sight 3 --blind 90 > "$work/second"
grep -q '^50,000 starlings flew 60 frames in ' "$work/first"
test "$(grep -v ' ms\.$' "$work/first")" = "$(grep -v ' ms\.$' "$work/second")"

for option in '--blind 181' '--blind -1' '--blind 0.5' '--sight -1' '--sight 4001' '--sight 2.5'; do
  status=0
  "$work/murmuration" $option > /dev/null 2>&1 || status=$?
  test $status = 2
done

# Searches with a range take about ten seconds in all. They'd take hours if each tried the whole flock.
timeout 120 "$work/sight"

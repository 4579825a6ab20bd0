#!/bin/sh
# Runs the built demo on 50,000 birds and on very few, with and without limits on sight.
set -e

work=$(mktemp -d)
trap 'rm -rf "$work"' EXIT
demo=$work/murmuration
stet build demo/main.stet -o "$demo"

# Flies 50,000 birds twice, each time within the given seconds. The same options have to give the same
# flock, however the work falls among the cores.
flies_alike() {
  seconds=$1 frames=$2
  shift 2
  timeout "$seconds" "$demo" "$@" > "$work/first"
  timeout "$seconds" "$demo" "$@" > "$work/second"
  grep -q "^50,000 starlings flew $frames frames in " "$work/first"
  test "$(grep -v ' ms\.$' "$work/first")" = "$(grep -v ' ms\.$' "$work/second")"
}

# Checks how many the last line says saw too few.
too_few_are() {
  expected="$1 saw fewer than seven flockmates in the last frame."
  shift
  "$demo" "$@" > "$work/printed"
  test "$(tail -n 1 "$work/printed")" = "$expected"
}

# Ten frames take about a tenth of a second. Comparing every pair would take far longer than this.
flies_alike 10 10 --frames 10
flies_alike 60 60 --sight 3 --blind 90

too_few_are '0 starlings'
grep -qx 'Up to 9964 were near the falcon at once\.' "$work/printed"

too_few_are '0 starlings' --frames 0
too_few_are '0 starlings' --birds 0
too_few_are '1 starling' --birds 1 --frames 1
too_few_are '5 starlings' --birds 5 --frames 1
too_few_are '9 starlings' --birds 9 --frames 1 --sight 0 --blind 180
too_few_are '0 starlings' --birds 9 --frames 1 --sight 4000

for option in '--birds 10000001' '--blind 181' '--blind -1' '--blind 0.5' '--sight -1' '--sight 4001' '--sight 2.5'; do
  status=0
  "$demo" $option > /dev/null 2>&1 || status=$?
  test $status = 2
done

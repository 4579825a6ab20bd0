#!/bin/sh
# Runs whole frames of 50,000 birds and of a million, and checks every answer of every search.
set -e

work=$(mktemp -d)
trap 'rm -rf "$work"' EXIT
stet build bench/frames.stet -o "$work/frames"

# These checksums came from the first version of the package, which had no tree, and sorted and searched
# on one core.
for calls in at-once by-id; do
  "$work/frames" --calls $calls --frames 100 | grep -q '^checksum 50025a6cdf453b26,'
  "$work/frames" --calls $calls --frames 5 --birds 1000000 | grep -q '^checksum 2de69673dc49ef68,'
done

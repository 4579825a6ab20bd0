#!/bin/sh
# Runs searches from far off flat flocks of a million. Each has to be right, and take at most half a millisecond.
set -e

work=$(mktemp -d)
trap 'rm -rf "$work"' EXIT
stet build bench/far.stet -o "$work/far"
"$work/far"

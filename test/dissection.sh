#!/bin/sh
# Checks supplied orders on a cube of 31 points a side. This isn't a .stet script, since those
# aren't optimized.
set -eu

work=$(mktemp -d)
trap 'rm -rf "$work"' EXIT

stet build tests/dissection.stet -o "$work/dissection"
"$work/dissection"

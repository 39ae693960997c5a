#!/bin/sh
# Checks that drawn models take about the time that their arithmetic needs. This isn't a .stet
# script, since those aren't optimized.
set -eu

work=$(mktemp -d)
trap 'rm -rf "$work"' EXIT

stet build tests/speed.stet -o "$work/speed"
STET_CORES=1 "$work/speed"

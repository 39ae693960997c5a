#!/bin/sh
# Checks the answers for some ordinary models at their full size. slow/full_size_times.sh checks
# their times. This isn't a .stet script, since those aren't optimized.
set -eu

work=$(mktemp -d)
trap 'rm -rf "$work"' EXIT

stet build tests/full_size.stet -o "$work/full_size"
"$work/full_size" "$@"

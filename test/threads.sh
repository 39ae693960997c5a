#!/bin/sh
# Checks that threads change no bit of an answer or a refusal, whether they share the work of one
# call or each make their own calls with one plan. `stet test` runs everything on one thread, so
# this can't be an ordinary test. It isn't a .stet script, since those aren't optimized.
set -eu

work=$(mktemp -d)
trap 'rm -rf "$work"' EXIT

stet build programs/answers.stet -o "$work/answers"
STET_CORES=1 "$work/answers" > "$work/alone.txt"
test -s "$work/alone.txt"

STET_CORES=2 "$work/answers" > "$work/two.txt"
STET_CORES=5 "$work/answers" > "$work/five.txt"
STET_CORES=4 "$work/answers" at-once > "$work/at-once.txt"
for run in two five at-once; do diff "$work/alone.txt" "$work/$run.txt"; done
echo "threads change nothing"

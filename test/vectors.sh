#!/bin/sh
# Checks that a build without AVX-512 gives every answer the same bits as one with it.
set -eu

if ! grep -qw avx512f /proc/cpuinfo 2>/dev/null; then
  echo "this processor has no AVX-512, so both builds would run the same code" > "$SKIP_FILE"
  exit 0
fi

work=$(mktemp -d)
trap 'rm -rf "$work"' EXIT

stet build programs/answers.stet -o "$work/wide"
stet build programs/answers.stet --no-avx512 -o "$work/narrow"
"$work/wide" > "$work/wide.txt"
"$work/narrow" > "$work/narrow.txt"
test -s "$work/wide.txt"
diff "$work/wide.txt" "$work/narrow.txt"
echo "AVX-512 changes nothing"

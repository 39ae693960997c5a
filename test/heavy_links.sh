#!/bin/sh
# Checks the fill of drawn models that have heavily linked unknowns. This isn't a .stet script, since
# those aren't optimized.
set -eu

work=$(mktemp -d)
trap 'rm -rf "$work"' EXIT

stet build tests/heavy_links.stet -o "$work/heavy_links"
"$work/heavy_links"

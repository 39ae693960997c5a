#!/bin/sh
# Builds one of this folder's programs, and runs it with any further arguments. They aren't .stet
# scripts, since those aren't optimized. Run this from the project's folder.
set -eu

name=$1
shift

work=$(mktemp -d)
trap 'rm -rf "$work"' EXIT

stet build "programs/$name.stet" -o "$work/$name"
"$work/$name" "$@"

#!/bin/sh
# Fills, overwrites and checks two large drives on optimized code: one with real 4 KiB sectors, and
# one with 12 million small ones.
set -e

work=$(mktemp -d)
trap 'rm -r "$work"' EXIT
stet build bench/main.stet -o "$work/bench"
"$work/bench" 256 128 4096
"$work/bench" 8192 512 4

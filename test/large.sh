#!/bin/sh
# Fills, overwrites and checks two large drives on optimized code: one with real 4 KiB sectors, and
# one with 12 million small ones.
set -e

work=$(mktemp -d)
trap 'rm -r "$work"' EXIT
stet build bench/main.stet -o "$work/bench"
"$work/bench" 256 128 4096
"$work/bench" 8192 512 4

# With a limit of 12 ms, these also fail if any sector takes longer.
"$work/bench" 256 128 4096 12
"$work/bench" 8192 512 4 12

# The designer's trace has to keep its answers. If the policy changes on purpose, change
# tests/plain.tests first, and then take these sums again. They cover the report's falls too, but no
# recoveries, since `recovery_sectors` is longer than the trace.
stet build bench/trace.stet -o "$work/trace"
test "$("$work/trace" 8192 512 4 1 1000000000 | cksum)" = "1372361179 1172"
test "$("$work/trace" 1024 64 4096 1 1000000000 | cksum)" = "4101013110 1106"

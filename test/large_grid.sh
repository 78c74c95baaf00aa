#!/bin/sh
# Runs test/large/grid.stet directly and optimized. Each of those lays out the stack in its own way,
# and `stet test` in a third, so only a script can show that a large array fits.
set -eu

stet build test/large/grid.stet -o tmp/large_grid

status=0
for calls in jumps known_loops finds; do
  stet run test/large/grid.stet -- "$calls" || { echo "FAILED directly: $calls"; status=1; }
  tmp/large_grid "$calls" || { echo "FAILED optimized: $calls"; status=1; }
done

exit "$status"

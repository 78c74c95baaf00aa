#!/bin/sh
# Runs large/grid.stet.in directly and optimized. Each of those lays out the stack in its own way,
# and `stet test` in a third, so only a script can show that a large array fits.
#
# The programs in large/ don't end in .stet, or `stet prove` would prove the whole package again for
# each of their states, and stall on the largest.
set -eu

mkdir -p tmp
cp test/large/grid.stet.in tmp/grid.stet
stet build tmp/grid.stet -o tmp/grid

status=0
for calls in jumps known_loops finds; do
  stet run tmp/grid.stet -- "$calls" || { echo "FAILED directly: $calls"; status=1; }
  tmp/grid "$calls" || { echo "FAILED optimized: $calls"; status=1; }
done

exit "$status"

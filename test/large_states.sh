#!/bin/sh
# Runs every program in large/, directly and optimized. Each of those lays out the stack in its own
# way, and `stet test` in a third, so only a script can show that a large state fits.
#
# The files in large/ don't end in .stet, or `stet prove` would prove the whole package again for
# each of their states, and stall on the largest.
set -eu

rm -rf tmp/large
mkdir -p tmp/large
for file in test/large/*.stet.in; do
  cp "$file" "tmp/large/$(basename "$file" .in)"
done

run_both_ways() {
  program="tmp/large/$1"
  stet run "$program.stet" || { echo "FAILED directly: $1"; return 1; }
  stet build "$program.stet" -o "$program" || { echo "FAILED to build: $1"; return 1; }
  "$program" || { echo "FAILED optimized: $1"; return 1; }
}

# They run side by side, since together they'd take about a minute.
runs=
for name in every_call known_answers life on_the_heap; do
  run_both_ways "$name" &
  runs="$runs $!"
done

status=0
for run in $runs; do
  wait "$run" || status=1
done

exit "$status"

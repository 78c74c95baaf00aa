#!/bin/sh
# Makes every call on large states, directly and optimized, as large_grid.sh does with its program.
set -eu

mkdir -p tmp
for name in every_call on_the_heap life; do
  cp "test/large/$name.stet.in" "tmp/$name.stet"
  stet run "tmp/$name.stet"
  stet build "tmp/$name.stet" -o "tmp/$name"
  "tmp/$name"
done

#!/bin/sh
# Runs large/every_call.stet.in directly and optimized, as large_grid.sh does its program.
set -eu

mkdir -p tmp
cp test/large/every_call.stet.in tmp/every_call.stet

stet run tmp/every_call.stet
stet build tmp/every_call.stet -o tmp/every_call
tmp/every_call

#!/bin/sh
# Runs demo/full_period.stet, which needs an optimized build for its 13 billion steps.
set -eu

stet build demo/full_period.stet -o tmp/full_period
found=$(tmp/full_period)
echo "$found"
[ "$found" = "lead-in 0, period 4294967296" ]

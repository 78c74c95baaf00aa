#!/bin/sh
# Runs test/large/every_call.stet directly and optimized, since each lays out the stack in its own way.
set -eu

stet run test/large/every_call.stet
stet build test/large/every_call.stet -o tmp/every_call
tmp/every_call

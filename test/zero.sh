#!/bin/sh
# Builds the benchmark of zeroing and runs it. It checks its answers on the largest files.
set -e
mkdir -p tmp
stet build bench/zero.stet -o tmp/bench-zero
tmp/bench-zero

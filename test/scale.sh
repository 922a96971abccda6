#!/bin/sh
# Builds the benchmark and runs it. It checks its answers on terabyte files with a million extents.
set -e
mkdir -p tmp
stet build bench/main.stet -o tmp/bench
tmp/bench

#!/bin/sh
# Builds the benchmark of quota checks and runs it. It checks their answers, and that they're quick.
set -e
mkdir -p tmp
stet build bench/quota.stet -o tmp/bench-quota
tmp/bench-quota

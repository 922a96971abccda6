#!/bin/sh
# Builds bench/memory.stet and runs it. It checks that a large disk is handled in little memory.
set -e
mkdir -p tmp
stet build bench/memory.stet -o tmp/bench-memory
tmp/bench-memory

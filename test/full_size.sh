#!/bin/sh
# The benchmark fails if a rule is broken on five million choices. It needs an optimized build.
set -e
stet build demo/benchmark.stet -o tmp/benchmark
tmp/benchmark

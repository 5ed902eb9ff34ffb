#!/bin/sh
# The benchmark fails if a rule is broken on five million choices. It needs an optimized build.
set -e
stet build demo/benchmark.stet -o tmp/benchmark
tmp/benchmark

# The answers, down to their rounding errors, don't depend on the number of cores.
STET_CORES=1 tmp/benchmark 5000 2000 > tmp/one_core.txt
STET_CORES=4 tmp/benchmark 5000 2000 > tmp/four_cores.txt
test "$(grep -v ' ms$' tmp/one_core.txt)" = "$(grep -v ' ms$' tmp/four_cores.txt)"

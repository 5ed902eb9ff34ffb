#!/bin/sh
# Five million choices are too many for a test that isn't optimized.
set -e
stet build tests/full_size.stet -o tmp/full_size
tmp/full_size

# The answers, down to their rounding errors, don't depend on the number of cores.
STET_CORES=1 tmp/full_size 5000 2000 > tmp/one_core.txt
STET_CORES=4 tmp/full_size 5000 2000 > tmp/four_cores.txt
test "$(grep -v ' ms$' tmp/one_core.txt)" = "$(grep -v ' ms$' tmp/four_cores.txt)"

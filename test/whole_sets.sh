#!/bin/sh
# The plain version's training is too slow for a test that isn't optimized.
set -e
stet build tests/whole_sets.stet -o tmp/whole_sets
tmp/whole_sets

# A model that's trained in 64 bits doesn't depend on the number of cores either.
STET_CORES=1 tmp/whole_sets models > tmp/sets_on_one.txt
STET_CORES=4 tmp/whole_sets models > tmp/sets_on_four.txt
cmp tmp/sets_on_one.txt tmp/sets_on_four.txt

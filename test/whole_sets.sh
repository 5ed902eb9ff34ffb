#!/bin/sh
# The plain version's training is too slow for a test that isn't optimized.
set -e
stet build tests/whole_sets.stet -o tmp/whole_sets
tmp/whole_sets

#!/bin/sh
# The plain version's training is too slow for a test that isn't optimized.
set -e
stet build tests/whole_run.stet -o tmp/whole_run
tmp/whole_run

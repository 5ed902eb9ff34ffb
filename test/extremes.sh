#!/bin/sh
# The hardest histories are too large for a test that isn't optimized.
set -e
stet build tests/extremes.stet -o tmp/extremes
tmp/extremes

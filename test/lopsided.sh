#!/bin/sh
# Rounding only builds up in histories that are too large for a test that isn't optimized.
set -e
stet build tests/lopsided.stet -o tmp/lopsided
tmp/lopsided

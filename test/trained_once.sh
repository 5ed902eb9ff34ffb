#!/bin/sh
# A million choices are too many for a test that isn't optimized.
set -e
stet build tests/trained_once.stet -o tmp/trained_once
tmp/trained_once

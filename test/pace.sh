#!/bin/sh
# Times only mean something in an optimized build. One core makes them steadier on a busy machine.
set -e
stet build tests/pace.stet -o tmp/pace
STET_CORES=1 tmp/pace

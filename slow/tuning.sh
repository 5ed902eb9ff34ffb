#!/bin/sh
# With the package's own candidates, each call takes under a minute for ten million choices. Run
# this from the project's top, with four cores that are otherwise idle.
set -e
stet build demo/tuned_shop.stet -o tmp/tuned_shop
STET_CORES=4 tmp/tuned_shop > tmp/tuned_in_full.txt
cat tmp/tuned_in_full.txt
test "$(awk '/ ms$/ && $2 < 60000' tmp/tuned_in_full.txt | wc -l)" -eq 2

#!/bin/sh
# The report, the model and the comparison don't depend on the number of cores.
set -e
stet build demo/tuned_shop.stet -o tmp/tuned_shop
STET_CORES=1 tmp/tuned_shop 100 > tmp/tuned_on_one.txt
STET_CORES=4 tmp/tuned_shop 100 > tmp/tuned_on_four.txt
grep -q '^personal .* winner$' tmp/tuned_on_one.txt
test "$(grep -v ' ms$' tmp/tuned_on_one.txt)" = "$(grep -v ' ms$' tmp/tuned_on_four.txt)"

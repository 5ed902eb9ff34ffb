#!/bin/sh
# Measures all of README.md's speeds in one run, which takes some minutes. Run this from the
# project's top, with four cores that are otherwise idle.
set -e
stet build demo/large_shop.stet -o tmp/shop
stet build demo/large_shop.stet --no-avx512 -o tmp/shop_avx2
stet build demo/tuned_shop.stet -o tmp/tuned_shop
stet build slow/other_shops.stet -o tmp/other_shops

measure() {
  cores=$1
  shift
  echo "== $*, with STET_CORES=$cores"
  STET_CORES=$cores env time -f 'most memory: %M KB' "$@" 2>&1 | grep -E ' (ms|KB)$|^[0-9]+ users$'
}

measure 4 tmp/shop
measure 1 tmp/shop
measure 4 tmp/shop_avx2
measure 4 tmp/tuned_shop
for part in disregarding even_lists tuning many_candidates spread wide_spread even_spread sets; do
  measure 4 tmp/other_shops $part
done

#!/bin/sh
# Builds the README's examples in a project of its own, as a user of the package would, and the demo.
set -e
package=$PWD
project=$(mktemp -d)
trap 'rm -rf "$project"' EXIT

stet build demo/bookshop.stet -o "$project/bookshop"
"$project/bookshop" | grep -q 'Treasure Island  *because of Kidnapped'

# A block of code that begins with an import starts a program. The blocks after it add to that
# program, or to what it should print.
awk -v to="$project" '
  /^```/ { kind = substr($0, 4); first_line = NR + 1; next }
  kind == "stet" && NR == first_line && /^import / { n++ }
  kind != "" { print > (to "/" n "." kind) }
' README.md

cd "$project"
mkdir src
cp "$package/package.stet" .
cp 1.stet src/main.stet
stet add "$package" shop/tastes > added.txt 2>&1

# A user isn't warned of a `panic`, or of a loop that may not end.
if grep -E 'of `panic`|may not terminate' added.txt; then exit 1; fi
for n in 1 2; do
  cp $n.stet src/main.stet
  stet build -o example
  ./example | diff $n.text -
done

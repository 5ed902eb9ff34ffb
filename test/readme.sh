#!/bin/sh
# Builds the README's example in a project of its own, as a user of the package would, and the demo.
set -e
package=$PWD
project=$(mktemp -d)
trap 'rm -rf "$project"' EXIT

stet build demo/bookshop.stet -o "$project/bookshop"
"$project/bookshop" | grep -q 'Treasure Island  *because of Kidnapped'

# Prints the README's blocks of code in this language.
block() { sed -n "/^\`\`\`$1\$/,/^\`\`\`\$/p" "$package/README.md" | grep -v '^```'; }

cd "$project"
mkdir src
cp "$package/package.stet" .
block stet > src/main.stet
stet add "$package" shop/tastes > added.txt 2>&1

# A user isn't warned of a `panic`, or of a loop that may not end.
if grep -E 'of `panic`|may not terminate' added.txt; then exit 1; fi
stet build -o example
test "$(./example)" = "$(block text)"

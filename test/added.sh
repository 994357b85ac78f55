#!/bin/sh
# Adds the package to an empty program, as a user would. They mustn't be warned of an endless loop,
# and README.md's first example has to print what README.md says.
set -e

package=$PWD
work=$(mktemp -d)
trap 'rm -rf "$work"' EXIT

cd "$work"
stet new game tool empty
cd game
stet add "$package" games/wildfire > ../report 2>&1
grep 'games/wildfire added' ../report
if grep 'may not terminate' ../report; then exit 1; fi

# Prints README.md's first block in a language.
block() {
  awk -v kind="$1" '/^```/ { inside = $0 ~ kind && ++count == 1; next } inside' "$package/README.md"
}

block stet > src/main.stet
block text > ../shown
stet build
tmp/main | diff ../shown -

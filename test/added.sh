#!/bin/sh
# Adds the package to an empty program, as a user would. They mustn't be warned of an endless loop.
set -e

package=$PWD
work=$(mktemp -d)
trap 'rm -rf "$work"' EXIT

cd "$work"
stet new game tool empty
cd game
stet add "$package" games/wildfire > ../report 2>&1
grep 'games/wildfire added' ../report
if grep 'may not terminate' ../report; then exit 1; fi

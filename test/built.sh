#!/bin/sh
# Runs optimized builds of the checks on large maps, saves and thinning, the demo and the long game.
set -e

work=$(mktemp -d)
trap 'rm -r "$work"' EXIT

stet build checks/large_map.stet -o "$work/large_map"
"$work/large_map"

# A world has the same saves on any machine, and any number of cores.
stet build checks/saves.stet -o "$work/saves"
"$work/saves" > "$work/report"
cmp "$work/report" test/saves.txt
STET_CORES=1 "$work/saves" | cmp - test/saves.txt

stet build checks/thinning.stet -o "$work/thinning"
"$work/thinning"

# A seed gives the same picture on any number of cores.
stet build demo/main.stet -o "$work/demo"
"$work/demo" "$work/many.bmp" > "$work/report"
STET_CORES=1 "$work/demo" "$work/one.bmp" | cmp - "$work/report"
cmp "$work/one.bmp" "$work/many.bmp"
grep -q '^With no firebreak: .* burn, [1-9][0-9,]* of them in the village' "$work/report"
grep -q '^With the firebreak: .* burn, 0 of them in the village' "$work/report"

# The long game is a benchmark, but its answers have to stay as they are.
stet build bench/long_game.stet -o "$work/long_game"
"$work/long_game" | cmp - test/long_game.txt

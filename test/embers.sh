#!/bin/sh
# Runs an optimized build of the check on embers' memory.
set -e

work=$(mktemp -d)
trap 'rm -r "$work"' EXIT

stet build checks/embers.stet -o "$work/embers"
STET_CORES=4 "$work/embers"

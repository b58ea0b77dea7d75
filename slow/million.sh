#!/bin/sh
# Checks the counts, calls and fresh risks on a million subscribers. PROGRAM is an optimized build's
# full path.
set -e

project=$(cd "$(dirname "$0")/.." && pwd)
work=$(mktemp -d)
trap 'rm -r "$work"' EXIT
cd "$work"
python3 "$project/test/large.py" 1000000
python3 "$project/test/calls.py" 1000000
python3 "$project/test/fresh.py" 1000000

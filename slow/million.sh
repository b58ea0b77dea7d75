#!/bin/sh
# Checks the counts on a million subscribers. PROGRAM is the full path of an optimized build.
set -e

project=$(cd "$(dirname "$0")/.." && pwd)
work=$(mktemp -d)
trap 'rm -r "$work"' EXIT
cd "$work"
python3 "$project/test/large.py" 1000000

#!/bin/sh
# Runs test/large_pulls.py with text slots, and test/mixed_pulls.py at README.md's limits. It takes
# about seven minutes. Set SEED to draw other mixes.
# Usage: slow/large-pulls.sh PROGRAM
set -e
top=$(cd "$(dirname "$0")/.." && pwd)
PROGRAM=$(realpath "$1")
export PROGRAM PORT="${PORT:-8391}"
scratch=$(mktemp -d)
trap 'rm -r "$scratch"' EXIT
cd "$scratch"
DATA=large KINDS=text "$top/kit/bin/with-database" "$top/test/large_pulls.py"
DATA=mixed SHARE=1 "$top/kit/bin/with-database" "$top/test/mixed_pulls.py"

#!/bin/sh
# Runs test/largest.py with a story on 5,000 pages. That's enough for a withdrawal that has to race
# other editors, and doesn't take turns with them, to lose every time. It takes over a minute.
# Usage: slow/busy-desk.sh PROGRAM
set -e
top=$(cd "$(dirname "$0")/.." && pwd)
program=$(realpath "$1")
scratch=$(mktemp -d)
trap 'rm -r "$scratch"' EXIT
cd "$scratch"
PAGES=5000 PORT=${PORT:-8391} PROGRAM=$program "$top/kit/bin/with-database" "$top/test/largest.py"

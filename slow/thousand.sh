#!/bin/sh
# Checks a deck of a thousand cards, which takes too long for the gate. Run `stet build` first.
set -e
top=$(cd "$(dirname "$0")/.." && pwd)
folder=$(mktemp -d)
trap 'rm -rf "$folder"' EXIT
cd "$folder"
PROGRAM=${PROGRAM:-$top/tmp/main} "$top/test/deck.py" 1000
PROGRAM=${PROGRAM:-$top/tmp/main} "$top/test/solutions.py" 500

#!/bin/sh
# Checks some large puzzles, up to the most cells allowed, which takes about twenty minutes. Set
# PROGRAM to the built program's full path.
set -eu

checker=$(cd "$(dirname "$0")/../test" && pwd)/read_back.py
folder=$(mktemp -d)
trap 'rm -r "$folder"' EXIT
cd "$folder"
"$checker" 32x32-9 50x50-9 2x1250-9 1250x2-2 20x20-9-easy 20x20-9-medium 20x20-9-hard

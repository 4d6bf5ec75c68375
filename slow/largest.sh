#!/bin/sh
# Checks a 32 by 32 puzzle, which takes about a minute. Set PROGRAM to the built program's full path.
set -eu

checker=$(cd "$(dirname "$0")/../test" && pwd)/read_back.py
folder=$(mktemp -d)
trap 'rm -r "$folder"' EXIT
cd "$folder"
"$checker" 32x32-9

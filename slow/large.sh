#!/bin/sh
# Runs test/shoot.py on 8,000 pairs and a 24-megapixel photo. Set PROGRAM to the full path of an
# optimized build, which takes a minute or two.
set -eu

script="$(cd "$(dirname "$0")/../test" && pwd)/shoot.py"
folder=$(mktemp -d)
trap 'rm -r "$folder"' EXIT
cd "$folder"
"$script" 8000 6000 4000

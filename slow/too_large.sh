#!/bin/sh
# Runs test/too_large.sh at more sizes, which takes over a minute. Give it the built program:
#   PROGRAM=$PWD/tmp/main slow/too_large.sh
set -eu

script=$(cd "$(dirname "$0")/../test" && pwd)/too_large.sh
folder=$(mktemp -d)
trap 'rm -r "$folder"' EXIT
cd "$folder"
SIZES='50 70 300 1000 3000 5000 10000 20000' "$script"

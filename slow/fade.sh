#!/bin/sh
# Runs test/fade.py with the fade in the last rounds of requests, which are the slowest.
# Run it after `stet build`: slow/fade.sh tmp/main
set -e
program=$(realpath "$1")
script=$(realpath "$(dirname "$0")/../test/fade.py")
folder=$(mktemp -d)
trap 'rm -r "$folder"' EXIT
cd "$folder"
FADE_AFTER=19500 PROGRAM=$program PORT=${PORT:-19500} "$script"

#!/bin/sh
# The built broker refuses to start on settings that it can't use, and says why.
set -e

# Usage: refused WORDS ARGUMENTS...
refused() {
  words=$1
  shift
  code=0
  timeout 10 "$PROGRAM" --listen "127.0.0.1:$PORT" "$@" 2>errors || code=$?
  cat errors
  test "$code" = 2
  grep -q -- "$words" errors
}

printf 'depth 32\ndepth 16\n' >repeated.txt
refused 'line 2 repeats a name' --catalog repeated.txt
refused "can't use the catalog" --catalog missing.txt

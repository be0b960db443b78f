#!/bin/sh
# The built broker refuses to start on settings that it can't use, and says why.
set -e

# Usage: refused WORDS ARGUMENTS...
refused() {
  words=$1
  shift
  code=0
  timeout 10 "$PROGRAM" --listen "127.0.0.1:$PORT" "$@" >output 2>errors || code=$?
  cat errors
  test "$code" = 2
  test ! -s output
  grep -q -- "$words" errors
}

printf 'depth 32\n' >catalog.txt
printf 'depth 32\ndepth 16\n' >repeated.txt

unset GATEWAY_TOKENS
refused GATEWAY_TOKENS --catalog catalog.txt --crew-reserve 1000

for GATEWAY_TOKENS in 'ship:correct horse battery staple' ship:horse '{}' \
    "$(printf 'ship:horse-0123456789\377')"; do
  export GATEWAY_TOKENS
  refused 'GATEWAY_TOKENS.*16 to 4,077 bytes' --catalog catalog.txt --crew-reserve 1000
  if grep -e horse -e ship errors; then exit 1; fi
done

export GATEWAY_TOKENS=ship:0123456789abcdef0123456789abcdef
refused --crew-reserve --catalog catalog.txt
refused --crew-reserve --catalog catalog.txt --crew-reserve=-1
refused 'line 2 repeats a name' --catalog repeated.txt --crew-reserve 1000
refused "can't use the catalog" --catalog missing.txt --crew-reserve 1000
for value in 51 2.5 -1 10% 1e1 ''; do
  refused --wobble --catalog catalog.txt --crew-reserve 1000 --wobble "$value"
done
for value in 0 3601 2.5 4s; do
  refused --settle --catalog catalog.txt --crew-reserve 1000 --settle "$value"
done

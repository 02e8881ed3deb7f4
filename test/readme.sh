#!/bin/sh
# Releases README.md's example under `must not panic`, and compares what it prints with README.md.
. test/new_app.sh

block() { sed -n '/^```'"$1"'$/,/^```$/p' "$package/README.md" | grep -v '^```'; }

{
  printf 'must not panic\n\n'
  block stet
} > src/main.stet
block text > "$work/expected"

stet release --no-tests -o "$work/out/example"
"$work/out/example" | diff "$work/expected" -

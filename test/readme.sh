#!/bin/sh
# Releases README.md's example under `must not panic`, and compares what it prints with README.md.
. test/new_app.sh

{
  printf 'must not panic\n\n'
  sed -n '/^```stet$/,/^```$/p' "$package/README.md" | grep -v '^```'
} > src/main.stet
sed -n 's/^That prints `\(.*\)`\.$/\1/p' "$package/README.md" > "$work/expected"

stet release --no-tests -o "$work/out/example"
"$work/out/example" | diff "$work/expected" -

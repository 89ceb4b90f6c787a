#!/bin/sh
# Runs README.md's examples in order, and compares what they print with what's shown there.
set -eu

project=$(dirname "$0")/..
cp -r "$project/example" .
mkdir out
ln -s "$PROGRAM" out/touchdown-merge

# An example is a block that begins with `$`. A command goes on in the next line after a backslash.
awk -v RS= '/^    \$ /' "$project/README.md" | cut -c 5- | awk '
  sub(/^\$ /, "") || goes_on { print > "commands"; goes_on = /\\$/; next }
  { print > "shown" }'

timeout 30 sh commands > printed 2>&1
diff shown printed

#!/bin/sh
# Runs the example under "Try it" in README.md, and expects just the lines that it shows.
set -eu

foldertext() { "$PROGRAM" "$@"; }

sed -n '/^## Try it/,/^## /s/^    //p' "$(dirname "$0")/../README.md" > shown
mkdir example
cd example
sed -n 's/^\$ //p' ../shown | while read -r command; do
  echo "\$ $command"
  eval "$command" < /dev/null 2>&1 || echo "exit code $?"
done | grep . | diff ../shown -
[ -s courier.txt ]

#!/bin/sh
# Each example in README.md prints just what's shown. It runs in an empty folder.
set -eu
here=$(dirname "$0")
mkdir tmp test
ln -s "$PROGRAM" tmp/main
cp "$here/climb.in" test

sed -n '/^```console$/,/^```$/p' "$here/../README.md" | grep -v '^```' > shown
sed -n 's/^\$ //p' shown | while IFS= read -r command; do
  printf '$ %s\n' "$command"
  sh -c "$command"
done > printed
diff shown printed

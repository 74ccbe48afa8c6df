#!/bin/sh
# Types the commands of README.md's first example, which have to print just what it shows.
set -eu

mkdir bin work
ln -s "$PROGRAM" bin/baptisms
PATH=$PWD/bin:$PATH

sed -n '/^## A first index/,/^## /s/^    //p' "$(dirname "$0")/../README.md" > shown
grep -q '^\$ baptisms' shown || { echo "README.md has no example"; exit 1; }

sed -n 's/^\$ //p' shown | while IFS= read -r command; do
  printf '$ %s\n' "$command"
  (cd work && sh -c "$command" < /dev/null)
done > printed
diff shown printed

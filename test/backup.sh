#!/bin/sh
# Backs an index up and restores it as README.md says, again and again to the same place.
set -eu
export LC_ALL=C

fail() { echo "$1"; exit 1; }

mkdir bin
ln -s "$PROGRAM" bin/baptisms
PATH=$PWD/bin:$PATH

back_up() { flock -s clare cp -r clare backup; }
restore() { cp -r backup/clare/* clare/; }
latest=backup/clare

# Prints all that an index holds, and fails unless it's sound.
contents() { baptisms find "$1" && baptisms history "$1" && baptisms check "$1"; }

expect_contents() {
  contents "$1" > found && cmp -s found "$2" || fail "$1 isn't as in $2: $(diff "$2" found)"
}

# A limit on the size of files stops a command as it writes its slot, with its undo record saved.
interrupt() {
  (ulimit -f 4; baptisms "$@"; exit) > /dev/null 2>&1 || true
  [ -e clare/undo.json ] || fail "$* wasn't interrupted"
}

baptisms create clare
baptisms add clare 1850 Kane Tom Doon
baptisms add clare 1850 Walsh Ann Doon
back_up
interrupt add clare 1851 Ryan Mary Doon
back_up
baptisms add clare 1851 Ryan Mary Doon
back_up
contents clare > with_mary
expect_contents $latest with_mary

# The interrupted addition was about to take Mary's slot.
baptisms withdraw clare 1851 Ryan Mary Doon
interrupt add clare 1852 Ryan Pat Doon
restore
expect_contents clare with_mary

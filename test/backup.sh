#!/bin/sh
# Backs an index up and restores it as README.md says, again and again to the same place.
set -eu
export LC_ALL=C

fail() { echo "$1"; exit 1; }

mkdir bin
ln -s "$PROGRAM" bin/baptisms
PATH=$PWD/bin:$PATH

for script in back-up.sh restore.sh; do
  sed -n "/^    # $script /,/^\$/p" "$(dirname "$0")/../README.md" > $script
  [ -s $script ] || fail "README.md has no $script"
done
latest=backups/latest

back_up() { sh back-up.sh clare backups > /dev/null; }
restore() { sh restore.sh backups clare > /dev/null; }

# Prints all that an index holds, and fails unless it's sound.
contents() { baptisms find "$1" && baptisms history "$1" && baptisms check "$1"; }

expect_contents() {
  contents "$1" > found && cmp -s found "$2" || fail "$1 isn't as in $2: $(diff "$2" found)"
}

# A limit on the size of files stops a command as it writes its slot, with its undo record saved.
interrupt() {
  (ulimit -f 4; baptisms "$@"; exit) > /dev/null 2>&1 || true
  [ -e clare/undo.json ] || fail "$* wasn't interrupted"
}

baptisms create clare
baptisms add clare 1850 Kane Tom Doon
baptisms add clare 1850 Walsh Ann Doon
back_up
interrupt add clare 1851 Ryan Mary Doon
back_up
baptisms add clare 1851 Ryan Mary Doon
back_up
contents clare > with_mary
expect_contents $latest with_mary

# The interrupted addition was about to take Mary's slot.
baptisms withdraw clare 1851 Ryan Mary Doon
interrupt add clare 1852 Ryan Pat Doon
restore
expect_contents clare with_mary

# Each of these counts as a step, and kills whatever started it once no steps are left.
mkdir counted
for tool in baptisms cp flock ln mkdir mv rm sync; do
  cat > counted/$tool << END
#!/bin/sh
read -r left < steps_left
echo \$((left - 1)) > steps_left
[ \$left -gt 0 ] || { kill -KILL \$PPID; exit 1; }
exec "$(command -v $tool)" "\$@"
END
  chmod +x counted/$tool
done

# Runs a function, and stops it after $1 steps. For 0, it's stopped in the middle of a file.
stop_after() {
  echo "$1" > steps_left
  if [ "$1" = 0 ]; then (ulimit -f 4; $2); else (PATH=$PWD/counted:$PATH; $2); fi 2> /dev/null
}

# Changes the index, writes what it holds to the file $1, and then leaves it as a crash would.
round=0
work() {
  round=$((round + 1))
  baptisms add clare 1860 Walsh Ann Doon --note $round > /dev/null
  baptisms correct clare 1860 Walsh Ann Doon --note $round --to-date 1861 > /dev/null
  contents clare > "$1"
  case $crash in
    add) interrupt add clare 1862 Walsh Ann Doon ;;
    withdraw) interrupt withdraw clare 1861 Walsh Ann Doon --note $round ;;
    correct) interrupt correct clare 1861 Walsh Ann Doon --note $round --to-surname Ryan ;;
  esac
}

contents clare > good
for crash in none add withdraw correct; do
  # Wherever a backup is stopped, the last good one is left, or else the new one is.
  steps=0
  while work newer; ! stop_after $steps back_up; do
    contents $latest > found && { cmp -s found good || cmp -s found newer; } ||
      fail "a backup that was stopped after $steps steps spoiled the last one"
    mv found good
    steps=$((steps + 1))
    [ $steps -lt 50 ] || fail "a backup never succeeds"
  done
  mv newer good
  expect_contents $latest good

  # Wherever a restoration is stopped, it leaves no mixture to be backed up, and can be repeated.
  steps=0
  while work newer; ! stop_after $steps restore; do
    if baptisms find clare > /dev/null 2>&1; then
      contents clare > found && { cmp -s found good || cmp -s found newer; } ||
        fail "a restoration that was stopped after $steps steps left a mixture"
    else
      ! back_up 2> /dev/null || fail "half of an index was backed up"
    fi
    restore
    expect_contents clare good
    steps=$((steps + 1))
    [ $steps -lt 50 ] || fail "a restoration never succeeds"
  done
  expect_contents clare good
done

# An index that's damaged or lost doesn't replace its backup, and can be restored.
for lost in clare/history.txt clare; do
  rm -r $lost
  ! back_up 2> /dev/null || fail "a backup succeeded without $lost"
  restore
  expect_contents clare good
done

# A backup that's damaged or lost doesn't replace the index.
for lost in $latest/history.txt backups; do
  rm -r $lost
  ! restore 2> /dev/null || fail "a restoration succeeded without $lost"
  expect_contents clare good
done

# Backups that are made at once, during a list, have what was acknowledged before they began.
seq 1000 2000 | awk '{ print "1870\tKane\tTom\tDoon\t" $1 }' > rows
sed 's/^/withdraw\t/' rows > list
baptisms add-rows clare rows > /dev/null
: > acknowledged
baptisms change-rows clare list > acknowledged &
for _ in 1 2 3; do
  count=$(wc -l < acknowledged)
  back_up &
  back_up
  wait $!
  baptisms check $latest > /dev/null
  [ "$(baptisms history $latest | grep -c 1870)" -ge "$count" ] || fail "a backup lacks a change"
done
wait

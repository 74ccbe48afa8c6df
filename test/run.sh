#!/bin/sh
# Tests the output and exit codes of the built program, $PROGRAM. It runs in an empty folder.
set -e
set -u

# Runs a command, saves what it prints in the files out and err, and checks its exit code.
expect_exit() {
  expected_code=$1
  shift
  code=0
  "$@" > out 2> err || code=$?
  if [ "$code" != "$expected_code" ]; then
    echo "$*: expected exit code $expected_code, but got $code: $(cat err)"
    exit 1
  fi
}

expect_text() {
  grep -qF -- "$2" "$1" || { echo "expected '$2' in $1, but got: $(cat "$1")"; exit 1; }
}

printf 'Murphy, Murphey\n' > variants
printf '1843\tMurphey\tMary\tDoon\t\n' > rows
expect_exit 0 "$PROGRAM" create index --variants variants --from rows
expect_exit 0 "$PROGRAM" find index murphy --parish doon
diff rows out

printf '1852\tMurphy\tPat\tKilke' > cut
cat cut | expect_exit 2 "$PROGRAM" add-rows index -
expect_text err 'row 1: it has no line break, so the input may have been cut off'
expect_exit 2 "$PROGRAM" add-rows index - < cut
expect_exit 0 "$PROGRAM" add-rows index - < /dev/null

# Sends a file through a named pipe, which is the command's last argument.
expect_exit_with_pipe() {
  cat "$1" > pipe &
  shift
  expect_exit "$@" pipe
  wait
}

mkfifo pipe
for command in 'add-rows index' 'create piped --from'; do
  expect_exit_with_pipe cut 2 "$PROGRAM" $command
  expect_text err 'row 1: it has no line break'
  cat cut | expect_exit 2 "$PROGRAM" $command /dev/stdin
  expect_text err 'row 1: it has no line break'
  cat cut | expect_exit 2 "$PROGRAM" $command /dev/fd/3 3<&0
  expect_text err 'row 1: it has no line break'
  expect_exit_with_pipe rows 0 "$PROGRAM" $command
done

printf 'withdraw\t1843\tMurphey\tMary\tDoon' > cut_list
expect_exit_with_pipe cut_list 2 "$PROGRAM" change-rows index
expect_text err 'row 1: it has no line break'

expect_exit 0 "$PROGRAM" find piped
diff rows out
expect_exit 0 "$PROGRAM" find index
diff rows out

# It's what the name leads to that counts.
ln -s cut link
expect_exit 0 "$PROGRAM" create linked --from link

expect_exit 1 "$PROGRAM" find missing
expect_text err 'no such file or folder'

expect_exit 0 "$PROGRAM" --help
expect_text out usage

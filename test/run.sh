#!/bin/sh
# Tests the output and exit codes of the built program, $PROGRAM. It runs in an empty folder.
set -e

# Runs a command, saves what it prints in the files out and err, and checks its exit code.
expect_exit() {
  expected_code=$1
  shift
  code=0
  "$@" > out 2> err || code=$?
  if [ "$code" != "$expected_code" ]; then
    echo "$*: expected exit code $expected_code, but got $code: $(cat err)"
    exit 1
  fi
}

expect_text() {
  grep -qF -- "$2" "$1" || { echo "expected '$2' in $1, but got: $(cat "$1")"; exit 1; }
}

expect_exit 0 "$PROGRAM" show init
expect_exit 0 "$PROGRAM" show list
diff /dev/null out

# Twenty edits at once all take effect.
for number in $(seq 1 20); do
  "$PROGRAM" show add "$number" > /dev/null &
done
wait
expect_exit 0 "$PROGRAM" show verify
expect_text out 'generation 21 (header A) passes, with 20 cues'

# An edit is saved even if its confirmation can't be printed.
if [ -w /dev/full ]; then
  to_full_device() { "$@" > /dev/full; }
  expect_exit 0 "$PROGRAM" unheard init
  expect_exit 101 to_full_device "$PROGRAM" unheard add 1
  expect_text err "couldn't write its standard output"
  expect_exit 101 to_full_device "$PROGRAM" unheard list
  expect_exit 0 "$PROGRAM" unheard list
  expect_text out 'cue 1 '
fi

# An edit can go through a link, even one that can't be traced to a folder.
mkdir shows
expect_exit 0 "$PROGRAM" shows/tour init
ln -s shows/tour link
expect_exit 0 "$PROGRAM" link add 1
if [ -d /proc/self/fd ]; then expect_exit 0 "$PROGRAM" /proc/self/fd/0 change 1 1=5 < link; fi
expect_exit 0 "$PROGRAM" shows/tour list
expect_text out 'cue 1 '

# Overwrites a byte of a header's generation number.
damage_header() {
  printf X | dd of=show bs=1 seek=$(($1 * 4096 + 16)) conv=notrunc 2> /dev/null
}

damage_header 0
expect_exit 3 "$PROGRAM" show verify
expect_text err 'falling back to generation 20'
expect_text out 'with 19 cues'

damage_header 1
expect_exit 4 "$PROGRAM" show list
expect_text err 'refusing to open'

expect_exit 1 "$PROGRAM" missing list
expect_text err 'no such file or folder'

expect_exit 0 "$PROGRAM" --help
expect_text out usage

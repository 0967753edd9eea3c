#!/bin/sh
# Tests the output and exit codes of the built program, $PROGRAM. It runs in an empty folder.
set -eu

# Runs the program, saves what it prints in the files out and err, and checks its exit code.
expect_exit() {
  expected_code=$1
  shift
  code=0
  "$PROGRAM" "$@" > out 2> err || code=$?
  if [ "$code" != "$expected_code" ]; then
    echo "$*: expected exit code $expected_code, but got $code: $(cat err)"
    exit 1
  fi
}

expect_text() {
  grep -qF -- "$2" "$1" || { echo "expected '$2' in $1, but got: $(cat "$1")"; exit 1; }
}

expect_exit 0 --help
expect_text out usage

expect_exit 0 create sheet.tag --item e004015012345678 --washes 40 --date 2027-01-06
expect_exit 0 decode sheet.tag
expect_text out 'washes: 40'

# The default date is the local one. These two zones never share a date, and midnight may pass.
for zone in AAA-14 BBB+12; do
  export TZ=$zone
  before=$(date +%F)
  for command in "create $zone.tag --item 0000000000000001" "update sheet.tag" "decode sheet.tag"; do
    expect_exit 0 $command
    grep -qx "date: $before" out || expect_text out "date: $(date +%F)"
  done
done

# A huge file is refused without being read.
dd if=/dev/null of=huge.tag bs=1048576 seek=4096 2> err
expect_exit 1 decode huge.tag
expect_text err "isn't 32 bytes long"

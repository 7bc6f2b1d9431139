#!/bin/sh
# Tests the output and exit codes of the built program, $PROGRAM. It runs in an empty folder.
set -eu

# Runs a command, saves what it prints in the files out and err, and checks its exit code.
expect_exit() {
  expected_code=$1
  shift
  code=0
  "$@" > out 2> err || code=$?
  if [ "$code" != "$expected_code" ]; then
    echo "$*: expected exit code $expected_code, but got $code: $(cat err)"
    exit 1
  fi
}

expect_text() {
  grep -qF -- "$2" "$1" || { echo "expected '$2' in $1, but got: $(cat "$1")"; exit 1; }
}

mkdir wiki
echo 'It runs on [[Runs on::Atlas]].' > wiki/Moodle.wiki
expect_exit 0 "$PROGRAM" boxes wiki
expect_text out 'Runs on  Atlas  Moodle.wiki:1'

ln -s .. wiki/more
expect_exit 2 "$PROGRAM" boxes wiki
expect_text err 'more is a symbolic link'
rm wiki/more

mkfifo wiki/Pipe.wiki
expect_exit 2 "$PROGRAM" boxes wiki
expect_text err "Pipe.wiki isn't a regular file"
rm wiki/Pipe.wiki

expect_exit 0 "$PROGRAM" --help
expect_text out usage

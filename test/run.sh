#!/bin/sh
# Tests the exit codes of the built program, $PROGRAM. It runs in an empty folder.
set -eu

# Runs the program, and checks its exit code and that its output has the text.
expect() {
  expected_code=$1
  text=$2
  shift 2
  code=0
  "$PROGRAM" "$@" > out 2>&1 || code=$?
  if [ "$code" != "$expected_code" ] || ! grep -qF -- "$text" out; then
    echo "$*: expected exit code $expected_code and '$text', but got $code: $(cat out)"
    exit 1
  fi
}

expect 0 usage --help
expect 1 'no such file or folder' map missing

# Opening a named pipe mustn't wait for a writer.
mkfifo pipe
expect 1 'pipe' map pipe

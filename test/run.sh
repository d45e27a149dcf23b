#!/bin/sh
# Tests the output and exit codes of the built program, $PROGRAM. It runs in an empty folder.
set -eu

# Runs the program, saves what it prints in the files out and err, and checks its exit code.
expect_exit() {
  expected_code=$1
  shift
  code=0
  "$PROGRAM" "$@" > out 2> err || code=$?
  if [ "$code" != "$expected_code" ]; then
    echo "$*: expected exit code $expected_code, but got $code: $(cat err)"
    exit 1
  fi
}

expect_text() {
  grep -qF -- "$2" "$1" || { echo "expected '$2' in $1, but got: $(cat "$1")"; exit 1; }
}

expect_exit 0 --help
expect_text out usage
expect_text out 'remove every record'

expect_exit 0 db create
expect_exit 0 --release 1 db put "$(printf 'not\377utf8')" hello
expect_exit 0 --release 3 db put ann hi
expect_exit 0 db scan
expect_text out 'not\xffutf8 hello'

expect_exit 2 db put ann -h
expect_text err 'put -- first'

expect_exit 3 --release 1 db get ann
expect_text err '1 page in layout 3'

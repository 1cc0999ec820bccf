#!/bin/sh
# Takes the built program, $PROGRAM, through an archive's life on real files.
set -eu

# Runs a command of shelve's, saves what it prints in the files out and err, and checks its exit code.
shelve() {
  expected_code=$1
  shift
  code=0
  "$PROGRAM" fast slow "$@" > out 2> err || code=$?
  [ "$code" = "$expected_code" ] || { echo "$*: exit code $code: $(cat out err)"; exit 1; }
}

expect_text() {
  grep -qF -- "$2" "$1" || { echo "expected '$2' in $1, but got: $(cat "$1")"; exit 1; }
}

mkdir fast slow
shelve 0 init --high 0 --low 0
shelve 2 init
expect_text err 'already an archive'

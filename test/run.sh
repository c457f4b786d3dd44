#!/bin/sh
# Tests the output and exit codes of the built program, $PROGRAM. It runs in an empty folder.
set -eu

# Runs a command, saves what it prints in the files out and err, and checks its exit code.
expect_exit() {
  expected_code=$1
  shift
  code=0
  "$@" > out 2> err || code=$?
  if [ "$code" != "$expected_code" ]; then
    echo "$*: expected exit code $expected_code, but got $code: $(cat err)"
    exit 1
  fi
}

expect_text() {
  grep -qF -- "$2" "$1" || { echo "expected '$2' in $1, but got: $(cat "$1")"; exit 1; }
}

expect_exit 0 "$PROGRAM" normalize ns100p_3d50p_7d1n_14d1n
echo 14D1N_3D50P_NS100P | diff - out

expect_exit 2 "$PROGRAM" normalize 14X
expect_text err "isn't a term"

echo 'Paris, 2001-11-02T15:00, Europe/Paris, 7D1N, 100+100' > trip.txt
expect_exit 0 "$PROGRAM" trip "$PWD/trip.txt" --offset Z --at now
expect_text out "  Paris: it's too late to cancel."

expect_exit 2 "$PROGRAM" trip . --offset Z
expect_text err "can't read"

expect_exit 0 "$PROGRAM" --help
expect_text out usage

#!/bin/sh
# Tests the streams and exit codes of the built program, $PROGRAM. It runs in an empty folder.
set -eu

# check INPUT EXIT_CODE STDOUT STDERR [ARGUMENT...]
check() {
  printf '%b' "$1" > in
  expected_code=$2
  printf '%b' "$3" > expected_out
  printf '%b' "$4" > expected_err
  shift 4

  code=0
  "$PROGRAM" "$@" < in > out 2> err || code=$?
  diff expected_out out
  diff expected_err err
  [ "$code" = "$expected_code" ] || { echo "expected exit $expected_code, but got $code"; exit 1; }
}

check 'stock a 2 150\r\nshow a 100' 0 'ok 2 300\n100 2 300\ntotal 2 300\n' ''
check '\ndie a 1\nstock a 1 1\n' 1 'error no-pen\nok 1 1\n' 'line 2: no-pen\n'
check 'stock a 1 1\n' 2 '' 'usage\n' --help

# Input that can't be read mustn't look like a finished run.
code=0
"$PROGRAM" < . 2> err || code=$?
[ "$code" = 3 ]
grep -q 'stopped early' err

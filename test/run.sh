#!/bin/sh
# Tests the answers, messages and exit codes of the built program, $PROGRAM, on ordinary files.
set -eu
. "$(dirname "$0")/helpers.sh"

# expect_run INPUT EXIT_CODE STDOUT STDERR [ARGUMENT...]
expect_run() {
  printf '%b' "$1" > in
  code=$2 stdout=$3 stderr=$4
  shift 4

  record_exit driver "$@" < in > out 2> err
  expect_file out "$stdout"
  expect_file err "$stderr"
  expect_exit "$code"
}

expect_run 'stock a 2 150\r\nshow a 100' 0 'ok 2 300\n100 2 300\ntotal 2 300\n' ''
expect_run '\ndie a 1\nstock a 1 1\n' 1 'error no-pen\nok 1 1\n' 'line 2: no-pen\n'
expect_run 'stock a 1 1\n' 2 '' 'usage\n' --help

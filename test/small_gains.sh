#!/bin/sh
# Checks README.md's figures for small gains on the built program, $PROGRAM.
set -eu
. "$(dirname "$0")/helpers.sh"

# expect_weights TIMES GAIN 'LIGHTEST HEAVIEST STANDARD_DEVIATION'
expect_weights() {
  context="$1 of grow a $2"
  { echo 'smolt a 150000 100 36'; yes "grow a $2" | head -n "$1"; echo 'show a 1'; } > in
  record_exit "$PROGRAM" < in > out
  expect_exit 0
  expect_equal "$(tail -n 1 out)" 'total 150000 749400000'

  got=$(awk '
    /^[0-9]/ {
      if (!fish) lightest = $1
      heaviest = $1; fish += $2; grams += $3; squares += $1 * $3
    }
    END { printf "%d %d %.0f", lightest, heaviest, sqrt(squares / fish - (grams / fish) ^ 2) }
  ' out)
  expect_equal "$got" "$3"
}

expect_weights 1 734400000 '3197 6795 754'
expect_weights 960 765000 '2944 6856 759'
expect_weights 14400 51000 '64 14490 854'

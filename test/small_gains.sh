#!/bin/sh
# Checks README.md's figures for small gains on the built program, $PROGRAM.
set -eu

# check TIMES GAIN 'LIGHTEST HEAVIEST STANDARD_DEVIATION'
check() {
  { echo 'smolt a 150000 100 36'; yes "grow a $2" | head -n "$1"; echo 'show a 1'; } > in
  "$PROGRAM" < in > out
  [ "$(tail -n 1 out)" = 'total 150000 749400000' ]

  got=$(awk '
    /^[0-9]/ {
      if (!fish) lightest = $1
      heaviest = $1; fish += $2; grams += $3; squares += $1 * $3
    }
    END { printf "%d %d %.0f", lightest, heaviest, sqrt(squares / fish - (grams / fish) ^ 2) }
  ' out)
  [ "$got" = "$3" ] || { echo "$1 of grow a $2: expected '$3', but got '$got'"; exit 1; }
}

check 1 734400000 '3197 6795 754'
check 960 765000 '2944 6856 759'
check 14400 51000 '64 14490 854'

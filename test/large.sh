#!/bin/sh
# Runs the largest pen, many pens and long lines through the built program, $PROGRAM.
set -eu

# check EXIT_CODE LAST_LINES reads the program's input from standard input.
check() {
  printf '%b' "$2" > expected
  code=0
  "$PROGRAM" > out 2> err || code=$?
  tail -n "$(($(wc -l < expected)))" out | diff expected -
  [ "$code" = "$1" ] || { echo "expected exit $1, but got $code"; exit 1; }
}

# Every operation, on a full pen that has every weight.
{
  seq 50000 -1 1 | sed 's/^/stock a 200 /'
  printf '%s\n' 'show a 1' 'stock a 1 1' 'move a b 5000000' 'merge b a' 'grow a 10000000' \
    'grade a b 25001' 'grow a 62502500000' 'merge b a' 'die a 5000000' 'show a 50000'
} | check 1 '50000 200 10000000
total 10000000 250005000000
error limit
ok 5000000 125002500000
ok 5000000 125002500000
error limit
ok 5000000 187502500000
ok 5000000 125005000000
ok 5000000 187502500000
ok 5000000 156253750000
0 4999800 156243750000
50000 200 10000000
total 5000000 156253750000
'

{
  seq 500000 | sed 's/.*/stock pen& & 2/'
  echo 'merge pen499999 pen1'
} | check 0 'ok 499999 999998\n'

ten_million() { head -c 10000000 /dev/zero | tr '\0' "$1"; }

{
  printf 'stock a'; ten_million ' '; ten_million 0; echo '2 3'
  printf 'stock a '; ten_million 9; echo ' 3'
  printf 'stock '; ten_million a; echo ' 2 3'
} | check 1 'ok 2 6\nerror range\nerror malformed\n'

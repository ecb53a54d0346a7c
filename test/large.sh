#!/bin/sh
# Runs the largest pen, many pens, long lines and huge sums through the built program, $PROGRAM.
set -eu
. "$(dirname "$0")/helpers.sh"

# expect_last_lines EXIT_CODE LAST_LINES reads the program's input from standard input.
expect_last_lines() {
  record_exit "$PROGRAM" > out 2> err
  tail -n "$(($(printf '%b' "$2" | wc -l)))" out > last_lines
  expect_file last_lines "$2"
  expect_exit "$1"
}

# The operations, on a full pen that has every weight.
{
  seq 50000 -1 1 | sed 's/^/stock a 200 /'
  printf '%s\n' 'show a 1' 'stock a 1 1' 'move a b 5000000' 'merge b a' 'grow a 10000000' \
    'grade a b 25001' 'grow a 62502500000' 'merge b a' 'die a 5000000' 'show a 50000'
} | expect_last_lines 1 '50000 200 10000000
total 10000000 250005000000
error limit
ok 5000000 125002500000
ok 5000000 125002500000
error limit
ok 5000000 187502500000
ok 5000000 125005000000
ok 5000000 187502500000
ok 5000000 156253750000
0 4999800 156243750000
50000 200 10000000
total 5000000 156253750000
'

{
  seq 50000 | sed 's/^/stock a 200 /'
  printf '%s\n' 'plan a 123456789012 1 19' 'harvest a 123456789012 1 19' 'books a'
} | expect_last_lines 0 '0 4938172 2345681082
gutted 4938172 2345681082
ok 4938172 123456769084
0 4938172 2345681082
gutted 4938172 2345681082
ok 4938172 123456769084
stocked 10000000 250005000000
gained 0 0
in 0 0
out 0 0
dead 0 0
harvested 4938172 123456769084
total 5061828 126548230916
'

# The widest batches fill a pen that has every weight, and a new one.
{
  seq 50000 | sed 's/^/stock a 1 /'
  printf '%s\n' 'smolt a 9950001 25000 24999' 'smolt a 9950000 25000 24999' 'show a 50000' \
    'smolt b 10000000 25001 24999'
} | expect_last_lines 1 'error limit
ok 9950000 248749999996
0 9999999 249999974996
50000 1 50000
total 10000000 250000024996
ok 10000000 250010000000
'

{
  seq 500000 | sed 's/.*/stock pen& & 2/'
  echo 'merge pen499999 pen1'
} | expect_last_lines 0 'ok 499999 999998\n'

ten_million() { head -c 10000000 /dev/zero | tr '\0' "$1"; }

{
  printf 'stock a'; ten_million ' '; ten_million 0; echo '2 3'
  printf 'stock a '; ten_million 9; echo ' 3'
  printf 'stock '; ten_million a; echo ' 2 3'
} | expect_last_lines 1 'ok 2 6\nerror range\nerror malformed\n'

# The heaviest pen goes back and forth until the farm's books pass 2^64 grams. The answers come to
# a gigabyte, so only the last are kept.
{
  echo 'stock a 10000000 50000'
  yes 'merge a b
merge b a' | head -n 37000000
  echo 'books'
} | "$PROGRAM" | tail -n 7 > out
diff - out <<'EXPECTED'
stocked 10000000 500000000000
gained 0 0
in 370000000000000 18500000000000000000
out 370000000000000 18500000000000000000
dead 0 0
harvested 0 0
total 10000000 500000000000
EXPECTED

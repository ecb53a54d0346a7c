#!/bin/sh
# Tests the built program, $PROGRAM, on real pipes and on output that can't be written. Each run has
# a timeout, so one that hangs or reads on fails with 124.
set -eu

expect_equal() { [ "$1" = "$2" ] || { echo "expected '$2', but got '$1'"; exit 1; }; }

# Each line is answered while the input is still open.
mkfifo questions answers
timeout 60 "$PROGRAM" < questions > answers 2> err &
driver=$!
exec 3> questions 4< answers

# ask LINE ANSWER
ask() {
  echo "$1" >&3
  read -r answer <&4 || answer='no answer'
  expect_equal "$answer" "$2"
}

ask 'stock a 2 150' 'ok 2 300'
ask 'die a 3' 'error too-few'
ask 'die a 1' 'ok 1 150'
exec 3>&- 4<&-
code=0
wait "$driver" || code=$?
expect_equal "$code" 1

# Output that can't be written stops the driver, which says why. That outranks a refusal, and holds
# for a last line with no ending, whose answer is only written as the driver ends.
check_full_output() {
  code=0
  timeout 60 "$PROGRAM" > /dev/full 2> err || code=$?
  expect_equal "$code" 3
  tail -n 1 err | grep -q '^stopped early: .*standard output'
}

printf 'stock a 1 1\n' | check_full_output
printf 'stock a 1 1' | check_full_output
printf 'die a 1\n' | check_full_output
yes 'stock a 1 1' | check_full_output

# It stops at once, even if the input stays open and has no more to give.
mkfifo idle
exec 3<> idle
echo 'stock a 1 1' >&3
check_full_output < idle
exec 3>&-

# A reader that's only slow gets every answer.
yes 'stock a 1 1' | head -n 200000 | timeout 60 "$PROGRAM" | { sleep 3; wc -l; } > out
expect_equal "$(($(cat out)))" 200000

# A closed pipe ends the driver quietly, though its input never ends.
yes 'stock a 1 1' | {
  code=0
  timeout 60 "$PROGRAM" 2> err || code=$?
  echo "$code" > code
} | head -n 1 > out
expect_equal "$(cat out)" 'ok 1 1'
expect_equal "$(cat err)" ''
expect_equal "$(cat code)" 141

# A file that's emptied while it's being read doesn't look like a finished run.
yes 'stock a 1 1' | head -n 500000 > log
{
  code=0
  timeout 60 "$PROGRAM" < log 2> err || code=$?
  echo "$code" > code
} | { read -r answer; : > log; cat > /dev/null; }
expect_equal "$(cat code)" 3
grep -q '^stopped early: .*standard input' err

# run_while_adding LAST_LINE ADDED runs a long log that ends with LAST_LINE. The driver is held up
# by its output, far from that line, until ADDED is in the log too.
run_while_adding() {
  { yes 'stock a 1 1' | head -n 200000; printf '%b' "$1"; } > log
  {
    code=0
    timeout 60 "$PROGRAM" < log 2> err || code=$?
    echo "$code" > code
  } | { read -r answer; printf '%b' "$2" >> log; echo "$answer"; cat; } > out
}

# Half of a line isn't run once the rest has been written, and the earlier answers stand.
run_while_adding 'stock b 1000 45' '00\n'
expect_equal "$(uniq -c out | sed 's/^ *//')" '200000 ok 1 1'
expect_equal "$(cat code)" 3
expect_equal "$(cat err)" 'stopped early: line 200001 was still being written, so it was not run'

# A last line with no ending runs if the file hasn't grown.
run_while_adding 'stock b 1000 45' ''
expect_equal "$(tail -n 1 out)" 'ok 1000 45000'
expect_equal "$(cat code) $(cat err)" '0 '

# Whole lines that are added later go unread.
run_while_adding 'stock b 1000 4500\n' 'stock c 1 1\n'
expect_equal "$(tail -n 1 out)" 'ok 1000 4500000'
expect_equal "$(cat code) $(cat err)" '0 '

# A log that's partly read, or is open for writing too, doesn't feed the driver its own answers. The
# limit on a file's size stops a driver that would otherwise fill the disk.
check_runs_nothing() {
  printf 'header\nstock a 1 1\n' | tee log > expected
  code=0
  (ulimit -f 100; eval "$1") 2> err || code=$?
  expect_equal "$code" 3
  cmp expected log
  expect_equal "$(cat err)" 'not run: standard input is the same file as standard output'
}

check_runs_nothing '(read -r header; timeout 60 "$PROGRAM" >> log) < log'
check_runs_nothing 'timeout 60 "$PROGRAM" <> log >> log'

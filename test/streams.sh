#!/bin/sh
# Tests the built program, $PROGRAM, on real pipes, on streams that fail, and on files that change
# while they're read. test/same_file.sh has the outputs that are the input.
set -eu
. "$(dirname "$0")/helpers.sh"

# Each line is answered while the input is still open.
mkfifo questions answers
driver < questions > answers 2> err &
driver_id=$!
exec 3> questions 4< answers

# ask LINE ANSWER
ask() {
  echo "$1" >&3
  read -r answer <&4 || answer='no answer'
  expect_equal "$answer" "$2"
}

ask 'stock a 2 150' 'ok 2 300'
ask 'die a 3' 'error too-few'
ask 'die a 1' 'ok 1 150'
exec 3>&- 4<&-
record_exit wait "$driver_id"
expect_exit 1

# Output that can't be written stops the driver, which says why. That outranks a refusal, and holds
# for a last line with no ending, whose answer is only written as the driver ends.
expect_stop_on_full_output() {
  record_exit driver > /dev/full 2> err
  expect_exit 3
  tail -n 1 err | grep -q '^stopped early: .*standard output'
}

printf 'stock a 1 1\n' | expect_stop_on_full_output
printf 'stock a 1 1' | expect_stop_on_full_output
printf 'die a 1\n' | expect_stop_on_full_output
yes 'stock a 1 1' | expect_stop_on_full_output

# It stops at once, even if the input stays open and has no more to give.
mkfifo idle
exec 3<> idle
echo 'stock a 1 1' >&3
expect_stop_on_full_output < idle
exec 3>&-

# A reader that's only slow gets every answer.
yes 'stock a 1 1' | head -n 200000 | driver | { sleep 3; wc -l; } > out
expect_equal "$(($(cat out)))" 200000

# A closed pipe ends the driver quietly, though its input never ends.
yes 'stock a 1 1' | record_exit driver 2> err | head -n 1 > out
expect_file out 'ok 1 1\n'
expect_file err ''
expect_exit 141

# Input that can't be read mustn't look like a finished run.
record_exit driver < . 2> err
expect_exit 3
grep -q 'stopped early' err

# A file that's emptied while it's being read doesn't look like a finished run.
yes 'stock a 1 1' | head -n 500000 > log
record_exit driver < log 2> err | { read -r answer; : > log; cat > /dev/null; }
expect_exit 3
grep -q '^stopped early: .*standard input' err

# run_while_adding LAST_LINE ADDED runs a long log that ends with LAST_LINE. The driver is held up
# by its output, far from that line, until ADDED is in the log too.
run_while_adding() {
  { yes 'stock a 1 1' | head -n 200000; printf '%b' "$1"; } > log
  record_exit driver < log 2> err |
    { read -r answer; printf '%b' "$2" >> log; echo "$answer"; cat; } > out
}

# Half of a line isn't run once the rest has been written, and the earlier answers stand.
run_while_adding 'stock b 1000 45' '00\n'
expect_equal "$(uniq -c out | sed 's/^ *//')" '200000 ok 1 1'
expect_exit 3
expect_file err 'stopped early: line 200001 was still being written, so it was not run\n'

# A last line with no ending runs if the file hasn't grown.
run_while_adding 'stock b 1000 45' ''
expect_equal "$(tail -n 1 out)" 'ok 1000 45000'
expect_exit 0
expect_file err ''

# Whole lines that are added later go unread.
run_while_adding 'stock b 1000 4500\n' 'stock c 1 1\n'
expect_equal "$(tail -n 1 out)" 'ok 1000 4500000'
expect_exit 0
expect_file err ''

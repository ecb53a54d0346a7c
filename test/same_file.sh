#!/bin/sh
# Runs the built program, $PROGRAM, with each way of reading a log and each way of writing to it.
set -eu
. "$(dirname "$0")/helpers.sh"

# A driver that reads its own answers is stopped before it fills the disk.
ulimit -f 100

# The log's lines get both an answer and a message.
printf 'header\nstock a 1 1\n' > original
cp original log
ln log hard_link
ln -s log soft_link

# Each of these runs its arguments with the log as standard input.
whole() { "$@" < log; }
partly_read() { { read -r header; "$@"; } < log; }
all_read() { { cat > /dev/null; "$@"; } < log; }
writable() { "$@" <> log; }
by_link() { "$@" < soft_link; }

# run_on_log READER COMMAND EXIT_CODE leaves the streams that COMMAND doesn't redirect in out and
# err.
run_on_log() {
  context="$1 $2"
  cp original log
  record_exit eval "$1 $2" > out 2> err
  expect_exit "$3"
}

lines='header\nstock a 1 1\n'
as_output='not run: standard input is the same file as standard output\n'
as_error='not run: standard input is the same file as standard error\n'

for reader in whole partly_read all_read writable by_link; do
  for name in log "$PWD/log" hard_link soft_link; do
    for opened in '>>' '<>'; do
      run_on_log "$reader" "driver 1$opened '$name'" 3
      expect_file log "$lines"
      expect_file err "$as_output"
    done

    run_on_log "$reader" "driver 2>> '$name'" 3
    expect_file log "$lines$as_error"
    expect_file out ''

    run_on_log "$reader" "driver >> '$name' 2>&1" 3
    expect_file log "$lines$as_output"
  done

  run_on_log "$reader" 'driver --help >> log' 2
  expect_file log "$lines"
  expect_file err 'usage\n'
done

# The shell empties the log before the driver starts.
run_on_log whole 'driver > log' 3
expect_file err "$as_output"

# A file is the same one even with no name left.
removed() { cp original gone; { rm gone; "$@"; } <> gone >> gone; }
run_on_log removed driver 3
expect_file err "$as_output"

# Another file isn't the log, though it holds the same bytes, and the two outputs may share it.
cp original twin
run_on_log whole 'driver >> twin 2>&1' 1
expect_file twin "${lines}error unknown-op\nline 1: unknown-op\nok 1 1\n"

# What isn't a regular file may be on both sides.
run_on_log '' 'driver < /dev/null > /dev/null 2>&1' 0

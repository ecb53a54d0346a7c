#!/bin/sh
# Runs the built program, $PROGRAM, with each way of reading a log and each way of writing to it.
set -eu

# A driver that reads its own answers is stopped before it fills the disk.
ulimit -f 100

# The log's lines get both an answer and a message.
printf 'header\nstock a 1 1\n' > original
cp original log
ln log hard_link
ln -s log soft_link

driver() { timeout 60 "$PROGRAM" "$@"; }

# Each of these runs its arguments with the log as standard input.
whole() { "$@" < log; }
partly_read() { { read -r header; "$@"; } < log; }
all_read() { { cat > /dev/null; "$@"; } < log; }
writable() { "$@" <> log; }
by_link() { "$@" < soft_link; }

# check READER COMMAND EXIT_CODE leaves the streams that COMMAND doesn't redirect in out and err.
check() {
  run="$1 $2"
  cp original log
  code=0
  eval "$run" > out 2> err || code=$?
  [ "$code" = "$3" ] || { echo "$run: expected exit $3, but got $code"; exit 1; }
}

# holds FILE TEXT
holds() {
  printf '%b' "$2" | diff - "$1" || { echo "$run: $1 is wrong"; exit 1; }
}

lines='header\nstock a 1 1\n'
as_output='not run: standard input is the same file as standard output\n'
as_error='not run: standard input is the same file as standard error\n'

for reader in whole partly_read all_read writable by_link; do
  for name in log "$PWD/log" hard_link soft_link; do
    for opened in '>>' '<>'; do
      check "$reader" "driver 1$opened '$name'" 3
      holds log "$lines"
      holds err "$as_output"
    done

    check "$reader" "driver 2>> '$name'" 3
    holds log "$lines$as_error"
    holds out ''

    check "$reader" "driver >> '$name' 2>&1" 3
    holds log "$lines$as_output"
  done

  check "$reader" 'driver --help >> log' 2
  holds log "$lines"
  holds err 'usage\n'
done

# The shell empties the log before the driver starts.
check whole 'driver > log' 3
holds err "$as_output"

# A file is the same one even with no name left.
removed() { cp original gone; { rm gone; "$@"; } <> gone >> gone; }
check removed driver 3
holds err "$as_output"

# Another file isn't the log, though it holds the same bytes, and the two outputs may share it.
cp original twin
check whole 'driver >> twin 2>&1' 1
holds twin "${lines}error unknown-op\nline 1: unknown-op\nok 1 1\n"

# What isn't a regular file may be on both sides.
check '' 'driver < /dev/null > /dev/null 2>&1' 0

# What the scripts here share. This has no #! line, so it isn't run as a test.

# The built program, with a timeout, so that a run that hangs or reads on exits with 124.
driver() { timeout 60 "$PROGRAM" "$@"; }

# record_exit COMMAND... keeps the exit code for expect_exit. It's in a file, to outlast a pipeline.
record_exit() { if "$@"; then echo 0 > exit_code; else echo "$?" > exit_code; fi; }

# fail MESSAGE ends the script. One that has many cases can name the current one in $context.
fail() { echo "${context:+$context: }$1" >&2; exit 1; }

# expect_equal ACTUAL EXPECTED
expect_equal() { [ "$1" = "$2" ] || fail "expected '$2', but got '$1'"; }

# expect_exit CODE uses up the recorded code, so that it can't pass for a later run's.
expect_exit() {
  expect_equal "exit $(cat exit_code)" "exit $1"
  rm exit_code
}

# expect_file FILE TEXT compares every byte. TEXT may have escapes such as \n.
expect_file() { printf '%b' "$2" | diff - "$1" || fail "$1 is wrong"; }

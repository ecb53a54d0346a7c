#!/bin/sh
# Runs README.md's example from smolt to harvest, just as it's shown, on the built program, $PROGRAM.
set -eu
. "$(dirname "$0")/helpers.sh"

# block LANGUAGE prints what README.md has between the fences for that language.
block() { sed -n '/^```'"$1"'$/,/^```$/p' "$(dirname "$0")/../README.md" | grep -v '^```'; }

block sh > example
block text > expected
mkdir tmp
ln -s "$PROGRAM" tmp/main

record_exit sh example > out
diff expected out
expect_exit 0

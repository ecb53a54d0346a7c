// Refusals that aren't about any one operation.

import server/scenarios { CommandResult }
import ../main { expect_run }

test "refusals don't stop the run" with scenarios {
  input = """
    feed a 1
    stock a 5
    stock a 5 1.5
    stock a 0 100
    show a 100
    stock a 1 100
    move a a 1
    move a b 2
    show b 1

    """
  stdout = """
    error unknown-op
    error missing
    error malformed
    error range
    error no-pen
    ok 1 100
    error same-pen
    error too-few
    error no-pen

    """
  stderr = """
    line 1: unknown-op
    line 2: missing
    line 3: malformed
    line 4: range
    line 5: no-pen
    line 7: same-pen
    line 8: too-few
    line 9: no-pen

    """
  expect_run(input, CommandResult { exit_code: 1, stdout, stderr })
}

test "a pen's limits on fish and weight" with scenarios {
  input = "stock a 10000000 100\nstock b 1 50000\nmerge b a\ngrow b 1\nshow b 1000\n"
  stdout = """
    ok 10000000 1000000000
    ok 1 50000
    error limit
    error limit
    50000 1 50000
    total 1 50000

    """
  stderr = "line 3: limit\nline 4: limit\n"
  expect_run(input, CommandResult { exit_code: 1, stdout, stderr })
}

test "a refusal is never booked" with scenarios {
  input = """
    stock a 10000000 100
    stock b 1 50000
    merge b a
    stock a 1 1
    grow b 1
    die b 2
    move b c 2
    books c
    grade a c 101
    books c
    books

    """
  stdout = """
    ok 10000000 1000000000
    ok 1 50000
    error limit
    error limit
    error limit
    error too-few
    error too-few
    error no-pen
    ok 0 0
    stocked 0 0
    gained 0 0
    in 0 0
    out 0 0
    dead 0 0
    harvested 0 0
    total 0 0
    stocked 10000001 1000050000
    gained 0 0
    in 0 0
    out 0 0
    dead 0 0
    harvested 0 0
    total 10000001 1000050000

    """
  stderr = """
    line 3: limit
    line 4: limit
    line 5: limit
    line 6: too-few
    line 7: too-few
    line 8: no-pen

    """
  expect_run(input, CommandResult { exit_code: 1, stdout, stderr })
}

// `move`, `grade` and `merge`.

import server/scenarios { CommandResult }
import ../main { expect_run }

test "a move rounds its running total" with scenarios {
  input = "stock a 5 100\nstock a 3 200\nstock a 2 300\nmove a b 5\nshow a 100\nshow b 100\n"
  stdout = """
    ok 5 500
    ok 3 600
    ok 2 600
    ok 5 800
    100 2 200
    200 2 400
    300 1 300
    total 5 900
    100 3 300
    200 1 200
    300 1 300
    total 5 800

    """
  expect_run(input, CommandResult { stdout })
}

test "grading, even of no fish, creates a pen" with scenarios {
  input = """
    stock a 4 2999
    stock a 3 3000
    stock a 1 4500
    grade a b 3000
    show a 1000
    show b 1000
    grade a c 5000
    show c 1

    """
  stdout = """
    ok 4 11996
    ok 3 9000
    ok 1 4500
    ok 4 13500
    2000 4 11996
    total 4 11996
    3000 3 9000
    4000 1 4500
    total 4 13500
    ok 0 0
    total 0 0

    """
  expect_run(input, CommandResult { stdout })
}

test "a merge leaves an empty pen, on a last line with no ending" with scenarios {
  input = "stock a 2 500\nstock b 3 500\nstock b 1 700\nmerge a b\nshow a 100\nshow b 100"
  stdout = """
    ok 2 1000
    ok 3 1500
    ok 1 700
    ok 2 1000
    total 0 0
    500 5 2500
    700 1 700
    total 6 3200

    """
  expect_run(input, CommandResult { stdout })
}

test "transfers from an absent pen, to the same pen and from an empty one" with scenarios {
  input = """
    merge a a
    grade a a 0
    stock a 1 100
    merge a a
    grade a a 1
    move a a 2
    die a 1
    merge a b
    show b 1
    move b c 1
    show c 1

    """
  stdout = """
    error no-pen
    error range
    ok 1 100
    error same-pen
    error same-pen
    error same-pen
    ok 1 100
    ok 0 0
    total 0 0
    error too-few
    error no-pen

    """
  stderr = """
    line 1: no-pen
    line 2: range
    line 4: same-pen
    line 5: same-pen
    line 6: same-pen
    line 10: too-few
    line 11: no-pen

    """
  expect_run(input, CommandResult { exit_code: 1, stdout, stderr })
}

test "transfers fill a pen to its limit and no further" with scenarios {
  input = """
    stock a 9999999 100
    stock b 2 200
    stock b 1 300
    move b a 2
    grade b a 200
    grade b a 300
    grade b a 300
    move b a 3
    move b a 1
    show a 100
    show b 100

    """
  stdout = """
    ok 9999999 999999900
    ok 2 400
    ok 1 300
    error limit
    error limit
    ok 1 300
    ok 0 0
    error too-few
    error limit
    100 9999999 999999900
    300 1 300
    total 10000000 1000000200
    200 2 400
    total 2 400

    """
  stderr = "line 4: limit\nline 5: limit\nline 8: too-few\nline 9: limit\n"
  expect_run(input, CommandResult { exit_code: 1, stdout, stderr })
}

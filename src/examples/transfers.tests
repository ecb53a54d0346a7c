// `move`, `grade` and `merge`.

import server/scenarios { CommandResult }
import ../main { expect_run }

test "a move rounds its running total" with scenarios {
  input = "stock a 5 100\nstock a 3 200\nstock a 2 300\nmove a b 5\nshow a 100\nshow b 100\n"
  stdout = """
    ok 5 500
    ok 3 600
    ok 2 600
    ok 5 800
    100 2 200
    200 2 400
    300 1 300
    total 5 900
    100 3 300
    200 1 200
    300 1 300
    total 5 800

    """
  expect_run(input, CommandResult { stdout })
}

test "grading, even of no fish, creates a pen" with scenarios {
  input = """
    stock a 4 2999
    stock a 3 3000
    stock a 1 4500
    grade a b 3000
    show a 1000
    show b 1000
    grade a c 5000
    show c 1

    """
  stdout = """
    ok 4 11996
    ok 3 9000
    ok 1 4500
    ok 4 13500
    2000 4 11996
    total 4 11996
    3000 3 9000
    4000 1 4500
    total 4 13500
    ok 0 0
    total 0 0

    """
  expect_run(input, CommandResult { stdout })
}

test "a merge leaves an empty pen, on a last line with no ending" with scenarios {
  input = "stock a 2 500\nstock b 3 500\nstock b 1 700\nmerge a b\nshow a 100\nshow b 100"
  stdout = """
    ok 2 1000
    ok 3 1500
    ok 1 700
    ok 2 1000
    total 0 0
    500 5 2500
    700 1 700
    total 6 3200

    """
  expect_run(input, CommandResult { stdout })
}

// `die`.

import server/scenarios { CommandResult }
import ../main { expect_run }

test "deaths empty a pen" with scenarios {
  input = "stock a 1 100\nstock a 1 200\ndie a 1\ndie a 2\ndie a 1\ngrow a 5\nshow a 100\n"
  stdout = "ok 1 100\nok 1 200\nok 1 100\nerror too-few\nok 1 200\nerror too-few\ntotal 0 0\n"
  stderr = "line 4: too-few\nline 6: too-few\n"
  expect_run(input, CommandResult { exit_code: 1, stdout, stderr })
}

test "deaths that are booked one at a time fall on the middle weights" with scenarios {
  input = """
    stock a 2 100
    stock a 2 200
    stock a 2 300
    die a 1
    die a 1
    die a 1
    show a 100
    stock b 2 100
    stock b 2 200
    stock b 2 300
    die b 3
    show b 100

    """
  stdout = """
    ok 2 200
    ok 2 400
    ok 2 600
    ok 1 200
    ok 1 200
    ok 1 100
    100 1 100
    300 2 600
    total 3 700
    ok 2 200
    ok 2 400
    ok 2 600
    ok 3 600
    100 1 100
    200 1 200
    300 1 300
    total 3 600

    """
  expect_run(input, CommandResult { stdout })
}

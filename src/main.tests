// These tests run the real main on a simulated machine.

import server/scenarios { CommandResult, becomes_true, run_command, start_command }

fn with_driver(scene: fn()) { scenarios.run(main, autostart: false, scene) }

fn expect_run(input: Str, expected: CommandResult) {
  with_driver(() => { expect run_command("", input: input) == expected })
}

test "lines end in LF or CRLF, and blank ones are counted" with scenarios {
  expect_run("\r\nstock a 1 2\r\n \t\n\nshow b 1 \r\nshow a 1\r\n", CommandResult {
    exit_code: 1,
    stdout: "ok 1 2\nerror no-pen\n2 1 2\ntotal 1 2\n",
    stderr: "line 5: no-pen\n",
  })
}

test "a CR with no LF after it is part of a field" with scenarios {
  expect_run(each("stock a 1 2\r", "stock a 1 2\r\r\n"), CommandResult {
    exit_code: 1,
    stdout: "error malformed\n",
    stderr: "line 1: malformed\n",
  })
}

test "a byte-order mark is part of the first field" with scenarios {
  expect_run("\u{feff}stock a 1 2\n", CommandResult {
    exit_code: 1,
    stdout: "error unknown-op\n",
    stderr: "line 1: unknown-op\n",
  })
}

test "any argument prints usage, and nothing runs" with scenarios {
  arguments = each("extra", "--help", "--version", "--", "''", "a b")
  input = each("", "stock a 1 1\n")
  with_driver(() => {
    expect run_command(arguments, input: input) == CommandResult { exit_code: 2, stderr: "usage\n" }
  })
}

test "each line is answered before the driver waits for more" with scenarios {
  with_driver(() => {
    driver = start_command("")
    driver.type_text("stock a 2 150\n")
    expect becomes_true(1s, () => driver.stdout() == "ok 2 300\n")

    // Part of the next line neither holds an answer back nor gets one.
    driver.type_text("die b 1\nshow a 100\r")
    expect becomes_true(1s, () => driver.stdout() == "ok 2 300\nerror no-pen\n")
    expect driver.stderr() == "line 2: no-pen\n"

    all_answers = "ok 2 300\nerror no-pen\n100 2 300\ntotal 2 300\n"
    driver.type_text("\n")
    expect becomes_true(1s, () => driver.stdout() == all_answers)

    driver.close_input()
    expect driver.wait_for_exit(1s) == 1
    expect driver.stdout() == all_answers
  })
}

test "example: stocked fish are shown in bins" with scenarios {
  input = "stock a 10 100\nstock a 5 250\n\nstock a 2 199\nshow a 100\n"
  stdout = "ok 10 1000\nok 5 1250\nok 2 398\n100 12 1398\n200 5 1250\ntotal 17 2648\n"
  expect_run(input, CommandResult { stdout })
}

test "example: a move rounds its running total" with scenarios {
  input = "stock a 5 100\nstock a 3 200\nstock a 2 300\nmove a b 5\nshow a 100\nshow b 100\n"
  stdout = """
    ok 5 500
    ok 3 600
    ok 2 600
    ok 5 800
    100 2 200
    200 2 400
    300 1 300
    total 5 900
    100 3 300
    200 1 200
    300 1 300
    total 5 800

    """
  expect_run(input, CommandResult { stdout })
}

test "example: growth splits a class" with scenarios {
  input = "stock a 3 100\nstock a 1 200\ngrow a 17\nshow a 1\n"
  stdout = "ok 3 300\nok 1 200\nok 4 517\n103 2 206\n104 1 104\n207 1 207\ntotal 4 517\n"
  expect_run(input, CommandResult { stdout })
}

test "example: grading, even of no fish, creates a pen" with scenarios {
  input = """
    stock a 4 2999
    stock a 3 3000
    stock a 1 4500
    grade a b 3000
    show a 1000
    show b 1000
    grade a c 5000
    show c 1

    """
  stdout = """
    ok 4 11996
    ok 3 9000
    ok 1 4500
    ok 4 13500
    2000 4 11996
    total 4 11996
    3000 3 9000
    4000 1 4500
    total 4 13500
    ok 0 0
    total 0 0

    """
  expect_run(input, CommandResult { stdout })
}

test "example: a merge leaves an empty pen, on a last line with no ending" with scenarios {
  input = "stock a 2 500\nstock b 3 500\nstock b 1 700\nmerge a b\nshow a 100\nshow b 100"
  stdout = """
    ok 2 1000
    ok 3 1500
    ok 1 700
    ok 2 1000
    total 0 0
    500 5 2500
    700 1 700
    total 6 3200

    """
  expect_run(input, CommandResult { stdout })
}

test "example: deaths empty a pen" with scenarios {
  input = "stock a 1 100\nstock a 1 200\ndie a 1\ndie a 2\ndie a 1\ngrow a 5\nshow a 100\n"
  stdout = "ok 1 100\nok 1 200\nok 1 100\nerror too-few\nok 1 200\nerror too-few\ntotal 0 0\n"
  stderr = "line 4: too-few\nline 6: too-few\n"
  expect_run(input, CommandResult { exit_code: 1, stdout, stderr })
}

test "example: a pen's limits on fish and weight" with scenarios {
  input = "stock a 10000000 100\nstock b 1 50000\nmerge b a\ngrow b 1\nshow b 1000\n"
  stdout = """
    ok 10000000 1000000000
    ok 1 50000
    error limit
    error limit
    50000 1 50000
    total 1 50000

    """
  stderr = "line 3: limit\nline 4: limit\n"
  expect_run(input, CommandResult { exit_code: 1, stdout, stderr })
}

test "example: refusals don't stop the run" with scenarios {
  input = """
    feed a 1
    stock a 5
    stock a 5 1.5
    stock a 0 100
    show a 100
    stock a 1 100
    move a a 1
    move a b 2
    show b 1

    """
  stdout = """
    error unknown-op
    error missing
    error malformed
    error range
    error no-pen
    ok 1 100
    error same-pen
    error too-few
    error no-pen

    """
  stderr = """
    line 1: unknown-op
    line 2: missing
    line 3: malformed
    line 4: range
    line 5: no-pen
    line 7: same-pen
    line 8: too-few
    line 9: no-pen

    """
  expect_run(input, CommandResult { exit_code: 1, stdout, stderr })
}

test "example: growth whose products exceed 64 bits" with scenarios {
  input = "stock a 5000000 10000\nstock a 5000000 30000\ngrow a 100000000000\nshow a 10000\n"
  stdout = """
    ok 5000000 50000000000
    ok 5000000 150000000000
    ok 10000000 300000000000
    10000 5000000 75000000000
    40000 5000000 225000000000
    total 10000000 300000000000

    """
  expect_run(input, CommandResult { stdout })
}

test "example: no input" with scenarios {
  input = ""
  stdout = ""
  expect_run(input, CommandResult { stdout })
}

test "example: plans and a harvest, at loads on either side of a catch's weight" with scenarios {
  input = """
    stock a 4 2000
    stock a 5 4000
    stock a 3 5000
    stock a 2 6000
    plan a 27999 4000 840
    plan a 28000 4000 840
    plan a 22999 4000 840
    harvest a 23000 4000 840
    show a 1000

    """
  stdout = """
    ok 4 8000
    ok 5 20000
    ok 3 15000
    ok 2 12000
    3000 3 10080
    4000 1 4200
    5000 1 5040
    gutted 5 19320
    ok 5 23000
    3000 3 10080
    4000 2 8400
    5000 1 5040
    gutted 6 23520
    ok 6 28000
    3000 2 6720
    4000 1 4200
    5000 1 5040
    gutted 4 15960
    ok 4 19000
    3000 3 10080
    4000 1 4200
    5000 1 5040
    gutted 5 19320
    ok 5 23000
    2000 4 8000
    4000 2 8000
    5000 2 10000
    6000 1 6000
    total 9 32000

    """
  expect_run(input, CommandResult { stdout })
}

test "example: gutted weights round halves up, and may be 0" with scenarios {
  input = """
    stock a 3 1998
    stock a 3 1999
    stock a 1 2001
    stock b 2 1
    harvest a 500000000000 1 500
    show a 1
    harvest b 2 1 499
    books b

    """
  stdout = """
    ok 3 5994
    ok 3 5997
    ok 1 2001
    ok 2 2
    0 3 2997
    1000 4 4001
    gutted 7 6998
    ok 7 13992
    total 0 0
    0 2 0
    gutted 2 0
    ok 2 2
    stocked 2 2
    gained 0 0
    in 0 0
    out 0 0
    dead 0 0
    harvested 2 2
    total 0 0

    """
  expect_run(input, CommandResult { stdout })
}

test "example: no eligible fish, or a catch of one that's too heavy" with scenarios {
  input = """
    stock a 1 1000
    stock a 1 3000
    stock a 1 5000
    harvest a 9000 5001 1000
    harvest a 2999 1 1000
    plan a 2999 1 1000
    harvest a 3000 1 1000
    harvest a 9000 5000 1000
    die a 1
    plan a 9000 1 1000
    books a

    """
  stdout = """
    ok 1 1000
    ok 1 3000
    ok 1 5000
    error too-few
    error too-few
    error too-few
    3000 1 3000
    gutted 1 3000
    ok 1 3000
    5000 1 5000
    gutted 1 5000
    ok 1 5000
    ok 1 1000
    error too-few
    stocked 3 9000
    gained 0 0
    in 0 0
    out 0 0
    dead 1 1000
    harvested 2 8000
    total 0 0

    """
  stderr = """
    line 4: too-few
    line 5: too-few
    line 6: too-few
    line 10: too-few

    """
  expect_run(input, CommandResult { exit_code: 1, stdout, stderr })
}

test "example: each pen's books, and the farm's" with scenarios {
  input = """
    stock a 6 1000
    stock a 4 2000
    grow a 14000
    die a 1
    grade a b 4000
    move a c 2
    merge c b
    plan b 9000 3000 900
    harvest b 9000 3000 900
    books a
    books b
    books c
    books

    """
  stdout = """
    ok 6 6000
    ok 4 8000
    ok 10 28000
    ok 1 2000
    ok 4 16000
    ok 2 4000
    ok 2 4000
    3000 2 7200
    gutted 2 7200
    ok 2 8000
    3000 2 7200
    gutted 2 7200
    ok 2 8000
    stocked 10 14000
    gained 0 14000
    in 0 0
    out 6 20000
    dead 1 2000
    harvested 0 0
    total 3 6000
    stocked 0 0
    gained 0 0
    in 6 20000
    out 0 0
    dead 0 0
    harvested 2 8000
    total 4 12000
    stocked 0 0
    gained 0 0
    in 2 4000
    out 2 4000
    dead 0 0
    harvested 0 0
    total 0 0
    stocked 10 14000
    gained 0 14000
    in 8 24000
    out 8 24000
    dead 1 2000
    harvested 2 8000
    total 7 18000

    """
  expect_run(input, CommandResult { stdout })
}

test "example: the new operations' refusals" with scenarios {
  input = """
    books
    harvest a 1 1
    harvest a 1 1 1 1
    plan a 0 1 84.0
    harvest a 500000000001 1 1
    plan a 1 50001 1
    harvest a 1 1 1001
    harvest a 1 1 0
    harvest a 1 1 1
    plan a 1 1 1
    books a
    books a b
    books a.b

    """
  stdout = """
    stocked 0 0
    gained 0 0
    in 0 0
    out 0 0
    dead 0 0
    harvested 0 0
    total 0 0
    error missing
    error malformed
    error malformed
    error range
    error range
    error range
    error range
    error no-pen
    error no-pen
    error no-pen
    error malformed
    error malformed

    """
  stderr = """
    line 2: missing
    line 3: malformed
    line 4: malformed
    line 5: range
    line 6: range
    line 7: range
    line 8: range
    line 9: no-pen
    line 10: no-pen
    line 11: no-pen
    line 12: malformed
    line 13: malformed

    """
  expect_run(input, CommandResult { exit_code: 1, stdout, stderr })
}

test "example: a refusal is never booked" with scenarios {
  input = """
    stock a 10000000 100
    stock b 1 50000
    merge b a
    stock a 1 1
    grow b 1
    die b 2
    move b c 2
    books c
    grade a c 101
    books c
    books

    """
  stdout = """
    ok 10000000 1000000000
    ok 1 50000
    error limit
    error limit
    error limit
    error too-few
    error too-few
    error no-pen
    ok 0 0
    stocked 0 0
    gained 0 0
    in 0 0
    out 0 0
    dead 0 0
    harvested 0 0
    total 0 0
    stocked 10000001 1000050000
    gained 0 0
    in 0 0
    out 0 0
    dead 0 0
    harvested 0 0
    total 10000001 1000050000

    """
  stderr = """
    line 3: limit
    line 4: limit
    line 5: limit
    line 6: too-few
    line 7: too-few
    line 8: no-pen

    """
  expect_run(input, CommandResult { exit_code: 1, stdout, stderr })
}

test "example: harvests of a full pen" with scenarios {
  input = """
    stock a 5000000 10000
    stock a 5000000 50000
    harvest a 299999999999 1 889
    stock a 9999999 50000
    harvest a 500000000000 50000 1000
    books a

    """
  stdout = """
    ok 5000000 50000000000
    ok 5000000 250000000000
    8000 5000000 44450000000
    44000 4999999 222249955550
    gutted 9999999 266699955550
    ok 9999999 299999950000
    ok 9999999 499999950000
    50000 10000000 500000000000
    gutted 10000000 500000000000
    ok 10000000 500000000000
    stocked 19999999 799999950000
    gained 0 0
    in 0 0
    out 0 0
    dead 0 0
    harvested 19999999 799999950000
    total 0 0

    """
  expect_run(input, CommandResult { stdout })
}

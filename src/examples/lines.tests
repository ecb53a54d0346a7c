// How input is read as lines and fields.

import server/scenarios { CommandResult }
import ../main { expect_run }

test "lines end in LF or CRLF, and blank ones are counted" with scenarios {
  expect_run("\r\nstock a 1 2\r\n \t\n\nshow b 1 \r\nshow a 1\r\n", CommandResult {
    exit_code: 1,
    stdout: "ok 1 2\nerror no-pen\n2 1 2\ntotal 1 2\n",
    stderr: "line 5: no-pen\n",
  })
}

test "a CR with no LF after it is part of a field" with scenarios {
  expect_run(each("stock a 1 2\r", "stock a 1 2\r\r\n"), CommandResult {
    exit_code: 1,
    stdout: "error malformed\n",
    stderr: "line 1: malformed\n",
  })
}

test "a byte-order mark is part of the first field" with scenarios {
  expect_run("\u{feff}stock a 1 2\n", CommandResult {
    exit_code: 1,
    stdout: "error unknown-op\n",
    stderr: "line 1: unknown-op\n",
  })
}

test "no input" with scenarios {
  input = ""
  stdout = ""
  expect_run(input, CommandResult { stdout })
}

test "a last line with no ending runs if nothing more was written" with scenarios {
  input = "stock a 2 100\r\nstock b 1000 45"
  stdout = "ok 2 200\nok 1000 45000\n"
  expect_run(input, CommandResult { stdout })
}

test "the driver's own answers and messages aren't operations" with scenarios {
  input = "stock a 1 1\nok 1 1\nerror unknown-op\nline 3: unknown-op\nshow a 1"
  stdout = """
    ok 1 1
    error unknown-op
    error unknown-op
    error unknown-op
    1 1 1
    total 1 1

    """
  stderr = "line 2: unknown-op\nline 3: unknown-op\nline 4: unknown-op\n"
  expect_run(input, CommandResult { exit_code: 1, stdout, stderr })
}

test "a name is case-sensitive text of up to 32 characters" with scenarios {
  input = """
    stock a 1 10
    stock A 2 20
    stock 007 3 30
    show 7 1
    stock xxxxxxxxxxxxxxxxxxxxxxxxxxxxxxxx 4 40
    stock xxxxxxxxxxxxxxxxxxxxxxxxxxxxxxxxx 4 40
    merge A N-1_b
    show a 100
    show N-1_b 100

    """
  stdout = """
    ok 1 10
    ok 2 40
    ok 3 90
    error no-pen
    ok 4 160
    error malformed
    ok 2 40
    0 1 10
    total 1 10
    0 2 40
    total 2 40

    """
  stderr = "line 4: no-pen\nline 6: malformed\n"
  expect_run(input, CommandResult { exit_code: 1, stdout, stderr })
}

test "blanks and leading zeros are ignored, but capitals, signs and a lone CR aren't"
    with scenarios {
  input = "\r\n \t\n\t stock \ta  0000000000000000000000002\t0150 \t\r\n"
    + "\nshow a 0100\nSTOCK a 1 1\ndie a +1\ndie a 1\r"
  stdout = """
    ok 2 300
    100 2 300
    total 2 300
    error unknown-op
    error malformed
    error malformed

    """
  stderr = "line 6: unknown-op\nline 7: malformed\nline 8: malformed\n"
  expect_run(input, CommandResult { exit_code: 1, stdout, stderr })
}

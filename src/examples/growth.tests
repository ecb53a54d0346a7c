// `grow`.

import server/scenarios { CommandResult }
import ../main { expect_run }

test "growth splits a class" with scenarios {
  input = "stock a 3 100\nstock a 1 200\ngrow a 17\nshow a 1\n"
  stdout = "ok 3 300\nok 1 200\nok 4 517\n103 2 206\n104 1 104\n207 1 207\ntotal 4 517\n"
  expect_run(input, CommandResult { stdout })
}

test "growth whose products exceed 64 bits" with scenarios {
  input = "stock a 5000000 10000\nstock a 5000000 30000\ngrow a 100000000000\nshow a 10000\n"
  stdout = """
    ok 5000000 50000000000
    ok 5000000 150000000000
    ok 10000000 300000000000
    10000 5000000 75000000000
    40000 5000000 225000000000
    total 10000000 300000000000

    """
  expect_run(input, CommandResult { stdout })
}

test "a fish whose share is under half a gram misses each small gain" with scenarios {
  input = """
    stock a 1 100
    stock a 1000 5000
    grow a 20000
    grow a 20000
    grow a 20000
    show a 1
    stock b 1 100
    stock b 1000 5000
    grow b 60000
    show b 1

    """
  stdout = """
    ok 1 100
    ok 1000 5000000
    ok 1001 5020100
    ok 1001 5040100
    ok 1001 5060100
    100 1 100
    5060 1000 5060000
    total 1001 5060100
    ok 1 100
    ok 1000 5000000
    ok 1001 5060100
    101 1 101
    5059 1 5059
    5060 999 5054940
    total 1001 5060100

    """
  expect_run(input, CommandResult { stdout })
}

test "small gains can round in one fish's favor each time" with scenarios {
  input = """
    stock a 1000 100
    stock a 1 150
    grow a 400
    grow a 400
    grow a 400
    show a 150
    stock b 1000 100
    stock b 1 150
    grow b 1200
    show b 150

    """
  stdout = """
    ok 1000 100000
    ok 1 150
    ok 1001 100550
    ok 1001 100950
    ok 1001 101350
    0 1000 101197
    150 1 153
    total 1001 101350
    ok 1000 100000
    ok 1 150
    ok 1001 101350
    0 1000 101198
    150 1 152
    total 1001 101350

    """
  expect_run(input, CommandResult { stdout })
}

test "growth joins classes, and stops at 50,000 g" with scenarios {
  input = """
    stock a 2 100
    stock a 1 101
    grow a 1
    show a 1
    stock b 2 49999
    grow b 3
    grow b 1
    show b 50000
    stock c 2 49999
    grow c 2
    show c 50000

    """
  stdout = """
    ok 2 200
    ok 1 101
    ok 3 302
    100 1 100
    101 2 202
    total 3 302
    ok 2 99998
    error limit
    ok 2 99999
    0 1 49999
    50000 1 50000
    total 2 99999
    ok 2 99998
    ok 2 100000
    50000 2 100000
    total 2 100000

    """
  stderr = "line 6: limit\n"
  expect_run(input, CommandResult { exit_code: 1, stdout, stderr })
}

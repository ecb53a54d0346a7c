// `harvest` and `plan`.

import server/scenarios { CommandResult }
import ../main { expect_run }

test "plans and a harvest, at loads on either side of a catch's weight" with scenarios {
  input = """
    stock a 4 2000
    stock a 5 4000
    stock a 3 5000
    stock a 2 6000
    plan a 27999 4000 840
    plan a 28000 4000 840
    plan a 22999 4000 840
    harvest a 23000 4000 840
    show a 1000

    """
  stdout = """
    ok 4 8000
    ok 5 20000
    ok 3 15000
    ok 2 12000
    3000 3 10080
    4000 1 4200
    5000 1 5040
    gutted 5 19320
    ok 5 23000
    3000 3 10080
    4000 2 8400
    5000 1 5040
    gutted 6 23520
    ok 6 28000
    3000 2 6720
    4000 1 4200
    5000 1 5040
    gutted 4 15960
    ok 4 19000
    3000 3 10080
    4000 1 4200
    5000 1 5040
    gutted 5 19320
    ok 5 23000
    2000 4 8000
    4000 2 8000
    5000 2 10000
    6000 1 6000
    total 9 32000

    """
  expect_run(input, CommandResult { stdout })
}

test "gutted weights round halves up, and may be 0" with scenarios {
  input = """
    stock a 3 1998
    stock a 3 1999
    stock a 1 2001
    stock b 2 1
    harvest a 500000000000 1 500
    show a 1
    harvest b 2 1 499
    books b

    """
  stdout = """
    ok 3 5994
    ok 3 5997
    ok 1 2001
    ok 2 2
    0 3 2997
    1000 4 4001
    gutted 7 6998
    ok 7 13992
    total 0 0
    0 2 0
    gutted 2 0
    ok 2 2
    stocked 2 2
    gained 0 0
    in 0 0
    out 0 0
    dead 0 0
    harvested 2 2
    total 0 0

    """
  expect_run(input, CommandResult { stdout })
}

test "a batch grows and is harvested in two sale sizes" with scenarios {
  input = """
    smolt a 150000 100 36
    show a 10
    grow a 735000000
    harvest a 200000000 5000 840
    books a

    """
  stdout = """
    ok 150000 15000000
    60 2301 154933
    70 12600 947738
    80 23558 1999691
    90 34514 3270614
    100 35610 3712206
    110 24653 2813729
    120 13696 1696112
    130 3068 404977
    total 150000 15000000
    ok 150000 750000000
    4000 27941 127081584
    5000 7773 40916988
    gutted 35714 167998572
    ok 35714 199998300
    stocked 150000 15000000
    gained 0 735000000
    in 0 0
    out 0 0
    dead 0 0
    harvested 35714 199998300
    total 114286 550001700

    """
  expect_run(input, CommandResult { stdout })
}

test "harvests of a full pen" with scenarios {
  input = """
    stock a 5000000 10000
    stock a 5000000 50000
    harvest a 299999999999 1 889
    stock a 9999999 50000
    harvest a 500000000000 50000 1000
    books a

    """
  stdout = """
    ok 5000000 50000000000
    ok 5000000 250000000000
    8000 5000000 44450000000
    44000 4999999 222249955550
    gutted 9999999 266699955550
    ok 9999999 299999950000
    ok 9999999 499999950000
    50000 10000000 500000000000
    gutted 10000000 500000000000
    ok 10000000 500000000000
    stocked 19999999 799999950000
    gained 0 0
    in 0 0
    out 0 0
    dead 0 0
    harvested 19999999 799999950000
    total 0 0

    """
  expect_run(input, CommandResult { stdout })
}

test "no eligible fish, or a catch of one that's too heavy" with scenarios {
  input = """
    stock a 1 1000
    stock a 1 3000
    stock a 1 5000
    harvest a 9000 5001 1000
    harvest a 2999 1 1000
    plan a 2999 1 1000
    harvest a 3000 1 1000
    harvest a 9000 5000 1000
    die a 1
    plan a 9000 1 1000
    books a

    """
  stdout = """
    ok 1 1000
    ok 1 3000
    ok 1 5000
    error too-few
    error too-few
    error too-few
    3000 1 3000
    gutted 1 3000
    ok 1 3000
    5000 1 5000
    gutted 1 5000
    ok 1 5000
    ok 1 1000
    error too-few
    stocked 3 9000
    gained 0 0
    in 0 0
    out 0 0
    dead 1 1000
    harvested 2 8000
    total 0 0

    """
  stderr = """
    line 4: too-few
    line 5: too-few
    line 6: too-few
    line 10: too-few

    """
  expect_run(input, CommandResult { exit_code: 1, stdout, stderr })
}

test "an empty farm's books, and the refusals of harvest, plan and books" with scenarios {
  input = """
    books
    harvest a 1 1
    harvest a 1 1 1 1
    plan a 0 1 84.0
    harvest a 500000000001 1 1
    plan a 1 50001 1
    harvest a 1 1 1001
    harvest a 1 1 0
    harvest a 1 1 1
    plan a 1 1 1
    books a
    books a b
    books a.b

    """
  stdout = """
    stocked 0 0
    gained 0 0
    in 0 0
    out 0 0
    dead 0 0
    harvested 0 0
    total 0 0
    error missing
    error malformed
    error malformed
    error range
    error range
    error range
    error range
    error no-pen
    error no-pen
    error no-pen
    error malformed
    error malformed

    """
  stderr = """
    line 2: missing
    line 3: malformed
    line 4: malformed
    line 5: range
    line 6: range
    line 7: range
    line 8: range
    line 9: no-pen
    line 10: no-pen
    line 11: no-pen
    line 12: malformed
    line 13: malformed

    """
  expect_run(input, CommandResult { exit_code: 1, stdout, stderr })
}

test "one more gram of load can change which fish are caught" with scenarios {
  input = """
    stock a 1 1000
    stock a 1 3000
    stock a 1 5000
    plan a 5999 1 1000
    harvest a 6000 1 1000
    show a 1000

    """
  stdout = """
    ok 1 1000
    ok 1 3000
    ok 1 5000
    3000 1 3000
    gutted 1 3000
    ok 1 3000
    1000 1 1000
    5000 1 5000
    gutted 2 6000
    ok 2 6000
    3000 1 3000
    total 1 3000

    """
  expect_run(input, CommandResult { stdout })
}

test "sale sizes are the histogram's bins at full yield, and one bin at the least" with scenarios {
  input = """
    stock a 2 499
    stock a 3 500
    stock a 1 999
    stock a 1 1000
    stock a 1 50000
    show a 1000
    plan a 60000 1 1000
    plan a 60000 1 1

    """
  stdout = """
    ok 2 998
    ok 3 1500
    ok 1 999
    ok 1 1000
    ok 1 50000
    0 6 3497
    1000 1 1000
    50000 1 50000
    total 8 54497
    0 6 3497
    1000 1 1000
    50000 1 50000
    gutted 8 54497
    ok 8 54497
    0 8 55
    gutted 8 55
    ok 8 54497

    """
  expect_run(input, CommandResult { stdout })
}

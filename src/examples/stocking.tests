// `stock` and `smolt`.

import server/scenarios { CommandResult }
import ../main { expect_run }

test "stocked fish are shown in bins" with scenarios {
  input = "stock a 10 100\nstock a 5 250\n\nstock a 2 199\nshow a 100\n"
  stdout = "ok 10 1000\nok 5 1250\nok 2 398\n100 12 1398\n200 5 1250\ntotal 17 2648\n"
  expect_run(input, CommandResult { stdout })
}

test "a batch is stocked and booked" with scenarios {
  input = """
    smolt a 9 100 2
    show a 1
    books a

    """
  stdout = """
    ok 9 900
    98 1 98
    99 2 198
    100 3 300
    101 2 202
    102 1 102
    total 9 900
    stocked 9 900
    gained 0 0
    in 0 0
    out 0 0
    dead 0 0
    harvested 0 0
    total 9 900

    """
  expect_run(input, CommandResult { stdout })
}

test "batches with fewer fish than sizes" with scenarios {
  input = """
    smolt a 5 100 2
    show a 1
    smolt b 1 250 40
    show b 1
    smolt c 2 10 4
    show c 1

    """
  stdout = """
    ok 5 500
    98 1 98
    99 1 99
    100 1 100
    101 1 101
    102 1 102
    total 5 500
    ok 1 250
    250 1 250
    total 1 250
    ok 2 20
    9 1 9
    11 1 11
    total 2 20

    """
  expect_run(input, CommandResult { stdout })
}

test "a batch joins the fish in its pen" with scenarios {
  input = """
    stock a 5 100
    stock a 2 300
    smolt a 8 101 1
    show a 1
    smolt a 4 100 1
    show a 1
    books

    """
  stdout = """
    ok 5 500
    ok 2 600
    ok 8 808
    100 7 700
    101 4 404
    102 2 204
    300 2 600
    total 15 1908
    ok 4 400
    99 1 99
    100 9 900
    101 5 505
    102 2 204
    300 2 600
    total 19 2308
    stocked 19 2308
    gained 0 0
    in 0 0
    out 0 0
    dead 0 0
    harvested 0 0
    total 19 2308

    """
  expect_run(input, CommandResult { stdout })
}

test "a batch is answered and booked as what its fish weigh" with scenarios {
  input = "smolt a 2 100 1\nshow a 1\nsmolt b 150000 100 39\nbooks\n"
  stdout = """
    ok 2 199
    99 1 99
    100 1 100
    total 2 199
    ok 150000 14999990
    stocked 150002 15000189
    gained 0 0
    in 0 0
    out 0 0
    dead 0 0
    harvested 0 0
    total 150002 15000189

    """
  expect_run(input, CommandResult { stdout })
}

test "a full pen from one wide batch" with scenarios {
  input = """
    smolt a 10000000 25001 24998
    show a 10000
    books

    """
  stdout = """
    ok 10000000 250010000000
    0 799664 5331359853
    10000 2399792 37329120040
    20000 3600128 90002000128
    30000 2400272 82674880024
    40000 800144 34672639955
    total 10000000 250010000000
    stocked 10000000 250010000000
    gained 0 0
    in 0 0
    out 0 0
    dead 0 0
    harvested 0 0
    total 10000000 250010000000

    """
  expect_run(input, CommandResult { stdout })
}

test "the ends of a batch's range" with scenarios {
  input = """
    smolt a 4 2 1
    smolt b 4 49999 1
    show a 1
    show b 1
    smolt c 1 2 2
    smolt c 1 49999 2
    smolt c 4 100 0
    smolt c 0 100 1
    smolt c 10000001 100 1
    smolt c 4 100 99999999999999999999
    show c 1

    """
  stdout = """
    ok 4 8
    ok 4 199996
    1 1 1
    2 2 4
    3 1 3
    total 4 8
    49998 1 49998
    49999 2 99998
    50000 1 50000
    total 4 199996
    error range
    error range
    error range
    error range
    error range
    error range
    error no-pen

    """
  stderr = """
    line 5: range
    line 6: range
    line 7: range
    line 8: range
    line 9: range
    line 10: range
    line 11: no-pen

    """
  expect_run(input, CommandResult { exit_code: 1, stdout, stderr })
}

test "a batch's refusals come in order" with scenarios {
  input = """
    smolt a 9 100
    smolt a 9 100 2 1
    smolt a.b 9 100 0
    smolt a 0 100 -2
    stock a 9 100 2
    stock a 9999992 500
    smolt a 9 100 2
    smolt a 9 100 100
    smolt a 8 100 1
    show a 1
    books a

    """
  stdout = """
    error missing
    error malformed
    error malformed
    error malformed
    error malformed
    ok 9999992 4999996000
    error limit
    error range
    ok 8 800
    99 2 198
    100 4 400
    101 2 202
    500 9999992 4999996000
    total 10000000 4999996800
    stocked 10000000 4999996800
    gained 0 0
    in 0 0
    out 0 0
    dead 0 0
    harvested 0 0
    total 10000000 4999996800

    """
  stderr = """
    line 1: missing
    line 2: malformed
    line 3: malformed
    line 4: malformed
    line 5: malformed
    line 7: limit
    line 8: range

    """
  expect_run(input, CommandResult { exit_code: 1, stdout, stderr })
}

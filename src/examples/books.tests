// `books`.

import server/scenarios { CommandResult }
import ../main { expect_run }

test "each pen's books, and the farm's" with scenarios {
  input = """
    stock a 6 1000
    stock a 4 2000
    grow a 14000
    die a 1
    grade a b 4000
    move a c 2
    merge c b
    plan b 9000 3000 900
    harvest b 9000 3000 900
    books a
    books b
    books c
    books

    """
  stdout = """
    ok 6 6000
    ok 4 8000
    ok 10 28000
    ok 1 2000
    ok 4 16000
    ok 2 4000
    ok 2 4000
    3000 2 7200
    gutted 2 7200
    ok 2 8000
    3000 2 7200
    gutted 2 7200
    ok 2 8000
    stocked 10 14000
    gained 0 14000
    in 0 0
    out 6 20000
    dead 1 2000
    harvested 0 0
    total 3 6000
    stocked 0 0
    gained 0 0
    in 6 20000
    out 0 0
    dead 0 0
    harvested 2 8000
    total 4 12000
    stocked 0 0
    gained 0 0
    in 2 4000
    out 2 4000
    dead 0 0
    harvested 0 0
    total 0 0
    stocked 10 14000
    gained 0 14000
    in 8 24000
    out 8 24000
    dead 1 2000
    harvested 2 8000
    total 7 18000

    """
  expect_run(input, CommandResult { stdout })
}

test "the same transfers in another order give the same books" with scenarios {
  input = """
    stock a 4 100
    move a b 1
    move b a 1
    merge a b
    merge b a
    books a
    stock c 4 100
    merge c d
    merge d c
    move c d 1
    move d c 1
    books c

    """
  stdout = """
    ok 4 400
    ok 1 100
    ok 1 100
    ok 4 400
    ok 4 400
    stocked 4 400
    gained 0 0
    in 5 500
    out 5 500
    dead 0 0
    harvested 0 0
    total 4 400
    ok 4 400
    ok 4 400
    ok 4 400
    ok 1 100
    ok 1 100
    stocked 4 400
    gained 0 0
    in 5 500
    out 5 500
    dead 0 0
    harvested 0 0
    total 4 400

    """
  expect_run(input, CommandResult { stdout })
}

fn run_alone(line: [u8]) -> Text {
  var farm = Farm()
  run(edit farm, line)
}

test "each operation gets its fields in order" {
  var farm = Farm()
  expect run(edit farm, "stock a 4 100") == "ok 4 400\n"
  expect run(edit farm, "grow a 2") == "ok 4 402\n"
  expect run(edit farm, "grade a b 101") == "ok 2 202\n"
  expect run(edit farm, "move a b 1") == "ok 1 100\n"
  expect run(edit farm, "die b 1") == "ok 1 101\n"
  expect run(edit farm, "merge a b") == "ok 1 100\n"
  expect run(edit farm, "show b 1") == "100 2 200\n101 1 101\ntotal 3 301\n"
  expect run(edit farm, "plan b 300 101 500") == "0 1 51\ngutted 1 51\nok 1 101\n"
  expect run(edit farm, "harvest b 300 101 500") == "0 1 51\ngutted 1 51\nok 1 101\n"
}

test "only spaces and tabs separate fields" {
  expect run_alone(" \tstock  a\t\t2 \t3 \t") == "ok 2 6\n"
  expect run_alone(each("", " \t ")) == ""
  for other in [u8(0), 11, 12, 13] {
    expect run_alone([other]) fails :unknown_op
    expect run_alone(concat(["stock a 2", [other], "3"])) fails :missing
  }
}

test "a number is any count of digits, and nothing else" {
  zeros = "0".repeat(100)
  expect run_alone("stock a {zeros}2 03") == "ok 2 6\n"
  expect run_alone("stock a {zeros} 3") fails :range
  expect run_alone("stock a 2{zeros} 3") fails :range
  expect run_alone("stock a 18446744073709551617 3") fails :range
  for bad in ["+1", "-1", "1.0", "1_0", "1e3", "0x1", "١", "99999999999999999999x"] {
    expect run_alone("stock a {bad} 3") fails :malformed
  }
}

test "the first refusal in the spec's list wins, whichever field it's in" {
  expect run_alone(each("Stock a 1 1", "feed")) fails :unknown_op
  expect run_alone(each("merge", "stock ! x")) fails :missing
  expect run_alone("stock a 0 1 1") fails :malformed
  expect run_alone("stock a 99999999999999999999 x") fails :malformed
  expect run_alone("move a ! 99999999999999999999") fails :malformed
  expect run_alone("move a a 99999999999999999999") fails :range
}

test "a byte that isn't UTF-8 spoils just its own field" {
  expect run_alone(concat(["show", [0xff], " a 1"])) fails :unknown_op
  expect run_alone(concat(["show a", [0xff]])) fails :missing
  expect run_alone(concat(["show a", [0xe2], " 1"])) fails :malformed
}

test "each operation refuses a field too few, and any too many" {
  lines = [
    "stock a 1 1", "grow a 1", "move a b 1", "die a 1", "grade a b 1", "merge a b", "show a 1",
    "harvest a 1 1 1", "plan a 1 1 1", "smolt a 1 2 1",
  ]
  for line in lines {
    expect run_alone(line[..line.size - 1]) fails :missing
    expect run_alone("{line} 1") fails :malformed
    expect run_alone("{line} 1 1 1 1") fails :malformed
  }
}

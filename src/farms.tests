test "a pen is stocked, grows, dies out and remains" {
  var farm = Farm()
  expect farm.stock("a", 3, 100) == Totals { fish: 3, grams: 300 }
  expect farm.stock("a", 1, 200) == Totals { fish: 1, grams: 200 }
  expect farm.grow("a", 17) == Totals { fish: 4, grams: 517 }
  expect farm.die("a", 5) fails :too_few
  expect farm.die("a", 4) == Totals { fish: 4, grams: 517 }
  expect farm.grow("a", 1) fails :too_few
  expect farm.show("a", 1).total == Totals { fish: 0, grams: 0 }
}

test "a name has 1 to 32 letters, digits, hyphens and underscores" {
  expect is_name(each("a", "-", "007", "azAZ09-_"))
  expect not is_name(each("", "a b", "a.b", "å", "@", "[", "`", "/", ":"))
  expect is_name("x".repeat(32)) and not is_name("x".repeat(33))
}

test "names are case-sensitive" {
  var farm = Farm()
  _ = farm.stock("a", 1, 1)
  expect farm.show("A", 1) fails :no_pen
}

test "a bad name comes before a bad number, and that before an absent pen" {
  var farm = Farm()
  expect farm.stock("", 0, 0) fails :malformed
  expect farm.grow("", 0) fails :malformed
  expect farm.die("", 0) fails :malformed
  expect farm.show("", 0) fails :malformed

  outside = each(Int.min_value(), -1, 0, Int.max_value())
  expect farm.stock("a", outside, 1) fails :range
  expect farm.stock("a", 1, outside) fails :range
  expect farm.grow("a", outside) fails :range
  expect farm.die("a", outside) fails :range
  expect farm.show("a", outside) fails :range
  expect farm == Farm()
}

test "each number's range ends where the spec says" {
  var farm = Farm()
  expect farm.grow("a", 500_000_000_001) fails :range
  expect farm.grow("a", 500_000_000_000) fails :no_pen
  expect farm.die("a", 10_000_001) fails :range
  expect farm.die("a", 10_000_000) fails :no_pen
  expect farm.show("a", 50_001) fails :range
  expect farm.show("a", 50_000) fails :no_pen
  expect farm.stock("a", 10_000_001, 1) fails :range
  expect farm.stock("a", 1, 50_001) fails :range
  expect farm.stock("a", 10_000_000, 50_000).grams == 500_000_000_000
  expect farm.stock("a", 1, 1) fails :limit
  expect farm.grow("a", 1) fails :limit
}

test "fish are moved, graded and merged" {
  var farm = Farm()
  for (count, weight) in [(5, 100), (3, 200), (2, 300)] { _ = farm.stock("a", count, weight) }
  expect farm.move("a", "b", 5) == Totals { fish: 5, grams: 800 }
  expect farm.grade("a", "b", 200) == Totals { fish: 3, grams: 700 }
  expect farm.merge("b", "a") == Totals { fish: 8, grams: 1500 }
  expect farm.show("a", 1).total == Totals { fish: 10, grams: 1700 }
  expect farm.show("b", 1).total == Totals { fish: 0, grams: 0 }
}

test "a transfer of no fish still creates its destination" {
  var farm = Farm()
  _ = farm.stock("a", 1, 100)
  expect farm.grade("a", "b", 50_000) == Totals { fish: 0, grams: 0 }
  expect farm.merge("b", "c") == Totals { fish: 0, grams: 0 }
  expect farm.pens.keys() == ["a", "b", "c"]
}

test "a transfer gets the first refusal that applies, and then changes nothing" {
  var farm = Farm()
  _ = farm.stock("a", 1, 100)
  _ = farm.stock("full", 10_000_000, 100)
  before = farm

  expect farm.move("x", "", 0) fails :malformed
  expect farm.move("", "x", 0) fails :malformed
  expect farm.grade("x", "", 0) fails :malformed
  expect farm.grade("", "x", 0) fails :malformed
  expect farm.merge("x", "") fails :malformed
  expect farm.merge("", "x") fails :malformed
  expect farm.move("x", "x", 10_000_001) fails :range
  expect farm.grade("x", "x", 50_001) fails :range
  expect farm.move("x", "x", 2) fails :no_pen
  expect farm.move("a", "a", 2) fails :same_pen
  expect farm.move("a", "new", 2) fails :too_few
  expect farm.move("a", "full", 2) fails :too_few
  expect farm.move("a", "full", 1) fails :limit
  expect farm.grade("a", "full", 1) fails :limit
  expect farm.merge("a", "full") fails :limit
  expect farm == before
}

test "a plan is the harvest's answer, and only the harvest removes the fish" {
  var farm = Farm()
  _ = farm.stock("a", 3, 4000)
  before = farm
  planned = farm.plan("a", 12_000, 4000, 840)
  expect farm == before
  expect planned.live == Totals { fish: 3, grams: 12_000 }
  expect planned.gutted.total == Totals { fish: 3, grams: 10_080 }
  expect farm.harvest("a", 12_000, 4000, 840) == planned
  expect farm.show("a", 1).total == Totals { fish: 0, grams: 0 }
}

test "a harvest or a plan gets the first refusal that applies, and then changes nothing" {
  var farm = Farm()
  _ = farm.stock("a", 1, 100)
  before = farm

  outside = each(Int.min_value(), -1, 0, Int.max_value())
  cases: List<(Str, Int, Int, Int, Refusal)> = [
    ("", 0, 0, 0, :malformed),
    ("x", outside, 1, 1, :range),
    ("x", 1, outside, 1, :range),
    ("x", 1, 1, outside, :range),
    ("x", 500_000_000_001, 1, 1, :range),
    ("x", 1, 50_001, 1, :range),
    ("x", 1, 1, 1001, :range),
    ("x", 500_000_000_000, 50_000, 1000, :no_pen),
    ("a", 99, 1, 1, :too_few),
    ("a", 100, 101, 1, :too_few),
  ]
  for (name, load, cut, yield, due) in cases {
    expect farm.plan(name, load, cut, yield) fails due
    expect farm.harvest(name, load, cut, yield) fails due
  }

  expect farm == before
}

test "a pen's books outlast its fish, and a refusal or a plan isn't booked" {
  var farm = Farm()
  _ = farm.stock("a", 2, 100)
  _ = farm.harvest("a", 200, 1, 500)
  _ = farm.stock("a", 1, 300)
  _ = farm.plan("a", 300, 1, 500)
  expect farm.die("a", 2) fails :too_few

  Books { stocked, harvested, dead, total, .. } = farm.books("a")
  expect [stocked, harvested, dead, total].map(sum => "{sum.fish} {sum.grams}")
    == ["3 500", "2 200", "0 0", "1 300"]
  expect farm.all_books() == farm.books("a")
  expect farm.books("") fails :malformed
  expect farm.books("b") fails :no_pen
}

test "a batch that rounding leaves light is answered and booked as what it weighs" {
  var farm = Farm()
  expect farm.smolt("a", 2, 100, 1) == Totals { fish: 2, grams: 199 }
  expect farm.show("a", 1).total == Totals { fish: 2, grams: 199 }
  expect farm.die("a", 2) == Totals { fish: 2, grams: 199 }

  Books { stocked, total, .. } = farm.books("a")
  expect [stocked, total].map(sum => "{sum.fish} {sum.grams}") == ["2 199", "0 0"]
  expect farm.smolt("b", 150_000, 100, 39) == Totals { fish: 150_000, grams: 14_999_990 }
}

test "a batch gets the first refusal that applies, and then changes nothing" {
  var farm = Farm()
  _ = farm.stock("full", 10_000_000, 100)
  before = farm

  expect farm.smolt("", 0, 0, 0) fails :malformed
  outside = each(Int.min_value(), -1, 0, Int.max_value())
  for name in ["new", "full"] {
    expect farm.smolt(name, outside, 100, 1) fails :range
    expect farm.smolt(name, 1, outside, 1) fails :range
    expect farm.smolt(name, 1, 100, outside) fails :range
    expect farm.smolt(name, 10_000_001, 100, 1) fails :range
    expect farm.smolt(name, 1, 25_000, 25_000) fails :range
    expect farm.smolt(name, 1, 25_002, 24_999) fails :range
  }

  expect farm.smolt("full", 1, 100, 1) fails :limit
  expect farm == before
}

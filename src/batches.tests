// Returns a batch's (weight, count) pairs.
fn pairs_in(count: Count, middle: Weight, spread: Spread) -> List<(Int, Int)> {
  smolt = batch(count, middle, spread) else panic("the weights are out of range")
  smolt.classes.map(class => (Int(class.weight), Int(class.count)))
}

test "a batch has most fish at its middle, and fewer toward each end" {
  expect pairs_in(9, 100, 2) == [(98, 1), (99, 2), (100, 3), (101, 2), (102, 1)]
}

test "a weight may get no fish" {
  expect pairs_in(1, 250, 40) == [(250, 1)]
  expect pairs_in(2, 10, 4) == [(9, 1), (11, 1)]
}

test "a half goes to the lighter weight, on both sides of the middle" {
  expect pairs_in(2, 100, 1) == [(99, 1), (100, 1)]
  expect pairs_in(8, 100, 3) == [(97, 1), (98, 1), (99, 1), (100, 2), (101, 2), (102, 1)]
}

test "both ends have to be from 1 to 50,000 g, even if they get no fish" {
  expect pairs_in(4, 2, 1) == [(1, 1), (2, 2), (3, 1)]
  expect pairs_in(4, 49_999, 1) == [(49_998, 1), (49_999, 2), (50_000, 1)]
  expect batch(1, each(2, 49_999), 2) is none
  expect batch(1, each(25_000, 25_001), 25_000) is none
}

test "a spread of 2.4 standard deviations gives about that standard deviation" {
  squares = pairs_in(150_000, 100, 36).sum(((weight, count)) => count * (weight - 100).pow(2))
  expect (F64(squares) / 150_000.0).sqrt().to_fixed(1) == "15.1"
}

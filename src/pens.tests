import ./helpers { pen_of }

fn Pen.pairs(self) -> List<(Int, Int)> {
  @classes.map(class => (Int(class.weight), Int(class.count)))
}

test "classes are in ascending weight, and equal weights join" {
  pen = pen_of([(200, 1), (100, 2), (300, 3), (200, 4), (150, 1)])
  expect pen.pairs() == [(100, 2), (150, 1), (200, 5), (300, 3)]
  expect pen.totals() == Totals { fish: 11, grams: 2250 }
}

test "a pen holds ten million fish and no more" {
  var pen = pen_of([(50_000, 9_999_999), (50_000, 1)])
  expect not pen.stock(1, 1)
  expect pen.totals() == Totals { fish: 10_000_000, grams: 500_000_000_000 }
}

test "split takes each class's share" {
  expect split(pen_of([(100, 5), (200, 3), (300, 2)]), 5) == Split {
    taken: pen_of([(100, 3), (200, 1), (300, 1)]),
    remaining: pen_of([(100, 2), (200, 2), (300, 1)]),
  }
}

test "split leaves no empty class" {
  pen = pen_of([(100, 1), (200, 1)])
  expect split(pen, 1) == Split { taken: pen_of([(100, 1)]), remaining: pen_of([(200, 1)]) }
  expect split(pen, 2) == Split { taken: pen, remaining: Pen() }
}

test "split refuses a count that isn't from 1 to the pen's fish" {
  expect split(pen_of([(100, 2)]), each(Int.min_value(), -1, 0, 3, Int.max_value())) is none
  expect split(Pen(), each(0, 1)) is none
}

test "combine interleaves the classes, and joins equal weights" {
  a = pen_of([(100, 1), (300, 2), (400, 3)])
  b = pen_of([(200, 4), (300, 5)])
  expect combine(a, b) == pen_of([(100, 1), (200, 4), (300, 7), (400, 3)])
  expect combine(b, a) == combine(a, b)
  expect combine(a, Pen()) == a
}

test "combine fills a pen to the limit and no further" {
  nearly_full = pen_of([(100, 9_999_999)])
  expect combine(nearly_full, pen_of([(100, 1)])) == pen_of([(100, 10_000_000)])
  expect combine(nearly_full, pen_of([(200, 2)])) is none
}

test "a fish that weighs just the cut goes with the rest" {
  expect sieve(pen_of([(2999, 4), (3000, 3), (4500, 1)]), 3000)
    == Sieved { below: pen_of([(2999, 4)]), rest: pen_of([(3000, 3), (4500, 1)]) }
}

test "either side of a sieve may be empty" {
  pen = pen_of([(100, 1), (200, 2)])
  expect sieve(pen, 100) == Sieved { below: Pen(), rest: pen }
  expect sieve(pen, 201) == Sieved { below: pen, rest: Pen() }
}

test "growth that doesn't divide evenly splits a class" {
  expect grow(pen_of([(100, 3), (200, 1)]), 17) == pen_of([(103, 2), (104, 1), (207, 1)])
}

test "classes that grow to the same weight join" {
  expect grow(pen_of([(100, 2), (101, 1)]), 1) == pen_of([(100, 1), (101, 2)])
}

test "an empty pen can't grow" { expect grow(Pen(), each(1, 500_000_000_000)) is none }

test "a fish may grow to 50,000 g, and not one gram more" {
  pen = pen_of([(1, 10_000_000)])
  expect grow(pen, 499_990_000_000) == pen_of([(50_000, 10_000_000)])
  expect grow(pen, 499_990_000_001) is none
  expect grow(pen_of([(1, 1)]), 500_000_000_000) is none
}

test "a histogram has only the bins that hold fish" {
  expect histogram(pen_of([(99, 1), (100, 10), (199, 2), (400, 5)]), 100) == Histogram {
    bins: [
      Bin { low: 0, fish: 1, grams: 99 },
      Bin { low: 100, fish: 12, grams: 1398 },
      Bin { low: 400, fish: 5, grams: 2000 },
    ],
    total: Totals { fish: 18, grams: 3497 },
  }

  expect histogram(Pen(), 1) == Histogram { bins: [], total: Totals { fish: 0, grams: 0 } }
}

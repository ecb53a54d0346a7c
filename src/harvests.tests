import ./helpers { pen_of }
import ./pens { Bin }

test "a boatload is the largest catch that fits, of the fish at the cut or above" {
  pen = pen_of([(2000, 4), (4000, 5), (5000, 3), (6000, 2)])
  expect boatload(pen, each(23_000, 27_999), 4000) == Split {
    taken: pen_of([(4000, 3), (5000, 1), (6000, 1)]),
    remaining: pen_of([(2000, 4), (4000, 2), (5000, 2), (6000, 1)]),
  }

  expect boatload(pen, 22_999, 4000)?.taken == pen_of([(4000, 2), (5000, 1), (6000, 1)])
  expect boatload(pen, 28_000, 4000)?.taken == pen_of([(4000, 3), (5000, 2), (6000, 1)])
}

test "a boat with room takes all the eligible fish, and no others" {
  pen = pen_of([(2999, 4), (3000, 2)])
  load = each(6000, 500_000_000_000)
  expect boatload(pen, load, 3000)
    == Split { taken: pen_of([(3000, 2)]), remaining: pen_of([(2999, 4)]) }
}

test "there's no boatload if no fish is eligible" {
  expect boatload(Pen(), 500_000_000_000, 1) is none
  expect boatload(pen_of([(49_999, 5)]), 500_000_000_000, 50_000) is none
}

test "there's no boatload if the catch of one is too heavy, though a lighter fish would fit" {
  pen = pen_of([(1000, 1), (3000, 1), (5000, 1)])
  expect boatload(pen, 2999, 1) is none
  expect boatload(pen, 3000, 1)?.taken == pen_of([(3000, 1)])
}

test "one more fish can change which fish are caught" {
  pen = pen_of([(1, 1), (49_999, 1), (50_000, 1)])
  expect boatload(pen, 50_000, 1)?.taken == pen_of([(49_999, 1)])
  expect boatload(pen, 50_001, 1)?.taken == pen_of([(1, 1), (50_000, 1)])
}

test "the largest pen fills the largest boat" {
  pen = pen_of([(50_000, 10_000_000)])
  expect boatload(pen, 500_000_000_000, 50_000) == Split { taken: pen, remaining: Pen() }
  expect boatload(pen, 499_999_999_999, 50_000)?.taken.totals()
    == Totals { fish: 9_999_999, grams: 499_999_950_000 }
}

test "each fish is rounded by itself, halves up, before it gets its sale size" {
  expect sale_sizes(pen_of([(1998, 3), (1999, 3), (2001, 1)]), 500) == Histogram {
    bins: [Bin { low: 0, fish: 3, grams: 2997 }, Bin { low: 1000, fish: 4, grams: 4001 }],
    total: Totals { fish: 7, grams: 6998 },
  }
}

test "a fish that guts to nothing is still listed" {
  expect sale_sizes(pen_of([(1, 2)]), 499)
    == Histogram { bins: [Bin { low: 0, fish: 2, grams: 0 }], total: Totals { fish: 2, grams: 0 } }
}

test "sale sizes with no fish are left out" {
  sale = sale_sizes(pen_of([(999, 1), (1000, 1), (50_000, 1)]), 1000)
  expect sale.bins.map(bin => bin.low) == [0, 1000, 50_000]
}

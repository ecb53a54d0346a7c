fn Books.summary(self) -> Text {
  sums = [@stocked, @gained, @received, @sent, @dead, @harvested, @total]
  sums.map(sum => "{sum.fish}/{sum.grams}").join(" ")
}

test "books start at zero" {
  expect Ledgers().of_farm().summary() == "0/0 0/0 0/0 0/0 0/0 0/0 0/0"
  expect Ledgers().of_pen("a") == Ledgers().of_farm()
}

test "an amount goes to its own account, for its own pen and for the farm" {
  var ledgers = Ledgers()
  ledgers.record("a", :stocked, Totals { fish: 60, grams: 600 })
  ledgers.record("a", :stocked, Totals { fish: 40, grams: 400 })
  ledgers.record("a", :gained, Totals { fish: 0, grams: 7 })
  ledgers.record("a", :sent, Totals { fish: 20, grams: 200 })
  ledgers.record("b", :received, Totals { fish: 20, grams: 200 })
  ledgers.record("a", :dead, Totals { fish: 1, grams: 10 })
  ledgers.record("b", :harvested, Totals { fish: 3, grams: 30 })
  expect ledgers.of_pen("a").summary() == "100/1000 0/7 0/0 20/200 1/10 0/0 79/797"
  expect ledgers.of_pen("b").summary() == "0/0 0/0 20/200 0/0 0/0 3/30 17/170"
  expect ledgers.of_farm().summary() == "100/1000 0/7 20/200 20/200 1/10 3/30 96/967"
}

test "sums stay exact past 64 bits, in fish and in grams" {
  var ledgers = Ledgers()
  for _ in 0..3 {
    ledgers.record("a", :stocked, Totals { fish: Int.max_value(), grams: 1 })
    ledgers.record("a", :gained, Totals { fish: 0, grams: Int.max_value() })
    ledgers.record("a", :dead, Totals { fish: Int.max_value() - 1, grams: Int.max_value() })
  }

  books = ledgers.of_pen("a")
  expect books.summary()
    == "27670116110564327421/3 0/27670116110564327421 0/0 0/0 "
      + "27670116110564327418/27670116110564327421 0/0 3/3"
  expect ledgers.of_farm() == books
}

fn ledgers_of(amounts: [Int]) -> Ledgers {
  var ledgers = Ledgers()
  for amount in amounts {
    ledgers.record("a", :stocked, Totals { fish: amount, grams: amount })
  }

  ledgers
}

test "ledgers are equal when their sums are, wherever those passed 63 bits" {
  most = Int.max_value()
  expect ledgers_of([1, most - 1, most]) == ledgers_of([most - 1, most, 1])
  expect ledgers_of([most, 1]) != ledgers_of([1])
  expect ledgers_of([most, 1]) != ledgers_of([most, 2])
}

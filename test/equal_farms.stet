// Two farms reach the same pens and books in different orders, with sums that pass 2^63 grams.

import ../src/farms { Farm }

fn full_farm() -> Farm {
  var farm = Farm()
  _ = farm.stock("a", 10_000_000, 50_000)
  farm
}

fn move_one_and_back(edit farm: Farm) {
  _ = farm.move("a", "b", 1)
  _ = farm.move("b", "a", 1)
}

fn merge_back_and_forth(edit farm: Farm) {
  for _ in 0..18_600_000 {
    _ = farm.merge("a", "b")
    _ = farm.merge("b", "a")
  }
}

fn compare_farms() {
  var early = full_farm(), late = full_farm()
  move_one_and_back(edit early)
  merge_back_and_forth(edit early)
  merge_back_and_forth(edit late)
  if early == late { panic("farms whose books differ by a fish are equal") }

  move_one_and_back(edit late)
  if early != late { panic("farms with the same pens and books are unequal") }
}

fn main() {
  compare_farms() catch _ { panic("an operation was refused") }
}

// Which of a pen's fish go on the boat, and what sizes they're sold in.

pub module

must not panic

import ./pens { Bin, Histogram, Pen, Split, Totals, fish_in }
import ./units { Load, Weight, Yield }

// In gutted grams.
const size_width = 1000

// `gutted` has the sale sizes and their sum, in gutted grams. `live` is what leaves the pen.
pub data Harvest { gutted: Histogram, live: Totals }

// Takes the largest catch that fits in `load` from the fish that weigh `cut` or more (R7). Returns
// none if there are no such fish, or the catch of one doesn't fit.
internal fn boatload(pen: Pen, load: Load, cut: Weight) -> Split? {
  graded = pens.sieve(pen, cut)
  caught = try pens.split(graded.rest, largest_catch(graded.rest, load))
  remaining = pens.combine(graded.below, caught.remaining) else never
  Split { taken: take caught.taken, remaining }
}

// Returns how many fish are in the largest catch that fits, which may be 0. A larger catch can have
// fewer fish of some weight, but it's always heavier, so a binary search finds the answer.
fn largest_catch(eligible: Pen, load: Load) -> Int {
  var fitting = 0, too_many = eligible.fish + 1
  while too_many - fitting > 1 {
    count = (fitting + too_many) / 2
    trial = pens.split(eligible, count) else never
    if trial.taken.totals().grams <= load { fitting = count } else { too_many = count }
  }

  fitting
}

// Sorts fish into sale sizes by their gutted weight (R8). The gutted fish aren't a Pen, since they
// may weigh 0 g.
internal fn sale_sizes(caught: Pen, yield: Yield) -> Histogram {
  var bins = List<Bin>(), total_grams = 0
  for at, class in caught.classes {
    invariant every bin in bins { bin.fish >= 0 and bin.grams >= 0 }
    invariant bins.sum(bin => bin.fish) == fish_in(caught.classes[..at])
    invariant bins.sum(bin => bin.grams) == total_grams
    invariant total_grams <= 50_000 * fish_in(caught.classes[..at])

    weight = (class.weight * yield + 500) / 1000
    low = weight / size_width * size_width
    if bins.last()?.low != low { bins.push(Bin { low, fish: 0, grams: 0 }) }
    edit bin = bins[bins.size - 1]
    bin.fish += class.count
    bin.grams += weight * class.count
    total_grams += weight * class.count
  }

  Histogram { bins, total: Totals { fish: caught.fish, grams: total_grams } }
}

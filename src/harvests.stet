// Which of a pen's fish go on the boat, and which sale sizes they fall in.

pub module

must not panic

import ./binning
import ./pens {
  Class, Histogram, Pen, Split, Totals, at_least, count_at, fish_in, grams_in, is_ascending,
  taken_at, taken_grams,
}
import ./shares { running_total }
import ./units { Load, Weight, Yield }

// In gutted grams.
const sale_size_width = 1000

// `gutted` has the sale sizes and their sum, in gutted grams. `live` is what leaves the pen.
pub data Harvest { gutted: Histogram, live: Totals }

// R7: some fish is eligible, and the catch of one fits.
pub spec fn can_harvest(classes: [Class], load: Int, cut: Int) -> Bool {
  eligible = at_least(classes, cut)
  not eligible.is_empty() and taken_grams(eligible, 1) <= load
}

// R7: the catch of `count` fish fits, and no larger one does.
pub spec fn is_largest_catch(count: Int, eligible: [Class], load: Int) -> Bool {
  0 <= count <= fish_in(eligible)
    and taken_grams(eligible, count) <= load
    and every larger in count + 1..=fish_in(eligible) { taken_grams(eligible, larger) > load }
}

// R7: `caught` is the largest catch that fits, weight by weight.
pub spec fn is_boatload_of(caught: Pen, classes: [Class], load: Int, cut: Int) -> Bool {
  eligible = at_least(classes, cut)
  is_largest_catch(caught.fish, eligible, load) and every weight: Int {
    count_at(caught.classes, weight) == taken_at(eligible, caught.fish, weight)
  }
}

// Takes the largest catch that fits in `load` from the fish that weigh `cut` or more (R7). Returns
// none if there are no such fish, or the catch of one doesn't fit.
internal fn boatload(pen: Pen, load: Load, cut: Weight) -> Split? {
  claim (result is not none) == can_harvest(pen.classes, load, cut)
  claim if result is some(parts) { is_boatload_of(parts.taken, pen.classes, load, cut) }

  // P6: the boat isn't overloaded, and has no fish below the cut.
  claim if result is some(parts) {
    grams_in(parts.taken.classes) <= load
      and every weight: Int { weight >= cut or count_at(parts.taken.classes, weight) == 0 }
  }

  claim if result is some(parts) {
    pens.loses_nothing(pen, parts.taken, parts.remaining) and every weight: Int {
      count_at(parts.taken.classes, weight) + count_at(parts.remaining.classes, weight)
        == count_at(pen.classes, weight)
    }
  }

  claim terminates

  graded = pens.sieve(pen, cut)
  caught = try pens.split(graded.rest, largest_catch(graded.rest, load))
  remaining = pens.combine(graded.below, caught.remaining) else never
  Split { taken: take caught.taken, remaining }
}

// Returns how many fish are in the largest catch that fits, which may be 0. A larger catch can have
// fewer fish of some weight, but it's always heavier, so a binary search finds the answer.
fn largest_catch(eligible: Pen, load: Load) -> Int {
  claim is_largest_catch(result, eligible.classes, load)
  claim if result > 0 { taken_grams(eligible.classes, 1) <= load } by {
    more_fish_weigh_more(eligible.classes, 1, result)
  }

  var fitting = 0, too_many = eligible.fish + 1
  while too_many - fitting > 1 {
    invariant taken_grams(eligible.classes, fitting) <= load
    invariant too_many > eligible.fish or taken_grams(eligible.classes, too_many) > load
    decreases too_many - fitting

    count = (fitting + too_many) / 2
    trial = pens.split(eligible, count) else never
    if trial.taken.totals().grams <= load { fitting = count } else { too_many = count }
  }

  prove every larger in too_many..=eligible.fish {
    taken_grams(eligible.classes, larger) > load
  } by {
    more_fish_weigh_more(eligible.classes, too_many, larger)
  }

  fitting
}

proof fn more_fish_weigh_more(classes: [Class], fewer: Int, more: Int) {
  require is_ascending(classes), 0 <= fewer <= more <= fish_in(classes)
  claim taken_grams(classes, more) - taken_grams(classes, fewer) >= more - fewer
  decreases more - fewer

  if fewer < more {
    more_fish_weigh_more(classes, fewer, more - 1)
    one_more_fish(classes, more - 1, classes.size)
  }
}

// With one more fish in the catch, the first `upto` classes give one more between them, or as many
// as before. So the classes that give one more and one fewer take turns, starting and ending with
// one more, and each fish that's spared is lighter than the next extra one.
proof fn one_more_fish(classes: [Class], count: Int, upto: Int) {
  require is_ascending(classes), 0 <= count < fish_in(classes), 0 <= upto <= classes.size

  spec ahead = fish_in(classes[..upto])
  spec extra_fish = running_total(count + 1, ahead, fish_in(classes))
    - running_total(count, ahead, fish_in(classes))
  spec extra_grams = classes[..upto].sum(
    class => class.weight * taken_at(classes, count + 1, class.weight)
  ) - classes[..upto].sum(class => class.weight * taken_at(classes, count, class.weight))

  claim extra_fish == 0 or extra_fish == 1
  claim if upto == classes.size { extra_fish == 1 }
  claim if extra_fish == 1 { extra_grams >= 1 }
  claim if upto == 0 { extra_grams == 0 } else { extra_grams > -classes[upto - 1].weight }

  decreases upto

  if upto > 0 {
    one_more_fish(classes, count, upto - 1)
    pens.counts_at_class(classes, upto - 1)
  }
}

// R8 and P8: the sale sizes are bins of a kilogram, by gutted weight, and have each fish once.
pub spec fn is_sale_of(sale: Histogram, caught: [Class], yield: Yield) -> Bool {
  binning.is_histogram_at(sale, caught, 1000, yield)
}

// The answer is the live totals and the sale sizes of the boatload.
pub spec fn is_harvest_of(
  answer: Harvest,
  classes: [Class],
  load: Int,
  cut: Int,
  yield: Yield,
) -> Bool {
  answer.live.grams <= load and any caught: Pen {
    is_boatload_of(caught, classes, load, cut)
      and pens.is_total_of(answer.live, caught.classes)
      and is_sale_of(answer.gutted, caught.classes, yield)
  }
}

// Sorts fish into sale sizes by their gutted weight (R8). The gutted fish aren't a Pen, since they
// may weigh 0 g.
internal fn sale_sizes(caught: Pen, yield: Yield) -> Histogram {
  claim is_sale_of(result, caught.classes, yield)
  claim terminates

  binning.histogram_at(caught, sale_size_width, yield)
}

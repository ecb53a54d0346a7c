// One pen's weight distribution.

pub module

must not panic

import ./binning
import ./shares { is_fair, share_of }
import ./units { Count, Gain, Weight, full_yield, max_fish }

// `count` fish that each weigh `weight` grams.
pub data Class { weight: Weight, count: Count }

pub data Totals { fish: Int, grams: Int }

pub type Pen { pub readonly classes: List<Class>, pub readonly fish: Int }
  claim is_ascending(@classes)
  claim @fish == fish_in(@classes)
  claim 0 <= @fish <= 10_000_000

// R1: lightest first, and no weight twice.
pub spec fn is_ascending(classes: [Class]) -> Bool {
  every j in 0..classes.size {
    every i in 0..j { classes[i].weight < classes[j].weight }
  }
}

pub spec fn fish_in(classes: [Class]) -> Int { classes.sum(class => class.count) }

pub spec fn grams_in(classes: [Class]) -> Int { classes.sum(class => class.weight * class.count) }

// How many fish weigh exactly `weight`.
pub spec fn count_at(classes: [Class], weight: Int) -> Int {
  classes.sum(class => if class.weight == weight { class.count } else { 0 })
}

// How many fish weigh less than `weight`.
pub spec fn count_below(classes: [Class], weight: Int) -> Int {
  classes.sum(class => if class.weight < weight { class.count } else { 0 })
}

// What the fish that weigh less than `weight` weigh together.
pub spec fn grams_below(classes: [Class], weight: Int) -> Int {
  classes.sum(class => if class.weight < weight { class.weight * class.count } else { 0 })
}

pub spec fn is_total_of(totals: Totals, classes: [Class]) -> Bool {
  totals.fish == fish_in(classes) and totals.grams == grams_in(classes)
}

pub fn Class.grams(self) -> Int { @weight * @count }

pub fn Pen.new() -> Pen { Pen { classes: [], fish: 0 } }

pub fn Pen.totals(self) -> Totals {
  claim is_total_of(result, @classes)

  Totals { fish: @fish, grams: @classes.sum(class => class.grams()) }
}

pub fn Pen.has_room_for(self, fish: Int) -> Bool { fish <= max_fish - @fish }

// Adds `count` fish of one weight, or returns false if there's no room for them.
pub fn Pen.stock(edit self, count: Count, weight: Weight) -> Bool {
  claim result == (old @fish + count <= 10_000_000)
  claim result or self == old self
  claim if result {
    @fish == old @fish + count and grams_in(@classes) == grams_in(old @classes) + count * weight
  }

  claim if result {
    every other: Int {
      count_at(@classes, other)
        == count_at(old @classes, other) + (if other == weight { count } else { 0 })
    }
  }

  if not @has_room_for(count) { return false }

  @add(count, weight)
  true
}

fn Pen.add(edit self, count: Count, weight: Weight) {
  proved require @has_room_for(count)
  claim grams_in(@classes) == grams_in(old @classes) + weight * count
  claim every other: Int {
    count_at(@classes, other)
      == count_at(old @classes, other) + (if other == weight { count } else { 0 })
  }

  claim every other: Int {
    count_below(@classes, other)
      == count_below(old @classes, other) + (if weight < other { count } else { 0 })
  }

  at = @classes.partition_point(class => class.weight < weight)
  if at < @classes.size and @classes[at].weight == weight {
    @classes[at].count += count
  } else {
    @classes.insert(at, Class { weight, count })
  }

  @fish += count
}

pub data Split { taken: Pen, remaining: Pen }

// R4: how many fish of one weight are among `count` that are taken from the classes.
pub spec fn taken_at(classes: [Class], count: Int, weight: Int) -> Int {
  share_of(count, count_below(classes, weight), count_at(classes, weight), fish_in(classes))
}

// What those `count` fish weigh together.
pub spec fn taken_grams(classes: [Class], count: Int) -> Int {
  classes.sum(class => class.weight * taken_at(classes, count, class.weight))
}

// Takes `count` fish from across the classes, in proportion to their counts (R4). Returns none
// unless `count` is from 1 to the pen's fish.
pub fn split(pen: Pen, count: Int) -> Split? {
  // P1.
  claim (result is not none) == (1 <= count <= pen.fish)
  claim if result is some(parts) {
    parts.taken.fish == count and every weight: Int {
      spec taken_here = count_at(parts.taken.classes, weight)
      spec left_here = count_at(parts.remaining.classes, weight)
      taken_here >= 0 and left_here >= 0 and taken_here + left_here == count_at(pen.classes, weight)
    }
  }

  // R4.
  claim if result is some(parts) {
    every weight: Int {
      count_at(parts.taken.classes, weight) == taken_at(pen.classes, count, weight)
    }
  }

  claim if result is some(parts) {
    grams_in(parts.taken.classes) == taken_grams(pen.classes, count)
  }

  // No weight gives a whole fish more or less than its exact proportion.
  claim if result is some(parts) {
    every weight: Int {
      is_fair(count_at(parts.taken.classes, weight), count, count_at(pen.classes, weight), pen.fish)
    }
  }

  claim if result is some(parts) { loses_nothing(pen, parts.taken, parts.remaining) }
  claim terminates

  if not (1 <= count <= pen.fish) { return none }

  portions = shares.apportion(count, pen.classes.map(class => Int(class.count)))
  var taken = List<Class>(), remaining = List<Class>()
  for at, class in pen.classes {
    invariant is_ascending(taken) and is_ascending(remaining)
    invariant is_lighter(taken, pen.classes[at..]) and is_lighter(remaining, pen.classes[at..])
    invariant fish_in(taken) == portions[..at].sum()
    invariant grams_in(taken)
      == pen.classes[..at].sum(done => done.weight * taken_at(pen.classes, count, done.weight))
    invariant fish_in(taken) + fish_in(remaining) == fish_in(pen.classes[..at])
    invariant grams_in(taken) + grams_in(remaining) == grams_in(pen.classes[..at])
    invariant every weight: Int {
      count_at(taken, weight) + count_at(remaining, weight) == count_at(pen.classes[..at], weight)
    }

    invariant every weight: Int {
      count_at(taken, weight)
        == if count_at(pen.classes[..at], weight) > 0 {
          taken_at(pen.classes, count, weight)
        } else {
          0
        }
    }

    share = portions[at]
    prove share == taken_at(pen.classes, count, class.weight) by {
      counts_at_class(pen.classes, at)
    }

    if share > 0 { taken.push(Class { ..class, count: share }) }
    if share < class.count {
      remaining.push(Class { ..class, count: class.count - share })
    }
  }

  Split {
    taken: Pen { classes: taken, fish: count },
    remaining: Pen { classes: remaining, fish: pen.fish - count },
  }
}

// Puts two pens' fish together. Returns none if they don't fit in one pen.
pub fn combine(a: Pen, b: Pen) -> Pen? {
  // P2.
  claim (result is not none) == (a.fish + b.fish <= 10_000_000)
  claim if result is some(both) {
    every weight: Int {
      count_at(both.classes, weight) == count_at(a.classes, weight) + count_at(b.classes, weight)
    }
  }

  claim if result is some(both) { loses_nothing(both, a, b) }
  claim terminates

  if not a.has_room_for(b.fish) { return none }

  var classes = List<Class>(), i = 0, j = 0
  while i < a.classes.size or j < b.classes.size {
    // Each turn takes the lightest class that's left in either pen, so the result stays in order.
    invariant is_ascending(classes)
    invariant is_lighter(classes, a.classes[i..]) and is_lighter(classes, b.classes[j..])
    invariant fish_in(classes) == fish_in(a.classes[..i]) + fish_in(b.classes[..j])
    invariant grams_in(classes) == grams_in(a.classes[..i]) + grams_in(b.classes[..j])
    invariant every weight: Int {
      count_at(classes, weight)
        == count_at(a.classes[..i], weight) + count_at(b.classes[..j], weight)
    }

    if j == b.classes.size or (i < a.classes.size and a.classes[i].weight < b.classes[j].weight) {
      classes.push(a.classes[i])
      i += 1
    } else if i == a.classes.size or b.classes[j].weight < a.classes[i].weight {
      classes.push(b.classes[j])
      j += 1
    } else {
      classes.push(Class { ..a.classes[i], count: a.classes[i].count + b.classes[j].count })
      i += 1
      j += 1
    }
  }

  Pen { classes, fish: a.fish + b.fish }
}

pub data Sieved { below: Pen, rest: Pen }

// The classes that weigh `cut` or more.
pub spec fn at_least(classes: [Class], cut: Int) -> [Class] {
  classes.filter(class => class.weight >= cut)
}

// Parts the fish that weigh less than `cut` from the rest.
pub fn sieve(pen: Pen, cut: Int) -> Sieved {
  // P3.
  claim every weight: Int {
    spec count = count_at(pen.classes, weight)
    count_at(result.below.classes, weight) == (if weight < cut { count } else { 0 })
      and count_at(result.rest.classes, weight) == (if weight < cut { 0 } else { count })
  }

  claim result.rest.classes == at_least(pen.classes, cut)
  claim result.below.fish == count_below(pen.classes, cut)
  claim loses_nothing(pen, result.below, result.rest)
  claim terminates

  at = pen.classes.partition_point(class => class.weight < cut)
  below = pen.classes[..at]
  rest = pen.classes[at..]
  fish_below = below.sum(class => class.count)
  Sieved {
    below: Pen { classes: below, fish: fish_below },
    rest: Pen { classes: rest, fish: pen.fish - fish_below },
  }
}

// R5: the grams that one of the classes gets, out of a pen's `gain`.
pub spec fn gain_of(classes: [Class], gain: Int, class: Class) -> Int {
  share_of(gain, grams_below(classes, class.weight), class.weight * class.count, grams_in(classes))
}

// R5: how many of a class's fish weigh `weight`, once they've gained `share` grams between them.
pub spec fn class_grown_at(class: Class, share: Int, weight: Int) -> Int {
  lighter = class.weight + share / class.count
  with_one_more = share % class.count
  if weight == lighter {
    class.count - with_one_more
  } else if weight == lighter + 1 {
    with_one_more
  } else {
    0
  }
}

// R5: how many fish weigh `weight`, once the classes have gained `gain` grams between them.
pub spec fn grown_at(classes: [Class], gain: Int, weight: Int) -> Int {
  classes.sum(class => class_grown_at(class, gain_of(classes, gain, class), weight))
}

// Whether every class can take its share of `gain`, with no fish going over 50,000 g.
pub spec fn can_gain(classes: [Class], gain: Int) -> Bool {
  every class in classes {
    gain_of(classes, gain, class) <= (50_000 - class.weight) * class.count
  }
}

// Rounding never rules out a gain that would fit if all the fish grew by the same percentage.
pub proof fn even_growth_fits(classes: [Class], gain: Gain) {
  spec grams = grams_in(classes)

  require every class in classes { class.weight * (grams + gain) <= 50_000 * grams }

  claim can_gain(classes, gain)
}

// A fish that grows to `weight` has gained less than a gram more or less than its exact share.
pub proof fn each_fish_gains_fairly(classes: [Class], gain: Gain, class: Class, weight: Int) {
  require classes.has(class), class_grown_at(class, gain_of(classes, gain, class), weight) > 0

  claim is_fair(weight - class.weight, gain, class.weight, grams_in(classes))

  spec share = gain_of(classes, gain, class)
  spec grams = grams_in(classes)
  spec gained = weight - class.weight
  prove grams > 0

  // The class's share is within a gram of exact, and its fish differ by at most a gram.
  prove (gained - 1) * class.count * grams <= (share - 1) * grams
    and (share + 1) * grams <= (gained + 1) * class.count * grams
}

// Shares `gain` over the classes in proportion to their biomass, and then as evenly as whole grams
// allow within each class (R5). Returns none if the pen is empty, or a fish would be too heavy.
pub fn grow(pen: Pen, gain: Gain) -> Pen? {
  // R5.
  claim (result is not none) == (pen.fish > 0 and can_gain(pen.classes, gain))
  claim if result is some(after) {
    every weight: Int {
      count_at(after.classes, weight) == grown_at(pen.classes, gain, weight)
    }
  }

  // Fish don't shrink: no weight has more fish below it than it had.
  claim if result is some(after) {
    every weight: Int {
      count_below(after.classes, weight) <= count_below(pen.classes, weight)
    }
  }

  claim if result is some(after) {
    after.fish == pen.fish and grams_in(after.classes) == grams_in(pen.classes) + gain
  }

  claim terminates

  if pen.fish == 0 { return none }

  portions = shares.apportion(gain, pen.classes.map(class => class.grams()))
  var grown = Pen()
  for at, class in pen.classes {
    invariant grown.fish == fish_in(pen.classes[..at])
    invariant grams_in(grown.classes) == grams_in(pen.classes[..at]) + portions[..at].sum()
    invariant every other: Int {
      count_at(grown.classes, other) == pen.classes[..at].sum(
        done => class_grown_at(done, gain_of(pen.classes, gain, done), other)
      )
    }

    invariant every other: Int {
      count_below(grown.classes, other) <= count_below(pen.classes[..at], other)
    }

    invariant every done in pen.classes[..at] {
      gain_of(pen.classes, gain, done) <= (50_000 - done.weight) * done.count
    }

    prove portions[at] == gain_of(pen.classes, gain, class) by { counts_at_class(pen.classes, at) }
    prove grown.fish + class.count <= pen.fish
    weight = class.weight + portions[at] / class.count
    heavier_fish = portions[at] % class.count
    prove weight * (class.count - heavier_fish) + (weight + 1) * heavier_fish
      == class.grams() + portions[at]
    grown.add(class.count - heavier_fish, try Weight.of(weight))
    if heavier_fish > 0 { grown.add(heavier_fish, try Weight.of(weight + 1)) }
  }

  grown
}

// The fish that weigh from `low` up to, but not including, `low` plus the histogram's width.
pub data Bin { low: Int, fish: Int, grams: Int }

// `bins` are in ascending order, and none is empty.
pub data Histogram { bins: List<Bin>, total: Totals }

// R6: a bin starts at a multiple of the width, and has just the fish in its range.
pub spec fn is_bin_of(bin: Bin, classes: [Class], width: Weight) -> Bool {
  bin.low % width == 0
    and bin.fish == count_below(classes, bin.low + width) - count_below(classes, bin.low)
    and bin.grams == grams_below(classes, bin.low + width) - grams_below(classes, bin.low)
}

// Every bin that has fish is given once, lightest first, and the total is the classes'.
pub spec fn is_histogram_of(shown: Histogram, classes: [Class], width: Weight) -> Bool {
  bins = shown.bins
  is_total_of(shown.total, classes)
    and every bin in bins { bin.fish > 0 and is_bin_of(bin, classes, width) }
    and every class in classes {
      any bin in bins { bin.low <= class.weight < bin.low + width }
    }
    and every j in 0..bins.size {
      every i in 0..j { bins[i].low < bins[j].low }
    }
}

pub fn histogram(pen: Pen, width: Weight) -> Histogram {
  claim is_histogram_of(result, pen.classes, width)
  claim result.bins.sum(bin => bin.fish) == result.total.fish
  claim result.bins.sum(bin => bin.grams) == result.total.grams

  binning.histogram_at(pen, width, full_yield)
}

// Two parts have as many fish and as many grams between them as the whole.
pub spec fn loses_nothing(whole: Pen, a: Pen, b: Pen) -> Bool {
  a.fish + b.fish == whole.fish
    and grams_in(a.classes) + grams_in(b.classes) == grams_in(whole.classes)
}

// A class has all the fish of its weight, and those ahead of it have all the lighter ones.
internal proof fn counts_at_class(classes: [Class], at: Int) {
  require is_ascending(classes), 0 <= at < classes.size
  claim count_at(classes, classes[at].weight) == classes[at].count
  claim count_below(classes, classes[at].weight) == fish_in(classes[..at])
  claim grams_below(classes, classes[at].weight) == grams_in(classes[..at])
}

// All of `done` is lighter than the next class to come, if there is one.
spec fn is_lighter(done: [Class], rest: [Class]) -> Bool {
  rest.is_empty() or every class in done { class.weight < rest[0].weight }
}

// One pen's weight distribution.

import ./units { Count, Weight, max_fish }

// `count` fish that each weigh `weight` grams.
pub data Class { weight: Weight, count: Count }

pub data Totals { fish: Int, grams: Int }

pub type Pen { pub readonly classes: List<Class>, pub readonly fish: Int }
  claim is_ascending(@classes)
  claim @fish == fish_in(@classes)
  claim 0 <= @fish <= 10_000_000

// R1: lightest first, and no weight twice.
pub spec fn is_ascending(classes: [Class]) -> Bool {
  every j in 0..classes.size {
    every i in 0..j { classes[i].weight < classes[j].weight }
  }
}

pub spec fn fish_in(classes: [Class]) -> Int { classes.sum(class => class.count) }

pub spec fn grams_in(classes: [Class]) -> Int { classes.sum(class => class.weight * class.count) }

// How many fish weigh exactly `weight`.
pub spec fn count_at(classes: [Class], weight: Int) -> Int {
  classes.sum(class => if class.weight == weight { class.count } else { 0 })
}

pub fn Class.grams(self) -> Int { @weight * @count }

pub fn Pen.new() -> Pen { Pen { classes: [], fish: 0 } }

pub fn Pen.totals(self) -> Totals {
  claim result.fish == fish_in(@classes) and result.grams == grams_in(@classes)

  Totals { fish: @fish, grams: @classes.sum(class => class.grams()) }
}

pub fn Pen.has_room_for(self, fish: Int) -> Bool { fish <= max_fish - @fish }

// Adds `count` fish of one weight, or returns false if there's no room for them.
pub fn Pen.stock(edit self, count: Count, weight: Weight) -> Bool {
  claim result == (old @fish + count <= 10_000_000)
  claim result or self == old self
  claim if result {
    @fish == old @fish + count and grams_in(@classes) == grams_in(old @classes) + count * weight
  }

  claim if result {
    every other: Int {
      count_at(@classes, other)
        == count_at(old @classes, other) + (if other == weight { count } else { 0 })
    }
  }

  if not @has_room_for(count) { return false }

  at = @classes.partition_point(class => class.weight < weight)
  if at < @classes.size and @classes[at].weight == weight {
    @classes[at].count += count
  } else {
    @classes.insert(at, Class { weight, count })
  }

  @fish += count
  true
}

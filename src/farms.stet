// The library's entry point: a farm of named pens, with a method for each operation.
//
// The methods take any text and any number, and check them in the order of the spec's refusals.
// None edits the farm until nothing is left that could refuse.

import ./pens { Histogram, Pen, Totals }
import ./refusals { Refusal }
import ./units { Count, Gain, Weight }

const max_name_size = 32
const name_chars = ascii_set_where(c => c is 'a'..='z' | 'A'..='Z' | '0'..='9' | '-' | '_')

pub type Farm { pub readonly pens: Map<Text, Pen> }
  // P5.
  claim every pub method {
    if fails { identical(self, old self) }
  }

pub fn is_name(name: Str) -> Bool {
  1 <= name.size <= max_name_size and name.bytes.all(c => name_chars.has(c))
}

pub fn Farm.new() -> Farm { Farm { pens: Map() } }

// Adds `count` fish of `weight` grams each, and returns what was added.
pub fn Farm.stock(edit self, name: Str, count: Int, weight: Int) -> Totals fails Refusal {
  if not is_name(name) { fail :malformed }
  fish = Count.of(count) else fail :range
  grams_each = Weight.of(weight) else fail :range

  // A new pen has room for any Count, so a refusal never leaves one behind.
  if not @pens.get_or_insert(name, Pen()).stock(fish, grams_each) { fail :limit }
  Totals { fish, grams: fish * grams_each }
}

// Adds `gain` grams to a pen's biomass, and returns the pen's new totals.
pub fn Farm.grow(edit self, name: Str, gain: Int) -> Totals fails Refusal {
  if not is_name(name) { fail :malformed }
  grams = Gain.of(gain) else fail :range
  edit pen = @pens.get(name) else fail :no_pen
  if pen.fish == 0 { fail :too_few }

  pen = pens.grow(pen, grams) else fail :limit
  pen.totals()
}

// Removes `count` fish from across a pen's classes, and returns what was removed.
pub fn Farm.die(edit self, name: Str, count: Int) -> Totals fails Refusal {
  if not is_name(name) { fail :malformed }
  fish = Count.of(count) else fail :range
  edit pen = @pens.get(name) else fail :no_pen
  parts = pens.split(pen, fish) else fail :too_few

  pen = take parts.remaining
  parts.taken.totals()
}

// Returns a pen's histogram, in bins that are `width` grams wide.
pub fn Farm.show(self, name: Str, width: Int) -> Histogram fails Refusal {
  if not is_name(name) { fail :malformed }
  grams = Weight.of(width) else fail :range
  pen = @pens.get(name) else fail :no_pen

  pens.histogram(pen, grams)
}

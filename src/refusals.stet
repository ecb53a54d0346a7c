// The refusals, and the spec's rules for which one each call is due. The farm's claims use those
// rules, which spell out the spec's limits so that they share no constant or test with its code.

pub module

import ./farms { Farm }
import ./harvests { can_harvest }
import ./pens { can_gain, count_below, fish_in }

// Why an operation was refused. If several of these apply, the first is the answer. The first two
// can only come from a line of text, and not from a call.
pub table Refusal | word: Str {
  unknown_op      | "unknown-op"
  missing         | "missing"
  malformed       | "malformed"
  range           | "range"
  no_pen          | "no-pen"
  same_pen        | "same-pen"
  too_few         | "too-few"
  limit           | "limit"
}

pub spec fn of_stock(farm: Farm, name: Str, count: Int, weight: Int) -> Refusal? {
  if not is_valid_name(name) { return :malformed }
  if not (1 <= count <= 10_000_000 and 1 <= weight <= 50_000) { return :range }
  of_adding(farm, name, count)
}

pub spec fn of_smolt(farm: Farm, name: Str, count: Int, weight: Int, spread: Int) -> Refusal? {
  if not is_valid_name(name) { return :malformed }
  if spread < 1 or weight - spread < 1 or weight + spread > 50_000 { return :range }
  of_stock(farm, name, count, weight)
}

pub spec fn of_grow(farm: Farm, name: Str, gain: Int) -> Refusal? {
  if of_pen(farm, name, 1 <= gain <= 500_000_000_000) is some(due) { return due }
  if farm.classes(name).is_empty() { return :too_few }
  if can_gain(farm.classes(name), gain) { none } else { :limit }
}

pub spec fn of_die(farm: Farm, name: Str, count: Int) -> Refusal? {
  of_pen(farm, name, 1 <= count <= 10_000_000) else of_taking(farm, name, count)
}

pub spec fn of_show(farm: Farm, name: Str, width: Int) -> Refusal? {
  of_pen(farm, name, 1 <= width <= 50_000)
}

pub spec fn of_move(farm: Farm, source: Str, destination: Str, count: Int) -> Refusal? {
  of_pair(farm, source, destination, 1 <= count <= 10_000_000)
    else of_taking(farm, source, count)
    else of_adding(farm, destination, count)
}

pub spec fn of_grade(farm: Farm, source: Str, destination: Str, cut: Int) -> Refusal? {
  heavy_fish = fish_in(farm.classes(source)) - count_below(farm.classes(source), cut)
  of_pair(farm, source, destination, 1 <= cut <= 50_000)
    else of_adding(farm, destination, heavy_fish)
}

pub spec fn of_merge(farm: Farm, source: Str, destination: Str) -> Refusal? {
  of_pair(farm, source, destination, is_in_range: true)
    else of_adding(farm, destination, fish_in(farm.classes(source)))
}

// A plan is due the same.
pub spec fn of_harvest(farm: Farm, name: Str, load: Int, cut: Int, yield: Int) -> Refusal? {
  is_in_range = 1 <= load <= 500_000_000_000 and 1 <= cut <= 50_000 and 1 <= yield <= 1000
  if of_pen(farm, name, is_in_range) is some(due) { return due }
  if can_harvest(farm.classes(name), load, cut) { none } else { :too_few }
}

pub spec fn of_books(farm: Farm, name: Str) -> Refusal? { of_pen(farm, name, is_in_range: true) }

pub spec fn is_valid_name(name: Str) -> Bool {
  1 <= name.size <= 32 and every c in name.bytes { c.is_letter() or c.is_digit() or c is '-' | '_' }
}

spec fn of_pen(farm: Farm, name: Str, is_in_range: Bool) -> Refusal? {
  if not is_valid_name(name) { return :malformed }
  if not is_in_range { return :range }
  if farm.pens.has(name) { none } else { :no_pen }
}

spec fn of_pair(farm: Farm, source: Str, destination: Str, is_in_range: Bool) -> Refusal? {
  if not is_valid_name(destination) { return :malformed }
  if of_pen(farm, source, is_in_range) is some(due) { return due }
  if source == destination { :same_pen } else { none }
}

spec fn of_taking(farm: Farm, name: Str, fish: Int) -> Refusal? {
  if fish > fish_in(farm.classes(name)) { :too_few } else { none }
}

spec fn of_adding(farm: Farm, name: Str, fish: Int) -> Refusal? {
  if fish_in(farm.classes(name)) + fish > 10_000_000 { :limit } else { none }
}

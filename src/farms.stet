// The library's entry point: a farm of named pens, with a method for each operation.
//
// The methods take any text and any number, and check them in the order of the spec's refusals.
// None edits the farm until nothing is left that could refuse.

pub module

must not panic

import ./batches
import ./harvests { Harvest }
import ./ledgers { Account, Books, Ledgers, Measure }
import ./pens { Class, Histogram, Pen, Totals, count_at, fish_in, grams_in }
import ./refusals { Refusal }
import ./units { Count, Gain, Load, Spread, Weight, Yield }

const max_name_size = 32
const name_chars = ascii_set_where(c => c is 'a'..='z' | 'A'..='Z' | '0'..='9' | '-' | '_')

pub type Farm { pub readonly pens: Map<Text, Pen>, ledgers: Ledgers }
  // P5.
  claim every pub method {
    if fails { identical(self, old self) }
  }

  // P4. A farm starts empty, and only five methods change its totals. Each claims by how much.
  claim every pub method except [stock, smolt, grow, die, harvest] {
    @totals_differ_by(old self, 0, 0)
  }

  // Every pen has books, and nothing else does.
  claim every name: Text { @ledgers.has(name) == @pens.has(name) }

  // P4 and P7.
  claim @ledgers.farm_balance(:fish) == fish_in_all(@pens)
  claim @ledgers.farm_balance(:grams) == grams_in_all(@pens)
  claim every name: Text {
    if @pens.get(name) is some(pen) {
      @ledgers.balance(name, :fish) == fish_in(pen.classes)
        and @ledgers.balance(name, :grams) == grams_in(pen.classes)
    }
  }

  claim @ledgers.in_transit(:fish) == 0 and @ledgers.in_transit(:grams) == 0

// Other projects can compare farms, though the ledgers are private.
Farm is Equal

// P13. It doesn't matter how the farms got there.
pub proof fn equal_by_pens_and_books(a: Farm, b: Farm) {
  claim (a == b) == (a.pens == b.pens and a.ledgers.agrees_on_every_pen(b.ledgers))
}

pub fn is_name(name: Str) -> Bool {
  claim result == refusals.is_valid_name(name)

  1 <= name.size <= max_name_size and name.bytes.all(c => name_chars.has(c))
}

pub fn Farm.new() -> Farm {
  claim result.pens.is_empty()

  Farm { pens: Map(), ledgers: Ledgers() }
}

// The operations that edit the farm.

// Adds `count` fish of `weight` grams each, and returns what was added.
pub fn Farm.stock(edit self, name: Str, count: Int, weight: Int) -> Totals fails Refusal {
  spec due = refusals.of_stock(old self, name, count, weight)
  claim if due is some(refusal) { fails refusal } else { succeeds }
  claim if succeeds {
    result.fish == count
      and result.grams == count * weight
      and @has_gained(old self, name, result.fish, result.grams)
      and @differs_only_in(old self, [name])
  }

  claim if succeeds {
    every other: Int {
      @count_at(name, other)
        == (old self).count_at(name, other) + (if other == weight { count } else { 0 })
    }
  }

  claim if succeeds { @totals_differ_by(old self, count, count * weight) }
  claim if succeeds {
    @ledgers.has_booked(old @ledgers, [(name, :stocked)], count, count * weight)
  }

  if not is_name(name) { fail :malformed }
  fish = Count.of(count) else fail :range
  grams_each = Weight.of(weight) else fail :range

  // A new pen has room for any Count, so a refusal never leaves one behind.
  if not @pens.get_or_insert(name, Pen()).stock(fish, grams_each) { fail :limit }
  added = Totals { fish, grams: fish * grams_each }
  @ledgers.record(name, :stocked, added)
  added
}

// Adds `count` fish within `spread` grams of `weight`, most of them near it, and returns what was
// added. With an odd spread, rounding can leave that a few grams under `count * weight` (R10).
pub fn Farm.smolt(edit self, name: Str, count: Int, weight: Int, spread: Int) -> Totals
    fails Refusal {
  spec due = refusals.of_smolt(old self, name, count, weight, spread)
  claim if due is some(refusal) { fails refusal } else { succeeds }
  claim if succeeds {
    result.fish == count
      and batches.is_centered(result.grams, count, weight, spread)
      and @has_gained(old self, name, result.fish, result.grams)
      and @differs_only_in(old self, [name])
  }

  claim if succeeds {
    every other: Int {
      @count_at(name, other)
        == (old self).count_at(name, other) + batches.batch_at(count, weight, spread, other)
    }
  }

  // P9 and P10: no weight loses a fish, and only those within the spread gain any.
  claim if succeeds {
    every other: Int {
      spec gained = @count_at(name, other) - (old self).count_at(name, other)
      gained == 0 or (gained > 0 and weight - spread <= other <= weight + spread)
    }
  }

  claim if succeeds { @totals_differ_by(old self, count, result.grams) }
  claim if succeeds {
    @ledgers.has_booked(old @ledgers, [(name, :stocked)], count, result.grams)
  }

  if not is_name(name) { fail :malformed }
  fish = Count.of(count) else fail :range
  middle = Weight.of(weight) else fail :range
  grams_each_way = Spread.of(spread) else fail :range
  batch = batches.batch(fish, middle, grams_each_way) else fail :range
  joined = pens.combine(@pens.get(name) else Pen(), batch) else fail :limit

  put_pen(edit @pens, name, joined)
  added = batch.totals()
  @ledgers.record(name, :stocked, added)
  added
}

// Adds `gain` grams to a pen's biomass, and returns the pen's new totals.
pub fn Farm.grow(edit self, name: Str, gain: Int) -> Totals fails Refusal {
  spec due = refusals.of_grow(old self, name, gain)
  claim if due is some(refusal) { fails refusal } else { succeeds }
  claim if succeeds {
    pens.is_total_of(result, @classes(name))
      and @has_gained(old self, name, 0, gain)
      and @differs_only_in(old self, [name])
  }

  claim if succeeds {
    every weight: Int {
      @count_at(name, weight) == pens.grown_at((old self).classes(name), gain, weight)
    }
  }

  claim if succeeds { @totals_differ_by(old self, 0, gain) }
  claim if succeeds {
    @ledgers.has_booked(old @ledgers, [(name, :gained)], 0, gain)
  }

  if not is_name(name) { fail :malformed }
  grams = Gain.of(gain) else fail :range
  edit pen = @pens.get(name) else fail :no_pen
  if pen.fish == 0 { fail :too_few }

  pen = pens.grow(pen, grams) else fail :limit
  @ledgers.record(name, :gained, Totals { fish: 0, grams })
  pen.totals()
}

// Removes `count` fish from across a pen's classes, and returns what was removed.
pub fn Farm.die(edit self, name: Str, count: Int) -> Totals fails Refusal {
  spec due = refusals.of_die(old self, name, count)
  claim if due is some(refusal) { fails refusal } else { succeeds }
  claim if succeeds { result.fish == count and @has_thinned(old self, name, count) }
  claim if succeeds {
    @has_gained(old self, name, -result.fish, -result.grams) and @differs_only_in(old self, [name])
  }

  claim if succeeds { @totals_differ_by(old self, -count, -result.grams) }
  claim if succeeds {
    @ledgers.has_booked(old @ledgers, [(name, :dead)], count, result.grams)
  }

  if not is_name(name) { fail :malformed }
  fish = Count.of(count) else fail :range
  edit pen = @pens.get(name) else fail :no_pen
  parts = pens.split(pen, fish) else fail :too_few

  pen = take parts.remaining
  dead = parts.taken.totals()
  @ledgers.record(name, :dead, dead)
  dead
}

// Transfers `count` fish from across a pen's classes, and returns what was transferred.
pub fn Farm.move(edit self, source: Str, destination: Str, count: Int) -> Totals fails Refusal {
  spec due = refusals.of_move(old self, source, destination, count)
  claim if due is some(refusal) { fails refusal } else { succeeds }
  claim if succeeds { @has_transferred(old self, source, destination, result) }
  claim if succeeds {
    result.fish == count and @has_thinned(old self, source, count)
  }

  if not (is_name(source) and is_name(destination)) { fail :malformed }
  fish = Count.of(count) else fail :range
  parts = pens.split(@source_pen(source, destination), fish) else fail :too_few

  @transfer(source, destination, parts.taken, take parts.remaining)
}

// Transfers the fish that weigh `cut` grams or more, and returns what was transferred.
pub fn Farm.grade(edit self, source: Str, destination: Str, cut: Int) -> Totals fails Refusal {
  spec due = refusals.of_grade(old self, source, destination, cut)
  claim if due is some(refusal) { fails refusal } else { succeeds }
  claim if succeeds { @has_transferred(old self, source, destination, result) }
  claim if succeeds {
    every weight: Int {
      @count_at(source, weight)
        == if weight < cut { (old self).count_at(source, weight) } else { 0 }
    }
  }

  if not (is_name(source) and is_name(destination)) { fail :malformed }
  grams = Weight.of(cut) else fail :range
  parts = pens.sieve(@source_pen(source, destination), grams)

  @transfer(source, destination, parts.rest, take parts.below)
}

// Transfers all of a pen's fish, and returns what was transferred.
pub fn Farm.merge(edit self, source: Str, destination: Str) -> Totals fails Refusal {
  spec due = refusals.of_merge(old self, source, destination)
  claim if due is some(refusal) { fails refusal } else { succeeds }
  claim if succeeds { @has_transferred(old self, source, destination, result) }
  claim if succeeds { @classes(source).is_empty() }

  if not (is_name(source) and is_name(destination)) { fail :malformed }

  @transfer(source, destination, @source_pen(source, destination), Pen())
}

// Removes a boatload of at most `load` live grams, from the fish that weigh `cut` grams or more,
// and returns what was removed. `yield` is gutted weight in thousandths of live weight.
pub fn Farm.harvest(edit self, name: Str, load: Int, cut: Int, yield: Int) -> Harvest
    fails Refusal {
  spec due = refusals.of_harvest(old self, name, load, cut, yield)
  claim if due is some(refusal) { fails refusal } else { succeeds }
  claim if succeeds {
    harvests.is_harvest_of(result, (old self).classes(name), load, cut, yield)
  }

  claim if succeeds { result == (old self).plan(name, load, cut, yield) }
  claim if succeeds {
    @has_gained(old self, name, -result.live.fish, -result.live.grams)
      and @differs_only_in(old self, [name])
  }

  claim if succeeds {
    spec eligible = pens.at_least((old self).classes(name), cut)
    every weight: Int {
      @count_at(name, weight)
        == (old self).count_at(name, weight) - pens.taken_at(eligible, result.live.fish, weight)
    }
  }

  // P6: the fish below the cut all stay.
  claim if succeeds {
    every weight: Int {
      weight >= cut or @count_at(name, weight) == (old self).count_at(name, weight)
    }
  }

  claim if succeeds {
    @totals_differ_by(old self, -result.live.fish, -result.live.grams)
  }

  claim if succeeds {
    @ledgers.has_booked(old @ledgers, [(name, :harvested)], result.live.fish, result.live.grams)
  }

  (answer, remaining) = @work_out_harvest(name, load, cut, yield)

  put_pen(edit @pens, name, remaining)
  @ledgers.record(name, :harvested, answer.live)
  answer
}

// The operations that only read.

// Returns a pen's histogram, in bins that are `width` grams wide.
pub fn Farm.show(self, name: Str, width: Int) -> Histogram fails Refusal {
  spec due = refusals.of_show(self, name, width)
  claim if due is some(refusal) { fails refusal } else { succeeds }
  claim if succeeds { pens.is_histogram_of(result, @classes(name), width) }

  if not is_name(name) { fail :malformed }
  grams = Weight.of(width) else fail :range
  pen = @pens.get(name) else fail :no_pen

  pens.histogram(pen, grams)
}

// Gives the answer or the refusal that `harvest` would.
pub fn Farm.plan(self, name: Str, load: Int, cut: Int, yield: Int) -> Harvest fails Refusal {
  spec due = refusals.of_harvest(self, name, load, cut, yield)
  claim if due is some(refusal) { fails refusal } else { succeeds }
  claim if succeeds {
    harvests.is_harvest_of(result, @classes(name), load, cut, yield)
  }

  @work_out_harvest(name, load, cut, yield).0
}

// Returns what has happened to a pen since it was created.
pub fn Farm.books(self, name: Str) -> Books fails Refusal {
  claim if refusals.of_books(self, name) is some(refusal) { fails refusal } else { succeeds }
  claim if succeeds {
    every account: Account {
      every measure: Measure {
        result.line(account).value(measure) == @ledgers.amount(name, account, measure)
      }
    }
  }

  // P7.
  claim if succeeds {
    result.is_balanced()
      and result.total.fish.value() == fish_in(@classes(name))
      and result.total.grams.value() == grams_in(@classes(name))
  }

  if not is_name(name) { fail :malformed }
  if not @pens.has(name) { fail :no_pen }

  @ledgers.of_pen(name)
}

// Returns the sum of every pen's books.
pub fn Farm.all_books(self) -> Books {
  claim every account: Account {
    every measure: Measure {
      result.line(account).value(measure) == @ledgers.over_all_pens(account, measure)
    }
  }

  // P4 and P7.
  claim result.is_balanced()
  claim result.total.fish.value() == @fish() and result.total.grams.value() == @grams()
  claim every measure: Measure { result.received.value(measure) == result.sent.value(measure) }

  @ledgers.of_farm()
}

// Steps that several operations share.

// Returns a harvest's answer, and the pen that it would leave.
fn Farm.work_out_harvest(self, name: Str, load: Int, cut: Int, yield: Int) -> (Harvest, Pen)
    fails Refusal {
  claim if succeeds {
    @pens.has(name)
      and fish_in(result.1.classes) == fish_in(@classes(name)) - result.0.live.fish
      and grams_in(result.1.classes) == grams_in(@classes(name)) - result.0.live.grams
  }

  if not is_name(name) { fail :malformed }
  most_grams = Load.of(load) else fail :range
  least_weight = Weight.of(cut) else fail :range
  thousandths = Yield.of(yield) else fail :range
  pen = @pens.get(name) else fail :no_pen
  parts = harvests.boatload(pen, most_grams, least_weight) else fail :too_few

  gutted = harvests.sale_sizes(parts.taken, thousandths)
  (Harvest { gutted, live: parts.taken.totals() }, take parts.remaining)
}

fn Farm.source_pen(self, source: Str, destination: Str) -> read Pen fails Refusal {
  pen = @pens.get(source) else fail :no_pen
  if source == destination { fail :same_pen }
  pen
}

// Adds `moved` to the destination, which is created if it's absent (R2), and leaves `remaining` in
// the source.
fn Farm.transfer(
  edit self,
  source: Str,
  destination: Str,
  moved: Pen,
  take remaining: Pen,
) -> Totals fails Refusal {
  proved require source != destination
  proved require pens.loses_nothing(@pens.get(source) else Pen(), moved, remaining)
  proved require every weight: Int {
    count_at(moved.classes, weight) + count_at(remaining.classes, weight)
      == @count_at(source, weight)
  }

  spec fits = fish_in((old self).classes(destination)) + moved.fish <= 10_000_000
  claim if fits { succeeds } else { fails :limit }
  claim if succeeds { @has_transferred(old self, source, destination, result) }

  joined = pens.combine(@pens.get(destination) else Pen(), moved) else fail :limit

  // What each pen gains or loses is what's booked below. Without these steps, proving that each
  // pen's books balance is slow, and so is the first build of a project that uses the library.
  prove differs_by(joined.classes, @classes(destination), moved.fish, grams_in(moved.classes))
  prove differs_by(remaining.classes, @classes(source), -moved.fish, -grams_in(moved.classes))

  put_pen(edit @pens, destination, joined)
  put_pen(edit @pens, source, remaining)

  // The fish have only changed pens. Without this step, the proof for the farm's books is slow.
  prove fish_in_all(@pens) == (old self).fish() and grams_in_all(@pens) == (old self).grams()

  totals = moved.totals()
  @ledgers.record(source, :sent, totals)
  @ledgers.record(destination, :received, totals)
  totals
}

// Creates or replaces a pen. Its claims let a caller's proof follow the farm's totals through that.
fn put_pen(edit by_name: Map<Text, Pen>, name: Str, take pen: Pen) {
  spec replaced = (old by_name).get(name) else Pen()
  claim every other: Text {
    other == name or by_name.get(other) == (old by_name).get(other)
  }

  claim fish_in_all(by_name)
    == fish_in_all(old by_name) - fish_in(replaced.classes) + fish_in(pen.classes)
  claim grams_in_all(by_name)
    == grams_in_all(old by_name) - grams_in(replaced.classes) + grams_in(pen.classes)

  by_name[name] = pen
}

// The terms that the claims use.

// These take the pens alone, for use where the farm's own claims aren't yet known to hold.
spec fn fish_in_all(by_name: Map<Text, Pen>) -> Int {
  by_name.values().sum(pen => fish_in(pen.classes))
}

spec fn grams_in_all(by_name: Map<Text, Pen>) -> Int {
  by_name.values().sum(pen => grams_in(pen.classes))
}

pub spec fn Farm.fish(self) -> Int { fish_in_all(@pens) }

pub spec fn Farm.grams(self) -> Int { grams_in_all(@pens) }

// The whole farm has this many more fish and grams than before. A loss is negative.
pub spec fn Farm.totals_differ_by(self, before: Farm, fish: Int, grams: Int) -> Bool {
  @fish() == before.fish() + fish and @grams() == before.grams() + grams
}

// A pen that's absent has no classes.
pub spec fn Farm.classes(self, name: Str) -> [Class] {
  pen = @pens.get(name) else return []
  pen.classes
}

pub spec fn Farm.count_at(self, name: Str, weight: Int) -> Int { count_at(@classes(name), weight) }

// The pen is there (R2), with this many more fish and grams than before. A loss is negative.
pub spec fn Farm.has_gained(self, before: Farm, name: Str, fish: Int, grams: Int) -> Bool {
  @pens.has(name)
    and fish_in(@classes(name)) == fish_in(before.classes(name)) + fish
    and grams_in(@classes(name)) == grams_in(before.classes(name)) + grams
}

// No other pen was changed, created or removed.
pub spec fn Farm.differs_only_in(self, before: Farm, names: [Str]) -> Bool {
  every other: Text {
    names.has(other) or @pens.get(other) == before.pens.get(other)
  }
}

// Just `moved` went from the source to the destination, and no fish changed its weight.
pub spec fn Farm.has_transferred(
  self,
  before: Farm,
  source: Str,
  destination: Str,
  moved: Totals,
) -> Bool {
  @has_gained(before, source, -moved.fish, -moved.grams)
    and @has_gained(before, destination, moved.fish, moved.grams)
    and @differs_only_in(before, [source, destination])
    and @ledgers.has_booked(
      before.ledgers,
      [(source, :sent), (destination, :received)],
      moved.fish,
      moved.grams,
    )
    and every weight: Int {
      @count_at(source, weight) + @count_at(destination, weight)
        == before.count_at(source, weight) + before.count_at(destination, weight)
    }
}

// Each weight in the pen has lost its share of `count` fish (R4).
pub spec fn Farm.has_thinned(self, before: Farm, name: Str, count: Int) -> Bool {
  every weight: Int {
    @count_at(name, weight)
      == before.count_at(name, weight) - pens.taken_at(before.classes(name), count, weight)
  }
}

// One pen has this many more fish and grams than before. A loss is negative.
spec fn differs_by(after: [Class], before: [Class], fish: Int, grams: Int) -> Bool {
  fish_in(after) == fish_in(before) + fish and grams_in(after) == grams_in(before) + grams
}

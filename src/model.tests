// Runs generated operations on a farm, and checks it against a tally of the fish and grams that
// came and went (P4), against itself before each refusal (P5), and against a model that's written
// from the spec and shares no logic with it. The model is what checks the answers of `books`.

import random
import ./commands
import ./farms { Farm }
import ./harvests { Harvest }
import ./ledgers { Books }
import ./pens { Bin, Histogram, Totals }
import ./refusals { Refusal }

type Name = a | b | c | d

type Step =
  | stock(Name, Int, Int)
  | smolt(Name, Int, Int, Int)
  | grow(Name, Int)
  | move(Name, Name, Int)
  | die(Name, Int)
  | grade(Name, Name, Int)
  | merge(Name, Name)
  | show(Name, Int)
  | harvest(Name, Int, Int, Int)
  | plan(Name, Int, Int, Int)
  | books(Name?)

type Answer =
  | ok(Totals)
  | shown(Histogram)
  | sold(Harvest)
  | booked(List<Totals>)
  | refused(Refusal)

const book_words: List<Text> = ["stocked", "gained", "in", "out", "dead", "harvested", "total"]

// The runs here are too short for a sum to outgrow an Int.
fn totals_in(books: Books) -> List<Totals> {
  Books { stocked, gained, received, sent, dead, harvested, total } = books
  [stocked, gained, received, sent, dead, harvested, total].map(sum => Totals {
    fish: sum.fish.to_int() else panic("too many fish"),
    grams: sum.grams.to_int() else panic("too many grams"),
  })
}

fn apply(edit farm: Farm, step: Step) -> Answer fails Refusal {
  match step {
    :stock(p, count, weight) => :ok(farm.stock(p.name, count, weight))
    :smolt(p, count, weight, spread) => :ok(farm.smolt(p.name, count, weight, spread))
    :grow(p, gain) => :ok(farm.grow(p.name, gain))
    :move(p, q, count) => :ok(farm.move(p.name, q.name, count))
    :die(p, count) => :ok(farm.die(p.name, count))
    :grade(p, q, cut) => :ok(farm.grade(p.name, q.name, cut))
    :merge(p, q) => :ok(farm.merge(p.name, q.name))
    :show(p, width) => :shown(farm.show(p.name, width))
    :harvest(p, load, cut, yield) => :sold(farm.harvest(p.name, load, cut, yield))
    :plan(p, load, cut, yield) => :sold(farm.plan(p.name, load, cut, yield))
    :books(some(p)) => :booked(totals_in(farm.books(p.name)))
    :books(none) => :booked(totals_in(farm.all_books()))
  }
}

// The model's pen is a list of (weight, count) pairs.
type Pairs = List<(Int, Int)>
type Posting { pen: Name, word: Text, amount: Totals }
type Model { pens: Map<Text, Pairs> = Map(), journal: List<Posting> = [] }

fn tidy(pairs: [(Int, Int)]) -> Pairs {
  var counts = Map<Int, Int>()
  for (weight, count) in pairs { counts.get_or_insert(weight, 0) += count }
  counts.map((weight, count) => (weight, count)).filter(pair => pair.1 != 0).sorted()
}

fn totals_of(pairs: [(Int, Int)]) -> Totals {
  Totals { fish: pairs.sum(pair => pair.1), grams: pairs.sum(pair => pair.0 * pair.1) }
}

// T(i) in R3, where the first i sizes add up to `part`.
fn running_total(amount: Int, part: Int, whole: Int) -> Int {
  product = i128(amount) * part
  Int(product / whole) + Int(2 * (product % whole) >= whole)
}

fn shares_of(amount: Int, sizes: [Int]) -> List<Int> {
  var parts: List<Int> = [0]
  for i, size in sizes { parts.push(parts[i] + size) }
  totals = parts.map(part => running_total(amount, part, parts[sizes.size]))
  List.filled_by(sizes.size, i => totals[i + 1] - totals[i])
}

fn sample(pen: Pairs, count: Int) -> Pairs fails Refusal {
  if count > totals_of(pen).fish { fail :too_few }
  counts = shares_of(count, pen.map(pair => pair.1))
  List.filled_by(pen.size, i => (pen[i].0, counts[i]))
}

// R10.
fn spread_out(count: Int, weight: Int, spread: Int) -> Pairs {
  rising = List.filled_by(spread, i => i + 1)
  counts = shares_of(count, rising + [spread + 1] + rising.reversed())
  List.filled_by(counts.size, i => (weight - spread + i, counts[i]))
}

fn grown(pen: Pairs, gain: Int) -> Pairs fails Refusal {
  if pen.is_empty() { fail :too_few }
  gains = shares_of(gain, pen.map(pair => pair.0 * pair.1))
  var pairs: Pairs = []
  for i, (weight, count) in pen {
    grams = gains[i]
    pairs.push((weight + grams / count, count - grams % count))
    pairs.push((weight + grams / count + 1, grams % count))
  }

  tidy(pairs)
}

fn binned(pen: Pairs, width: Int) -> Histogram {
  lows = Set.of(pen.map(pair => pair.0 - pair.0 % width)).keys().sorted()
  bins = lows.map(low => {
    inside = totals_of(pen.filter(pair => low <= pair.0 < low + width))
    Bin { low, fish: inside.fish, grams: inside.grams }
  })

  Histogram { bins, total: totals_of(pen) }
}

// R7. This counts down, so it doesn't assume that a larger catch is heavier. Rounding moves each of
// R3's running totals by at most half a fish, so a catch is never lighter than as many average fish
// by more than the range of the weights. That gives a count to start from.
fn largest_catch(eligible: Pairs, load: Int) -> Pairs fails Refusal {
  if eligible.is_empty() or totals_of(sample(eligible, 1)).grams > load { fail :too_few }
  all = totals_of(eligible)
  weight_range = eligible[eligible.size - 1].0 - eligible[0].0
  var count = min(all.fish, (load + weight_range) * all.fish / all.grams)
  while totals_of(sample(eligible, count)).grams > load { count -= 1 }
  tidy(sample(eligible, count))
}

// R8.
fn gutted(fish: Pairs, yield: Int) -> Pairs {
  fish.map(((weight, count)) => (weight * yield / 1000 + Int(weight * yield % 1000 >= 500), count))
}

fn check_range(number: Int, largest: Int) fails Refusal {
  if number < 1 or number > largest { fail :range }
}

fn find_pen(model: Model, p: Name, q: Name? = none) -> Pairs fails Refusal {
  pen = model.pens.get(p.name) else fail :no_pen
  if q == p { fail :same_pen }
  pen
}

// Puts the fish in P or takes them out, as the word that they're booked under says.
fn shift(edit model: Model, p: Name, word: Str, fish: Pairs) -> Answer {
  sign = if word == "stocked" or word == "in" { 1 } else { -1 }
  edit pen = model.pens.get_or_insert(p.name, [])
  pen = tidy(pen + fish.map(pair => (pair.0, sign * pair.1)))
  model.journal.push(Posting { pen: p, word, amount: totals_of(fish) })
  :ok(totals_of(fish))
}

fn transfer(edit model: Model, p: Name, q: Name, take fish: Pairs) -> Answer {
  _ = shift(edit model, p, "out", fish)
  shift(edit model, q, "in", fish)
}

// R9, summed over some pens.
fn books_of(model: Model, names: [Text]) -> List<Totals> {
  book_words.map(word => {
    if word == "total" { return totals_of(names.flat_map(name => model.pens[name])) }
    postings = model.journal.filter(one => one.word == word and names.has(one.pen.name))
    Totals {
      fish: postings.sum(one => one.amount.fish),
      grams: postings.sum(one => one.amount.grams),
    }
  })
}

fn apply_without_limits(edit model: Model, step: Step) -> Answer fails Refusal {
  match step {
    :stock(p, count, weight) => {
      check_range(count, 10_000_000)
      check_range(weight, 50_000)
      shift(edit model, p, "stocked", [(weight, count)])
    }
    :smolt(p, count, weight, spread) => {
      check_range(count, 10_000_000)
      check_range(weight, 50_000)
      check_range(spread, min(weight - 1, 50_000 - weight))
      shift(edit model, p, "stocked", spread_out(count, weight, spread))
    }
    :grow(p, gain) => {
      check_range(gain, 500_000_000_000)
      model.pens[p.name] = grown(find_pen(model, p), gain)
      model.journal.push(Posting {
        pen: p,
        word: "gained",
        amount: Totals { fish: 0, grams: gain },
      })

      :ok(totals_of(find_pen(model, p)))
    }
    :move(p, q, count) => {
      check_range(count, 10_000_000)
      transfer(edit model, p, q, sample(find_pen(model, p, q), count))
    }
    :die(p, count) => {
      check_range(count, 10_000_000)
      shift(edit model, p, "dead", sample(find_pen(model, p), count))
    }
    :grade(p, q, cut) => {
      check_range(cut, 50_000)
      transfer(edit model, p, q, find_pen(model, p, q).filter(pair => pair.0 >= cut))
    }
    :merge(p, q) => transfer(edit model, p, q, find_pen(model, p, q))
    :show(p, width) => {
      check_range(width, 50_000)
      :shown(binned(find_pen(model, p), width))
    }
    :harvest(p, load, cut, yield) => {
      check_range(load, 500_000_000_000)
      check_range(cut, 50_000)
      check_range(yield, 1000)
      fish = largest_catch(find_pen(model, p).filter(pair => pair.0 >= cut), load)
      _ = shift(edit model, p, "harvested", fish)
      :sold(Harvest { gutted: binned(gutted(fish, yield), 1000), live: totals_of(fish) })
    }
    :plan(p, load, cut, yield) => {
      var unused = copy model
      apply_without_limits(edit unused, :harvest(p, load, cut, yield))
    }
    :books(some(p)) => {
      _ = find_pen(model, p)
      :booked(books_of(model, [p.name]))
    }
    :books(none) => :booked(books_of(model, model.pens.keys()))
  }
}

// Tries the step on a copy, and keeps that only if it's within the limits.
fn apply_to_model(edit model: Model, step: Step) -> Answer fails Refusal {
  var trial = copy model
  answer = apply_without_limits(edit trial, step)
  for _, pen in trial.pens {
    if totals_of(pen).fish > 10_000_000 or pen.any(pair => pair.0 > 50_000) { fail :limit }
  }

  model = trial
  answer
}

fn contents(farm: Farm) -> Map<Text, Pairs> {
  var pairs = Map<Text, Pairs>()
  for name, pen in farm.pens {
    pairs[name] = pen.classes.map(class => (Int(class.weight), Int(class.count)))
  }

  pairs
}

fn check_steps(steps: [Step]) -> List<Answer> {
  var farm = Farm(), model = Model {}, answers = List<Answer>(), fish = 0, grams = 0
  for step in steps {
    before = farm
    answer = apply(edit farm, step) catch refusal { Answer.refused(refusal) }
    expected = apply_to_model(edit model, step) catch refusal { Answer.refused(refusal) }
    expect answer == expected
    expect contents(farm) == model.pens

    match (step, answer) {
      (_, :refused(_)) => expect farm == before  // P5.
      (:stock(_, count, weight), _) => (fish, grams) = (fish + count, grams + count * weight)
      (:smolt(_, count, _, _), :ok(added)) => (fish, grams) = (fish + count, grams + added.grams)
      (:grow(_, gain), _) => grams += gain
      (:die(_, count), :ok(dead)) => (fish, grams) = (fish - count, grams - dead.grams)
      (:harvest(_, _, _, _), :sold(sale)) =>
        (fish, grams) = (fish - sale.live.fish, grams - sale.live.grams)
      else => {}
    }

    expect totals_of(contents(farm).values().flat_map(pen => pen)) == Totals { fish, grams }  // P4.
    answers.push(answer)
  }

  for name, _ in model.pens {
    expect totals_in(farm.books(name)) == books_of(model, [name])
  }

  expect totals_in(farm.all_books()) == books_of(model, model.pens.keys())

  answers
}

test "any steps match the model and the tally" (steps: List<Step>) { _ = check_steps(steps) }

// Random counts seldom land on a half. R3's rounding repeats once the count passes the sizes' sum.
test "narrow batches match the model and the tally, however they're rounded" {
  for spread in 1..=8 {
    for count in 1..=(spread + 1).pow(2) {
      _ = check_steps([:stock(:a, 3, 99), :smolt(:a, count, 100, spread)])
    }
  }
}

test "the widest batch matches the model and the tally" {
  _ = check_steps([:smolt(:a, 9_950_000, 25_000, 24_999), :grow(:a, 5), :die(:a, 500)])
}

// A number of up to `max_digits` digits, which is as likely to be short as long.
fn draw_number(edit rng: random.Rng, max_digits: Int) -> Int {
  digits = 1 + rng.below(max_digits)
  rng.below(10.pow(digits))
}

fn draw_step(edit rng: random.Rng) -> Step {
  p = Name.all[rng.below(4)]
  q = Name.all[rng.below(4)]
  match rng.below(12) {
    0 | 1 => :stock(p, draw_number(edit rng, 7), draw_number(edit rng, 5))
    2 => :grow(p, draw_number(edit rng, 12))
    3 => :move(p, q, draw_number(edit rng, 7))
    4 => :die(p, draw_number(edit rng, 7))
    5 => :grade(p, q, draw_number(edit rng, 5))
    6 => :merge(p, q)
    7 => :harvest(p, draw_number(edit rng, 12), draw_number(edit rng, 5), rng.below(1002))
    8 => :plan(p, draw_number(edit rng, 12), draw_number(edit rng, 5), rng.below(1002))
    9 => :books(if p == q { none } else { p })
    10 => :smolt(p, draw_number(edit rng, 7), draw_number(edit rng, 5), draw_number(edit rng, 2))
    else => :show(p, draw_number(edit rng, 5))
  }
}

// Generated lists are short, and seldom fill a pen.
test "long runs match the model and the tally, and meet every refusal of a well-formed call" {
  var answers = List<Answer>()
  for seed in 0..20 {
    var rng = random.new(seed)
    answers.append(check_steps(List.filled_by(150, _ => draw_step(edit rng))))
  }

  for refusal in [Refusal.range, :no_pen, :same_pen, :too_few, :limit] {
    expect answers.has(:refused(refusal))
  }

  expect answers.count(answer => answer is :sold(_)) > 100
  expect answers.count(answer => answer is :refused(_)) < answers.size / 2
}

fn line_of(step: Step) -> Text {
  match step {
    :stock(p, count, weight) => "stock {p.name} {count} {weight}"
    :smolt(p, count, weight, spread) => "smolt {p.name} {count} {weight} {spread}"
    :grow(p, gain) => "grow {p.name} {gain}"
    :move(p, q, count) => "move {p.name} {q.name} {count}"
    :die(p, count) => "die {p.name} {count}"
    :grade(p, q, cut) => "grade {p.name} {q.name} {cut}"
    :merge(p, q) => "merge {p.name} {q.name}"
    :show(p, width) => "show {p.name} {width}"
    :harvest(p, load, cut, yield) => "harvest {p.name} {load} {cut} {yield}"
    :plan(p, load, cut, yield) => "plan {p.name} {load} {cut} {yield}"
    :books(some(p)) => "books {p.name}"
    :books(none) => "books"
  }
}

fn lines_of(bins: [Bin]) -> Text {
  bins.map(bin => "{bin.low} {bin.fish} {bin.grams}\n").join("")
}

// The proofs stop at the farm's methods, so this covers the text on either side of them.
test "lines of text get the model's answers" (seed: u16) {
  var rng = random.new(seed), farm = Farm(), model = Model {}
  for _ in 0..60 {
    step = draw_step(edit rng)
    printed = commands.run(edit farm, line_of(step)) catch refusal { "{refusal.word}" }
    answer = apply_to_model(edit model, step) catch refusal { Answer.refused(refusal) }
    expect printed == match answer {
      :ok(totals) => "ok {totals.fish} {totals.grams}\n"
      :shown(Histogram { bins, total }) => "{lines_of(bins)}total {total.fish} {total.grams}\n"
      :sold(Harvest { gutted: sale, live }) => lines_of(sale.bins)
        + "gutted {sale.total.fish} {sale.total.grams}\nok {live.fish} {live.grams}\n"
      :booked(sums) =>
        List.filled_by(7, i => "{book_words[i]} {sums[i].fish} {sums[i].grams}\n").join("")
      :refused(refusal) => "{refusal.word}"
    }
  }
}

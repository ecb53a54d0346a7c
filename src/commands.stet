// The driver's language: one line of text in, and its answer out.

import ./farms { Farm }
import ./harvests { Harvest }
import ./ledgers { Books }
import ./pens { Histogram, Totals }
import ./refusals { Refusal }

// An operation's fields are its names, and then its numbers.
table Operation | min_names: Size | max_names: Size | number_count: Size {
  stock         | 1               | 1               | 2
  smolt         | 1               | 1               | 3
  grow          | 1               | 1               | 1
  move          | 2               | 2               | 1
  die           | 1               | 1               | 1
  grade         | 2               | 2               | 1
  merge         | 2               | 2               | 0
  show          | 1               | 1               | 1
  harvest       | 1               | 1               | 3
  plan          | 1               | 1               | 3
  books         | 0               | 1               | 0
}

type Command { operation: Operation, names: List<Str>, numbers: List<Int> }
  where operation.min_names <= names.size <= operation.max_names,
    numbers.size == operation.number_count

const separators = ascii_set(" \t")

// An operation's name, the most fields that any takes, and one more to show that there are extra.
const words_needed = 6

// Runs the operation on a line, which comes without its ending, and returns the lines to print.
// A blank line has none.
pub fn run(edit farm: Farm, line: [u8]) -> Text fails Refusal {
  // P5, for a line's own refusals too.
  claim if fails { identical(farm, old farm) }

  // A byte that isn't UTF-8 becomes U+FFFD, which no field accepts either.
  text = line.utf8_lossy()
  Command { operation, names, numbers } = parse(text) else return ""

  match operation {
    :stock => ok_line(farm.stock(names[0], numbers[0], numbers[1]))
    :smolt => ok_line(farm.smolt(names[0], numbers[0], numbers[1], numbers[2]))
    :grow => ok_line(farm.grow(names[0], numbers[0]))
    :move => ok_line(farm.move(names[0], names[1], numbers[0]))
    :die => ok_line(farm.die(names[0], numbers[0]))
    :grade => ok_line(farm.grade(names[0], names[1], numbers[0]))
    :merge => ok_line(farm.merge(names[0], names[1]))
    :show => histogram_lines(farm.show(names[0], numbers[0]), "total")
    :harvest => harvest_lines(farm.harvest(names[0], numbers[0], numbers[1], numbers[2]))
    :plan => harvest_lines(farm.plan(names[0], numbers[0], numbers[1], numbers[2]))
    :books => books_lines(if names.is_empty() { farm.all_books() } else { farm.books(names[0]) })
  }
}

// Returns none for a blank line.
fn parse(line: Str) -> Command? fails Refusal {
  words = leading_words(line)
  operation = Operation.from_name(try words.first()) else fail :unknown_op

  fields = words[1..]
  name_count = fields.size - operation.number_count
  if name_count < operation.min_names { fail :missing }
  if name_count > operation.max_names { fail :malformed }

  // The farm checks names too, but a bad one has to be found before a number that overflows.
  names = fields[..name_count]
  numerals = fields[name_count..]
  if not (names.all(farms.is_name) and numerals.all(is_numeral)) { fail :malformed }

  // Digits that don't fit in an Int are outside every range. The farm checks the others.
  numbers = numerals.map(numeral => numeral.parse_digits(10) else fail Refusal.range)
  Command { operation, names, numbers }
}

// Returns only as many words as can affect the answer, since a line may hold millions.
fn leading_words(line: Str) -> List<Str> {
  var words = List<Str>(), rest = line[line.skip(0, separators)..]
  while not rest.is_empty() and words.size < words_needed {
    end = rest.find_in(separators) else rest.size
    words.push(rest[..end])
    rest = rest[rest.skip(end, separators)..]
  }

  words
}

fn is_numeral(field: Str) -> Bool { field.bytes.all(c => c.is_digit()) }

fn ok_line(totals: Totals) -> Text { "ok {totals.fish} {totals.grams}\n" }

fn histogram_lines(histogram: Histogram, total_word: Str) -> Text {
  var lines = ""
  for bin in histogram.bins { lines.add("{bin.low} {bin.fish} {bin.grams}\n") }
  lines.add("{total_word} {histogram.total.fish} {histogram.total.grams}\n")
  lines
}

fn harvest_lines(harvest: Harvest) -> Text {
  histogram_lines(harvest.gutted, "gutted") + ok_line(harvest.live)
}

fn books_lines(books: Books) -> Text {
  """
    stocked {books.stocked.fish} {books.stocked.grams}
    gained {books.gained.fish} {books.gained.grams}
    in {books.received.fish} {books.received.grams}
    out {books.sent.fish} {books.sent.grams}
    dead {books.dead.fish} {books.dead.grams}
    harvested {books.harvested.fish} {books.harvested.grams}
    total {books.total.fish} {books.total.grams}

    """
}

#!/bin/sh
# Uses the library as a farm's software would: from another project, which adds it as a package.
# That project calls every operation and every function that the spec promises, and names each type
# that they take or give, so none of them can be out of a caller's reach.
set -eu

library=$(cd "$(dirname "$0")/../src" && pwd)
stet new app tool empty > /dev/null
cd app
stet add "$library" salmon/farms

cat > src/main.stet <<'STET'
import salmon/farms { Farm }
import salmon/farms/harvests { Harvest }
import salmon/farms/ledgers { Books, Sum }
import salmon/farms/pens { Bin, Class, Histogram, Pen, Sieved, Split, Totals }
import salmon/farms/refusals { Refusal }
import salmon/farms/units { Count, Gain, Weight }

fn print_totals(totals: Totals) { Console.print("ok {totals.fish} {totals.grams}") }

fn print_refusal(refusal: Refusal) { Console.print("error {refusal.word}") }

fn print_bins(histogram: Histogram) {
  bins: [Bin] = histogram.bins
  Console.print(bins.map(bin => "{bin.low}:{bin.fish}").join(" "))
}

fn print_classes(pen: Pen) {
  classes: [Class] = pen.classes
  Console.print(classes.map(class => "{class.count}x{class.weight}").join(" "))
}

fn print_harvest(harvest: Harvest) {
  print_bins(harvest.gutted)
  print_totals(harvest.live)
}

fn print_books(books: Books) {
  sums: List<Sum> = [books.stocked, books.received, books.harvested, books.total]
  Console.print(sums.map(sum => "{sum.fish}/{sum.grams}").join(" "))
}

fn use_farm() {
  var farm = Farm()
  print_totals(farm.stock("a", 4, 100))
  print_totals(farm.grow("a", 2))
  print_totals(farm.grade("a", "b", 101))
  print_totals(farm.move("a", "b", 1))
  print_totals(farm.die("b", 1))
  print_totals(farm.merge("a", "b"))
  print_bins(farm.show("b", 1))
  before = farm
  print_harvest(farm.plan("b", 150, 100, 840))
  Console.print("unchanged {farm == before}")
  print_harvest(farm.harvest("b", 150, 101, 840))
  print_books(farm.books("b"))
  print_books(farm.all_books())
  print_totals(farm.smolt("c", 9, 100, 2))
  _ = farm.die("a", 1) catch refusal { return print_refusal(refusal) }
}

fn use_pens() {
  var pen = Pen()
  _ = pen.stock(Count(3), Weight(100))
  _ = pen.stock(Count(1), Weight(200))
  grown = pens.grow(pen, Gain(17)) else panic("the fish are light")
  halves: Split = pens.split(grown, 2) else panic("there are four fish")
  print_classes(halves.taken)
  whole = pens.combine(halves.taken, halves.remaining) else panic("there is room")
  graded: Sieved = pens.sieve(whole, 104)
  print_classes(graded.rest)
  print_bins(pens.histogram(whole, Weight(100)))
}

fn main() {
  use_farm()
  use_pens()
}
STET

stet run src/main.stet > out
diff - out <<'EXPECTED'
ok 4 400
ok 4 402
ok 2 202
ok 1 100
ok 1 101
ok 1 100
100:2 101:1
0:1
ok 1 100
unchanged true
0:1
ok 1 101
0/0 4/402 1/101 2/200
4/400 4/402 1/101 2/200
ok 9 900
error too-few
1x103 1x104
1x104 1x207
100:3 200:1
EXPECTED

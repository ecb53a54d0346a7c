# Pen size distribution tracker

This program keeps track of how many fish of each weight are in each pen of a salmon farm, through
stocking, growth, grading, transfers, deaths and harvests. It tells you what a harvest would bring,
and it keeps each pen's books. It counts in whole fish and whole grams, and never loses either.

It's a library for farm software that's written in Stet. It comes with a command, called the driver,
that reads one operation a line and prints each answer.

## From smolt to harvest
Run `stet build`, which writes the driver to tmp/main. The driver starts with an empty farm each
time, and saves nothing. This follows one pen, named north:

```sh
tmp/main <<'END'
smolt north 150000 100 36
grow north 735000000
die north 6000
show north 1000
harvest north 200000000 5000 840
books north
END
```

It prints:

```text
ok 150000 15000000
ok 150000 750000000
ok 6000 30000000
3000 14305 52928350
4000 55749 252974100
5000 57853 313247900
6000 16093 100849650
total 144000 720000000
4000 27941 127081542
5000 7773 40916988
gutted 35714 167998530
ok 35714 199998250
stocked 150000 15000000
gained 0 735000000
in 0 0
out 0 0
dead 6000 30000000
harvested 35714 199998250
total 108286 520001750
```

Each of those lines ends with a number of fish and a number of grams.
1. `smolt` stocks 150,000 young fish of 100 g, give or take 36 g. They weigh 15 tonnes.
2. `grow` adds 735 tonnes, which brings the pen to 750.
3. `die` removes 6,000 fish, which weigh 30 tonnes.
4. `show` lists the rest in bins of 1,000 g, and then their total. The first bin has the 14,305 fish
   that weigh from 3,000 to 3,999 g.
5. `harvest` loads a boat that takes 200 tonnes with fish of 5,000 g or more, which gut to 84% of
   their live weight. It lists their sale sizes, which are bins of 1,000 g by gutted weight. Then it
   gives their gutted total and their live total.
6. `books` prints the last seven lines, which say what has happened to the pen and what it holds.

## The operations
P and Q are the names of pens. A name has 1 to 32 letters, digits, hyphens and underscores. A pen is
created when you first stock it or transfer to it. All numbers are whole, and weights are in grams.

| Operation | What it does |
|-|-|
| `stock P COUNT WEIGHT` | It adds COUNT fish that each weigh WEIGHT. |
| `smolt P COUNT WEIGHT SPREAD` | It adds COUNT fish within SPREAD of WEIGHT, most of them near it. |
| `grow P GAIN` | It shares GAIN grams among the fish, in proportion to their weights. |
| `move P Q COUNT` | It transfers COUNT fish to Q, from across P's weights. |
| `die P COUNT` | It removes COUNT fish, from across P's weights. |
| `grade P Q CUT` | It transfers the fish that weigh CUT or more to Q. |
| `merge P Q` | It transfers all of P's fish to Q. |
| `show P WIDTH` | It prints a histogram, whose bins are WIDTH grams wide. |
| `harvest P LOAD CUT YIELD` | It removes at most LOAD live grams of the fish that weigh CUT or more. YIELD is gutted weight in thousandths of live weight. |
| `plan P LOAD CUT YIELD` | It gives the answer that `harvest` would, and leaves the fish in the pen. |
| `books P` | It prints P's books. |
| `books` | It prints the books of the whole farm. |

An operation that can't be done is refused, and changes nothing. The driver prints the reason, as in
`error too-few`, gives the line's number on standard error, and carries on. At the end it exits 1 if
anything was refused, and otherwise 0. SPEC.md has the exact rules, limits and refusals.

## Advice and limits
### Small deaths
Book small deaths together where you can. Each operation is rounded by itself, so many tiny deaths
all fall on the middle weights. From ten classes of 100 fish, 500 of `die P 1` empty the
middle four, where one `die P 500` halves each.

### Small gains
Save up gains until they average 5 g a fish. Each `grow` leaves a fish less than a gram from its
exact share, but it can err the same way every time. So a fish whose share is under half a gram may
never grow, while others become giants. The totals stay right, and there's no warning. This is the
same gain after `smolt a 150000 100 36`, booked in three ways:

| Booked as | Each gain, per fish | Lightest fish | Heaviest fish | Standard deviation |
|-|-|-|-|-|
| one `grow a 734400000` | 4,896 g | 3,197 g | 6,795 g | 754 g |
| 960 of `grow a 765000` | 5.1 g | 2,944 g | 6,856 g | 759 g |
| 14,400 of `grow a 51000` | 0.34 g | 64 g | 14,490 g | 854 g |

A share goes by weight, so 5 g isn't enough for a fish that's under a tenth of the pen's mean. One
of 100 g among 1,000 of 5,000 g gets nothing from three of `grow a 20000`, and 1 g from one
`grow a 60000`.

### Choosing SPREAD
`smolt` stocks a whole delivery in one line. Give it the count, the mean weight, and a SPREAD of
about 2.4 times the standard deviation on the delivery note. For a mean of 100 g and a standard
deviation of 15 g, that's 36, which gives fish of 64 to 136 g, most of them near 100 g.

A batch is answered and booked as what its fish weigh. With an even SPREAD that's always
COUNT × WEIGHT. With an odd one, rounding can leave the whole batch up to SPREAD grams lighter, so
`smolt a 2 100 1` adds fish of 99 g and 100 g, and answers `ok 2 199`.

### Reading a log
With a plain `< FILE`, the driver reads only what the file held at the start, so lines that are
added later go unread. If its last line has no ending and the file has grown since, that line isn't
run. The earlier answers stand, and the driver says why on standard error and exits 3.

There's a limit: a line that's still unfinished when the driver reaches it looks whole, and is run.
So have whatever writes the log add each line in one write, with its ending. A file that's already
partly read, or is opened with `<>`, is read like a pipe, until there's no more in it. Its last line
is then run even if it has no ending.

Send the answers somewhere else. If standard output or standard error is the file that's being read,
as in `< log >> log` or `< log 2>> log`, the driver runs nothing, says why and exits 3. It can't
tell when they get there through another program, as in `| tee -a log`. Nor can it tell on a system
that has no /dev/stdin, with no file descriptor to spare, or if the file's path is over 4,096 bytes.

## The library
Add it to your Stet project with `stet add DIR/src salmon/farms`, where DIR is this folder. A `Farm`
has a method for each operation, which returns the answer or fails with a `Refusal`, whose `word` is
the spec's.

```stet
import salmon/farms { Farm }

test "moving smolt" {
  var farm = Farm()
  _ = farm.stock("north", 1000, 250)
  moved = farm.move("north", "south", 400)
  expect moved.fish == 400 and moved.grams == 100_000
  expect farm.die("south", 401) fails :too_few
}
```

`harvest` and `plan` return a `Harvest`, from `salmon/farms/harvests`. `books(name)` and
`all_books()` return `Books`, from `salmon/farms/ledgers`, where `in` and `out` are named `received`
and `sent`, and each number is a `big.Integer`.

`salmon/farms/pens` has `split`, `combine`, `sieve`, `grow` and `histogram`, which work on pens
without a farm. `Refusal` is in `salmon/farms/refusals`, and the ranged types for numbers are in
`salmon/farms/units`.

## What's proved
`stet prove` shows that these hold for every input. In them, to share an amount is to divide it in
proportion, lightest weight first, and round the running total to a whole number, with halves going
up.

These are proved of pens:
- A pen lists its weights in ascending order, with none empty or repeated. It holds at most
  10,000,000 fish, each of 1 to 50,000 g.
- `split` succeeds exactly when the count is from 1 to the pen's fish. It takes exactly that many,
  and at every weight the two counts are nonnegative and sum to the original. Each weight gives its
  share, which is less than one fish from its exact proportion.
- `combine` succeeds exactly when the fish total at most 10,000,000, and each weight's count is then
  the sum of the two.
- `sieve` gives exactly the fish below the cut, and exactly the rest.
- `split`, `combine` and `sieve` keep every gram. Stocking a pen adds just the fish that were given.
- `grow` succeeds exactly when the pen has fish and none would go over 50,000 g. The fish of each
  weight get their share of the gain, and divide it as evenly as whole grams allow. The pen keeps
  its fish and gains exactly the grams that were given. In one `grow`, each fish gains less than a
  gram more or less than its exact proportion. Growth never leaves more fish under any cut than
  there were before. Rounding never refuses a gain that would fit if all the fish grew by the same
  percentage.
- A histogram's bins ascend, start at multiples of the width, and are never empty. Every fish is in
  the bin that covers its weight, each bin has just its own fish and grams, and the bins add up to
  the total, which is the pen's.

These are proved of a farm's methods, whatever their arguments:
- A call is refused exactly when the spec says, with the first refusal that applies, and then leaves
  the farm unchanged.
- A call that succeeds leaves the pens that it names with the spec's count at every weight, and
  creates the stocked or destination pen if it's absent. No pen is removed, and no other is changed
  or created.
- The answer is the fish and grams that were added, transferred or removed. For `grow` it's the
  pen's new totals, and for `show` it's that pen's histogram.
- `smolt` adds exactly COUNT fish, and none is more than SPREAD grams from WEIGHT. They're shared
  over those weights in the shape of a triangle whose peak is at WEIGHT. No weight in the pen loses
  a fish. The batch weighs COUNT × WEIGHT if SPREAD is even, and otherwise from 0 to SPREAD grams
  less.
- A harvest's catch is shared over the weights at the cut or above. It never overloads the boat,
  never takes a fish below the cut, and no larger catch that's shared in that way would fit.
- A harvest's sale sizes ascend, and none is empty. Every harvested fish is in just the one that
  covers its gutted weight, to the nearest gram. Each has just its own fish and gutted grams, and
  `gutted` is their sum.
- `plan` gives the answer or the refusal that `harvest` would, and can't change the farm.
- A farm starts empty. `stock` and `smolt` add just their fish and grams to the farm's totals,
  `grow` adds just its gain, `die` and `harvest` remove just what they answer, and no other method
  changes them.
- Each stocking, gain, death and harvest is booked once, on its own line of that pen's books. A
  transfer is booked out of one pen and into the other. `books` gives a pen's exact sums, however
  large, and `all_books` adds them up over all pens.
- Every pen's books balance, in fish and in grams, and their `total` is what the pen holds. So do
  the farm's, where in equals out.
- Two farms are `==` exactly when their pens and each pen's books are, however large the sums.
- No method can panic or overflow. That each one finishes is only tested.

Just three things are proved of the driver:
- Running a line that's refused leaves the farm unchanged. That the driver then goes on to the next
  line with the same farm is only tested.
- Before it waits for more input, all that it has printed to standard output is written out. This
  doesn't cover standard error, where a message that can't be written is dropped.
- It reads no input unless its check for an output that's the input file has found none. That the
  check finds one is only tested.

The compiler also checks that the library does no input or output, and that the driver uses no
network or other programs, and no files but /dev/stdin, /dev/stdout and /dev/stderr.

## What's only tested
`stet test --scripts` runs the tests in src/, and the scripts in test/, which use the built driver.
- Examples in src/examples/ test that a line of text makes the right call and prints its answer.
  Generated lines test that too, against a model of the spec. That model also checks the farm, apart
  from the proofs.
- Examples also test line endings, the refusals that come from reading a line's fields, how each
  refusal's word is spelled, line numbers and exit codes, and that each line is answered before the
  driver waits for more.
- Generated logs that are cut at any byte test that half of a line isn't run once its file has
  grown. A script tries that on the built driver.
- test/same_file.sh tests that nothing runs when an output is the input file, however each is opened
  or named. That a terminal or a socket on both sides still works was tried by hand.
- Other scripts try unreadable input, unwritable output, a slow reader, a closed pipe, an input file
  that grows or shrinks, a full pen of 50,000 different weights, the widest batch, lines of 10 MB
  and more, and books that pass 64 bits.
- One example tests that a SPREAD of 2.4 standard deviations gives about that standard deviation.
- test/readme.sh runs this page's first example, and test/small_gains.sh checks the table of small
  gains.
- test/library.sh tests that another project can add the library and use all of it.
- Speed is measured by hand. A `harvest` or `plan` on 10,000,000 fish of 50,000 different weights
  takes about 15 ms, and the widest `smolt` takes about 2 ms.

## What's checked at run time
`Pen.stock`, `pens.grow` and `pens.histogram` take their numbers as the ranged types in
`salmon/farms/units`. Code that calls them directly with a number outside its range panics, so
convert it first, as with `Gain.of`. A farm's methods do that, and refuse it as `range`.

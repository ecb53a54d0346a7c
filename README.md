# Pen size distribution tracker

A library that tracks the weight distribution of each pen on a salmon farm through stocking, growth,
grading, transfers, deaths and harvests, in whole fish and whole grams, and keeps each pen's books.
It comes with a driver that reads one operation a line. SPEC.md has the operations and their rules.

Book small deaths together where you can. Each operation is rounded by itself (R3), so many tiny
deaths all fall on the middle weights. From ten classes of 100 fish, 500 of `die P 1` empty the
middle four, where one `die P 500` halves each.

Save up gains until they average 5 g a fish. Each `grow` leaves a fish less than a gram from its
exact share, but it can err the same way every time. So a fish whose share is under half a gram may
never grow, while others become giants. The totals stay right, and there's no warning. This is the
same gain after `smolt a 150000 100 36`, booked in three ways:

| Booked as | Each gain, per fish | Lightest fish | Heaviest fish | Standard deviation |
|-|-|-|-|-|
| one `grow a 734400000` | 4,896 g | 3,197 g | 6,795 g | 754 g |
| 960 of `grow a 765000` | 5.1 g | 2,944 g | 6,856 g | 759 g |
| 14,400 of `grow a 51000` | 0.34 g | 64 g | 14,490 g | 854 g |

A share goes by weight, so 5 g isn't enough for a fish that's under a tenth of the pen's mean. One
of 100 g among 1,000 of 5,000 g gets nothing from three of `grow a 20000`, and 1 g from one
`grow a 60000`.

## The driver
`stet build` writes it to tmp/main.

    $ printf 'stock a 3 100\nstock a 1 200\ngrow a 17\nshow a 100\n' | tmp/main
    ok 3 300
    ok 1 200
    ok 4 517
    100 3 310
    200 1 207
    total 4 517

`smolt` stocks a whole delivery in one line. Give it the count, the mean weight, and a SPREAD of
about 2.4 times the standard deviation on the delivery note. For a mean of 100 g and a standard
deviation of 15 g, that's 36, which gives fish of 64 to 136 g, most of them near 100 g.

    $ printf 'smolt a 150000 100 36\nshow a 25\n' | tmp/main
    ok 150000 15000000
    50 7232 511062
    75 65741 5861914
    100 68481 7527436
    125 8546 1099588
    total 150000 15000000

A batch is answered and booked as what its fish weigh. With an even SPREAD that's always
COUNT × WEIGHT. With an odd one, rounding can leave the whole batch up to SPREAD grams lighter, so
`smolt a 2 100 1` adds fish of 99 g and 100 g, and answers `ok 2 199`.

This loads a boat that takes 14,000 g with fish of 4,000 g or more, which gut to 84% of their live
weight. `plan` in place of `harvest` gives the same answer, and leaves the fish in the pen.

    $ printf 'stock a 4 4000\nstock a 2 6000\nharvest a 14000 4000 840\nbooks a\n' | tmp/main
    ok 4 16000
    ok 2 12000
    3000 2 6720
    5000 1 5040
    gutted 3 11760
    ok 3 14000
    stocked 6 28000
    gained 0 0
    in 0 0
    out 0 0
    dead 0 0
    harvested 3 14000
    total 3 14000

### Reading a log
With `< FILE`, the driver reads only what the file held at the start, so lines that are added later
go unread. If its last line has no ending and the file has grown since, that line isn't run. The
earlier answers stand, and the driver says why on standard error and exits 3.

There's a limit: a line that's still unfinished when the driver reaches it looks whole, and is run.
So have whatever writes the log add each line in one write, with its ending. A file that's already
partly read, or is opened with `<>`, is read like a pipe, until there's no more in it.

Send the answers somewhere else. If standard output or standard error is the file that's being read,
as in `< log >> log` or `< log 2>> log`, the driver runs nothing, says why and exits 3. It can't
tell when they get there through another program, as in `| tee -a log`, or on a system that has no
/dev/stdin.

## The library
Add it to your Stet project with `stet add DIR/src salmon/farms`, where DIR is this folder. A `Farm`
has a method for each operation, which returns the answer or fails with a `Refusal`, whose `word` is
the spec's.

```stet
import salmon/farms { Farm }

test "moving smolt" {
  var farm = Farm()
  _ = farm.stock("north", 1000, 250)
  moved = farm.move("north", "south", 400)
  expect moved.fish == 400 and moved.grams == 100_000
  expect farm.die("south", 401) fails :too_few
}
```

`harvest` and `plan` return a `Harvest`, from `salmon/farms/harvests`. `books(name)` and
`all_books()` return `Books`, from `salmon/farms/ledgers`, where `in` and `out` are named `received`
and `sent`, and each number is a `big.Integer`.

`salmon/farms/pens` has `split`, `combine`, `sieve`, `grow` and `histogram`, which work on pens
without a farm. `Refusal` is in `salmon/farms/refusals`, and the ranged types for numbers are in
`salmon/farms/units`.

## What's proved
Labels such as R1 and P1 are SPEC.md's rules and promises.

Of pens:
- A pen's classes are in ascending weight, with none empty or repeated (R1). It holds at most
  10,000,000 fish, each of 1 to 50,000 g.
- `split` succeeds exactly when the count is from 1 to the pen's fish. It takes exactly that many,
  and at every weight the two counts are nonnegative and sum to the original (P1). Each weight gives
  the share that R3 and R4 say, which is less than one fish from its exact proportion.
- `combine` succeeds exactly when the fish total at most 10,000,000, and each weight's count is then
  the sum of the two (P2).
- `sieve` gives exactly the fish below the cut, and exactly the rest (P3).
- `split`, `combine` and `sieve` keep every gram. Stocking a pen adds just the fish that were given.
- `grow` succeeds exactly when the pen has fish and none would go over 50,000 g. The fish then have
  the weights that R3 and R5 say. The pen keeps its fish and gains exactly the grams that were
  given. In one `grow`, each fish gains less than a gram more or less than its exact share. Growth
  never leaves more fish under any cut than there were before. Rounding never refuses a gain that
  would fit if all the fish grew by the same percentage.
- A histogram's bins ascend, and none is empty. Every fish is in the bin that R6 says, each bin has
  just its own fish and grams, and the bins add up to the total, which is the pen's.

Of a farm's methods, whatever their arguments:
- A call is refused exactly when the spec says, with the first refusal that applies, and then leaves
  the farm unchanged (P5).
- A call that succeeds leaves the pens that it names with the spec's count at every weight, and
  creates the stocked or destination pen if it's absent (R2). No pen is removed, and no other is
  changed or created.
- The answer is the fish and grams that were added, transferred or removed. For `grow` it's the
  pen's new totals, and for `show` it's that pen's histogram.
- `smolt` adds exactly COUNT fish, at the weights that R10 says, and none more than SPREAD grams
  from WEIGHT (P9). No weight in the pen loses a fish (P10). The batch weighs COUNT × WEIGHT if
  SPREAD is even, and otherwise from 0 to SPREAD grams less.
- A harvest takes the catch that R7 says. It never overloads the boat, never takes a fish below the
  cut, and no larger catch of the eligible fish would fit (P6).
- A harvest's sale sizes ascend, and none is empty. Every harvested fish is in just the size that R8
  says, each size has just its own fish and gutted grams, and `gutted` is their sum (P8).
- `plan` gives the answer or the refusal that `harvest` would, and can't change the farm.
- A farm starts empty. `stock` and `smolt` add just their fish and grams to the farm's totals,
  `grow` adds just its gain, `die` and `harvest` remove just what they answer, and no other method
  changes them (P4).
- Each stocking, gain, transfer, death and harvest is booked once, just where R9 says. `books` gives
  a pen's exact sums, however large, and `all_books` adds them up over all pens.
- Every pen's books balance, in fish and in grams, and their `total` is what the pen holds. So do
  the farm's, where in equals out (P7).
- Two farms are `==` exactly when their pens and each pen's books are, however large the sums (P13).
- No method can panic or overflow. That each one finishes is only tested.

Of the driver, just three things:
- Running a line that's refused leaves the farm unchanged. That the driver then goes on to the next
  line with the same farm is only tested.
- Before it waits for more input, all that it has printed to standard output is written out. This
  doesn't cover standard error, where a message that can't be written is dropped.
- It reads no input unless its check for an output that's the input file has found none. That the
  check finds one is only tested.

The compiler also checks that the library does no input or output, and that the driver uses no
network or other programs, and no files but /dev/stdin, /dev/stdout and /dev/stderr.

## What's only tested
- That a line of text makes the right call and prints its answer: by examples, and on generated
  lines against a model of the spec. That model also checks the farm, apart from the proofs.
- That half of a line isn't run once its file has grown: on generated logs that are cut at any byte,
  and on the built driver.
- By test/same_file.sh: that nothing runs when an output is the input file, however each is opened
  or named. That a terminal or a socket on both sides still works was tried by hand.
- By examples: line endings, the refusals that come from reading a line's fields, how each refusal's
  word is spelled, line numbers and exit codes, and that each line is answered before the driver
  waits for more.
- By the scripts in test/, on the built driver: unreadable input, unwritable output, a slow reader,
  a closed pipe, an input file that grows or shrinks, a full pen of 50,000 classes, the widest
  batch, lines of 10 MB and more, and books that pass 64 bits.
- By one example: that a SPREAD of 2.4 standard deviations gives about that standard deviation.
- By test/small_gains.sh: the table of small gains above.
- By test/library.sh: that another project can add the library and use all of it.
- By hand: speed. A `harvest` or `plan` on 10,000,000 fish in 50,000 classes takes about 15 ms, and
  the widest `smolt` about 2 ms.

## What's checked at run time
`Pen.stock`, `pens.grow` and `pens.histogram` take their numbers as the ranged types in
`salmon/farms/units`. Code that calls them directly with a number outside its range panics, so
convert it first, as with `Gain.of`. A farm's methods do that, and refuse it as `range`.

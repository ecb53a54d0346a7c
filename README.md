# Pen size distribution tracker

A library that tracks the weight distribution of each pen on a salmon farm through stocking, growth,
grading, transfers and deaths, in whole fish and whole grams. It comes with a driver that reads one
operation a line. SPEC.md has the operations and their rules.

## The driver
`stet build` writes it to tmp/main.

    $ printf 'stock a 3 100\nstock a 1 200\ngrow a 17\nshow a 100\n' | tmp/main
    ok 3 300
    ok 1 200
    ok 4 517
    100 3 310
    200 1 207
    total 4 517

## The library
A `Farm` has a method for each operation, which returns the answer or fails with a `Refusal`, whose
`word` is the spec's. From a file in src/:

```stet
import ./farms { Farm }

test "moving smolt" {
  var farm = Farm()
  _ = farm.stock("north", 1000, 250)
  moved = farm.move("north", "south", 400)
  expect moved.fish == 400 and moved.grams == 100_000
  expect farm.die("south", 401) fails :too_few
}
```

src/pens.stet has `split`, `combine` and `sieve`, which work on pens without a farm.

## What's proved
- A pen's classes are in ascending weight, with none empty or repeated. It holds at most 10,000,000
  fish, each of 1 to 50,000 g.
- `split` succeeds exactly when the count is from 1 to the pen's fish. It takes exactly that many,
  and at every weight the two counts are nonnegative and sum to the original (P1).
- `combine` succeeds exactly when the fish total at most 10,000,000, and each weight's count is then
  the sum of the two (P2).
- `sieve` gives exactly the fish below the cut, and exactly the rest (P3).
- Those three keep every gram. Stocking a pen adds just the fish that were given. When a pen's
  growth succeeds, it keeps its fish and gains exactly the grams that were given.
- The function that works out shares rounds exactly as R3 says.
- A histogram's bins add up to its total.
- A farm's method that refuses leaves the farm unchanged (P5), and none of them can panic or
  overflow, whatever its arguments.

The compiler also checks that the library does no input or output, and that the driver uses no
files, network or other programs.

## What's only tested
- Against a model of the spec, on generated operations: that the farm's books balance (P4), that
  each share goes to the right fish (R4, R5) and each fish to the right bin (R6), which pens are
  created (R2), and which refusal is given.
- By examples: reading lines, the driver's output and its exit codes. The scripts in test/ run the
  built driver, on inputs that include a full pen of 50,000 classes and lines of 10 MB and more.

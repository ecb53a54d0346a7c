# Reviews

## 2027-01-06, at 8f7787a
No bug found.

### What I tried
- About 390,000 valid and damaged lines of every operation, against my own model of SPEC.md. Answers,
  standard error and exit codes all matched. They had numbers at each limit, loads at a catch's
  weight and a gram under it, names like `books` and `007`, CRs, NULs and bytes outside ASCII.
- `smolt` with every SPREAD to 40, and every COUNT until its rounding repeats. All matched the model.
- The largest inputs: 10,000,000 fish in 50,000 classes (16 ms a plan), the widest batch (2 ms),
  400,000 pens, a number of 100 million digits, and books past 2^64 grams. None was slow or wrong.
- Input that comes a byte at a time, through a link, or from the driver itself; a file that's emptied,
  replaced or appended to while it's read; and closed or full streams. Each did as NOTES.md says.
- The library from another project: README.md's example, the least and greatest Ints, bad names,
  combining a pen with itself, and changing a copy of a farm.

### For the owner to decide
README.md or NOTES.md names each of these, so none counts as a bug. I saw each happen.

1. **A batch can be booked under COUNT × WEIGHT.** `smolt a 150000 100 39` answers
   `ok 150000 14999990`, where its ticket asks for 15000000, so the books are 10 g off the delivery
   note. The ticket's rounding and its answer can't both hold, and R10 was written to keep the
   rounding. Is that the one to keep? This is NOTES.md's open question.
2. **The driver can still read its own answers until the disk is full.** With a header line and
   `stock a 1 1` in log, `(read header; tmp/main >> log) < log` wrote 36 MB in 2 s, until I stopped
   it. So did `tmp/main <> log >> log`. Plain `< log >> log` is safe. Should the driver refuse to run
   when its input and its output are the same file?
3. **A byte-order mark loses a file's first operation.** With one before `smolt a 9 100 2`, that line
   is `unknown-op`, and the later lines run without those fish. The driver does report it, and exits
   1. Some spreadsheets and editors save such a mark. Should it be skipped?
4. **Deaths that are booked one at a time skew a pen, with no warning.** After
   `smolt a 150000 100 36`, 7,500 of `die a 1` leave one weight with no fish, and raise the standard
   deviation from 15.1 g to 15.5 g. Booked 15 at a time, they leave it at 15.1 g. That follows from
   R3. Is README.md's advice to book them together enough?
5. **A pen's functions panic on a number out of range.** `pens.histogram(pen, width)` with a width of
   0 ended the calling program, where `farm.show` refuses it as `range`. README.md says the same of
   `Pen.stock` and `pens.grow`. Should they refuse it too?
6. **Farms with the same pens and books can be unequal.** Two farms each merged a full pen back and
   forth 18.6 million times. One moved a fish out and back before that, and the other after. Their
   pens and all their books were `==`, but the farms weren't. No real farm comes near such sums.

### What's called proved
I read each of README.md's proved rules against its claims. Those about pens and a farm's methods say
no more than their claims. The two about the driver did, and README.md is corrected for both:

- "A refused line leaves the farm unchanged" is proved of running one line, and not of the loop that
  keeps the farm between lines. In a scratch copy whose loop emptied the farm after each refusal,
  `stet prove` still passed, and 8 tests failed.
- "All that it has printed is written out" before it waits is proved of standard output alone. With
  standard error on a full disk, the `line N: WORD` messages are lost and the driver carries on.

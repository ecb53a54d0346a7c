# Reviews

## 2027-01-06, at 8f7787a
No bug found.

### What I tried
- About 390,000 valid and damaged lines of every operation, against my own model of SPEC.md. Answers,
  standard error and exit codes all matched. They had numbers at each limit, loads at a catch's
  weight and a gram under it, names like `books` and `007`, CRs, NULs and bytes outside ASCII.
- `smolt` with every SPREAD to 40, and every COUNT until its rounding repeats. All matched the model.
- The largest inputs: 10,000,000 fish in 50,000 classes (16 ms a plan), the widest batch (2 ms),
  400,000 pens, a number of 100 million digits, and books past 2^64 grams. None was slow or wrong.
- Input that comes a byte at a time, through a link, or from the driver itself; a file that's emptied,
  replaced or appended to while it's read; and closed or full streams. Each did as NOTES.md says.
- The library from another project: README.md's example, the least and greatest Ints, bad names,
  combining a pen with itself, and changing a copy of a farm.

### For the owner to decide
README.md or NOTES.md names each of these, so none counts as a bug. I saw each happen.

1. **A batch can be booked under COUNT × WEIGHT.** `smolt a 150000 100 39` answers
   `ok 150000 14999990`, where its ticket asks for 15000000, so the books are 10 g off the delivery
   note. The ticket's rounding and its answer can't both hold, and R10 was written to keep the
   rounding. Is that the one to keep? This is NOTES.md's open question.
2. **The driver can still read its own answers until the disk is full.** With a header line and
   `stock a 1 1` in log, `(read header; tmp/main >> log) < log` wrote 36 MB in 2 s, until I stopped
   it. So did `tmp/main <> log >> log`. Plain `< log >> log` is safe. Should the driver refuse to run
   when its input and its output are the same file?
3. **A byte-order mark loses a file's first operation.** With one before `smolt a 9 100 2`, that line
   is `unknown-op`, and the later lines run without those fish. The driver does report it, and exits
   1. Some spreadsheets and editors save such a mark. Should it be skipped?
4. **Deaths that are booked one at a time skew a pen, with no warning.** After
   `smolt a 150000 100 36`, 7,500 of `die a 1` leave one weight with no fish, and raise the standard
   deviation from 15.1 g to 15.5 g. Booked 15 at a time, they leave it at 15.1 g. That follows from
   R3. Is README.md's advice to book them together enough?
5. **A pen's functions panic on a number out of range.** `pens.histogram(pen, width)` with a width of
   0 ended the calling program, where `farm.show` refuses it as `range`. README.md says the same of
   `Pen.stock` and `pens.grow`. Should they refuse it too?
6. **Farms with the same pens and books can be unequal.** Two farms each merged a full pen back and
   forth 18.6 million times. One moved a fish out and back before that, and the other after. Their
   pens and all their books were `==`, but the farms weren't. No real farm comes near such sums.

### What's called proved
I read each of README.md's proved rules against its claims. Those about pens and a farm's methods say
no more than their claims. The two about the driver did, and README.md is corrected for both:

- "A refused line leaves the farm unchanged" is proved of running one line, and not of the loop that
  keeps the farm between lines. In a scratch copy whose loop emptied the farm after each refusal,
  `stet prove` still passed, and 8 tests failed.
- "All that it has printed is written out" before it waits is proved of standard output alone. With
  standard error on a full disk, the `line N: WORD` messages are lost and the driver carries on.

## 2027-01-06, second review, at 68aeb30
No bug found. I looked where the first review didn't, and didn't go over what's called proved again.

### What I tried
- 24 farms followed from smolt to harvest, about 22,000 operations on pens that grew to 41,000
  classes, against my own model of SPEC.md. For the 12 small farms, the model tried every catch size.
  All the answers and books matched.
- The driver on a terminal, a socket and non-blocking pipes, and on a deleted file. A hangup or a
  reset in mid-line exits 3, and doesn't run the half line. A signal that kills it never gives exit 0.
- Input, output and standard error each stalled for over 5 minutes, and the driver suspended for as
  long. Nothing was lost. With `2>&1`, messages come whole and in order.
- Odd arguments such as `--help`, an empty one and one that isn't UTF-8; a line and its CRLF across
  each likely buffer boundary; and a line number past 2^32. All were right.
- Long runs. 100 pens with a `grow`, a `die` and a `plan` on each of 600 days took 27 s. A million fish
  stocked one at a time took 0.7 s. Thousands of emptied pens kept the driver under 20 MB.
- The library from another project: seven ways to change or forge a farm's pens, which all fail to
  compile; comparing farms built in different orders; keeping a pen while its farm changes; undoing
  `split` and `sieve` with `combine`; and `stet release` of that project, which passes.

### For the owner to decide
These add to the six above. Each follows from SPEC.md or NOTES.md, so neither counts as a bug.

7. **Growth that's booked very often leaves some fish ungrown and makes giants of others.** After
   `smolt a 150000 100 36`, I added 734,400,000 g in three ways:

   | Booked as | Lightest fish | Heaviest fish | Sale sizes in `plan a 500000000000 1 840` |
   |-|-|-|-|
   | one `grow` | 3,197 g | 6,795 g | 2000 to 5000 |
   | 600 of `grow a 1224000` (daily) | 3,064 g | 7,037 g | 2000 to 5000 |
   | 14,400 of `grow a 51000` (hourly) | 64 g | 14,490 g | 0 to 12000 |

   Hourly, the 2000 size has 6,910 fish where one `grow` gives 3,944, and there's no warning. The totals
   are right, and my model of R3 and R5 gives the same pen. Daily gains can do it to a lone small fish:
   after `stock a 1 100` and `stock a 1000 5000`, 100 of `grow a 20000` leave it at 100 g, where one
   `grow a 2000000` makes it 140 g. README.md advises booking small gains together, but says that they
   fall on the middle weights, and not how small is too small. Is that advice enough?
8. **A file's half-written last line is run as if it were whole.** With 200,000 lines and then
   `stock b 1000 45` in log, I started `tmp/main < log` with its output held up. I then finished the
   line as `4500` and added another, long before the driver got there. It answered `ok 1000 45000`,
   never ran the added line, and exited 0 with no message. NOTES.md says that it reads only what the
   file held at the start. Should it warn when the file has grown and its last line had no ending?

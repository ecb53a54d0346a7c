# Notes

## Rules that must always hold
1. Moving or losing some of a pen's fish takes exactly as many as I asked for, and never a fish
   that isn't there (P1).
2. Putting two pens together loses no fish, changes no weight, and is refused only when the pen
   would hold over 10,000,000 (P2).
3. Grading leaves every fish on the right side of the cut (P3).
4. Every pen's books balance, in fish and in grams: stocked + gained + in − out − dead − harvested
   is what it holds. Over the farm, in equals out, so it holds stocked + gained − dead − harvested.
   The sums are exact, however large (P4, P7, R9).
5. An operation is refused only for a reason in the spec, and with the first that applies. It then
   changes nothing, creates no pen and is never booked (P5).
6. No pen holds over 10,000,000 fish, and no fish weighs over 50,000 g.
7. Shares are rounded exactly as R3 says, however large the pen. So moves, deaths and growth fall on
   each weight in proportion, to within one fish or one gram, and growth never makes fish lighter
   (R4, R5).
8. An answer is what really happened, and no pen changes unless I named it.
9. A histogram has each of a pen's fish exactly once, in the right bin, and the sale sizes do the
   same for a harvest's (R6, R8, P8).
10. A harvest never overloads the boat, never takes a fish below the cut, and stops only when the
    eligible fish run out or the next larger catch wouldn't fit (P6).
11. A plan gives just the answer or refusal that the harvest would, and changes nothing.
12. A batch of smolt adds exactly COUNT fish, none of them more than SPREAD grams from WEIGHT, and
    the fish that were already in the pen keep their weights (P9, P10).
13. The driver never runs the start of a line whose end is already in its file (P11). Its check for
    half a line is for a plain `< FILE`, where it reads only what the file held at the start.
14. The driver never reads back its own answers or messages from a file, so long as it can tell that
    an output is that file (P12). It can't tell if they get there through another program, if the
    system has no /dev/stdin, if it has no descriptor to spare, or if the file's path is over 4,096
    bytes.
15. Two farms are equal exactly when their pens and books are, however large the sums (P13).

## Other rules
- Bytes outside ASCII are ordinary characters that fit no field, so the line is `unknown-op` or
  `malformed`. So is a CR with no LF after it, even as the input's last byte. A file that's saved
  with a byte-order mark has its first line refused, and the rest run.
- If standard input can't be read or standard output can't be written, the driver stops, says why on
  standard error and exits 3. With a plain `< FILE`, a file that gets shorter while it's read counts
  as unreadable. A closed output pipe ends the driver quietly, with 141.
- With no descriptor to spare, or a stream whose path is over 4,096 bytes, Stet's runtime adds a
  line of its own on standard error.
- In a library call, a negative number is `range`. In the driver it's `malformed`, for its sign.
- `pens.grow` gives none both for an empty pen and for a fish that would be too heavy. A farm's
  `grow` tells them apart, as `too-few` and `limit`.

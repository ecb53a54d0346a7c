# Notes

## Open questions
None.

## Rules that must always hold
1. Moving or losing some of a pen's fish takes exactly as many as I asked for, and never a fish
   that isn't there (P1).
2. Putting two pens together loses no fish, changes no weight, and is refused only when the pen
   would hold over 10,000,000 (P2).
3. Grading leaves every fish on the right side of the cut (P3).
4. My farm's fish are stocked minus dead minus harvested, and its grams are stocked plus gained
   minus dead minus harvested (P4).
5. A refused operation changes nothing, creates no pen and is never booked (P5).
6. No pen holds over 10,000,000 fish, and no fish weighs over 50,000 g.
7. Shares are rounded exactly as R3 says, however large the pen.
8. Moves, deaths and growth fall on each weight in proportion, to within one fish or one gram
   (R4, R5), and growth never makes fish lighter.
9. An answer is what really happened, and no pen changes unless I named it.
10. A histogram has every fish once, in the right bin (R6).
11. An operation is refused only for a reason in the spec, and with the first that applies.
12. A harvest never overloads the boat, never takes a fish below the cut, and stops only when the
    eligible fish run out or the next larger catch wouldn't fit (P6).
13. Every pen's books balance, in fish and in grams: stocked + gained + in − out − dead − harvested
    is its total. Over the farm, in equals out (P7). The sums are exact, however large (R9).
14. The sale sizes list every harvested fish exactly once (P8).
15. A plan gives just the answer or refusal that the harvest would, and changes nothing.
16. A batch of smolt adds exactly COUNT fish, none of them more than SPREAD grams from WEIGHT (P9).
17. The fish that were already in the pen keep their weights when a batch is added (P10).
18. The driver never runs the start of a line whose end is already in its file (P11).
19. The driver never reads back its own answers or messages from a file (P12).
20. Two farms are equal exactly when their pens and books are, however large the sums (P13).

## Other rules
- Bytes outside ASCII are ordinary characters that fit no field, so the line is `unknown-op` or
  `malformed`. So is a CR with no LF after it, even as the input's last byte. A file that's saved
  with a byte-order mark has its first line refused, and the rest run.
- If standard input can't be read or standard output can't be written, the driver stops, says why on
  standard error and exits 3. A closed output pipe ends it quietly, with 141.
- The driver answers each line before it waits for more, so another program can converse with it.
- With `< FILE`, a file that gets shorter while it's read is unreadable input.
- A file that's already partly read, or is opened with `<>`, is read like a pipe. The driver follows
  it as it grows, up to the first end that it meets, and runs a last line there that has no ending.
- The driver can't tell what a stream is if it has no descriptor to spare, or the file's path is
  over 4,096 bytes. It then runs as usual, but Stet's runtime adds a line on standard error.
- In a library call, a negative number is `range`. In the driver it's `malformed`, for its sign.
- `pens.grow` gives none both for an empty pen and for a fish that would be too heavy. A farm's
  `grow` tells them apart, as `too-few` and `limit`.

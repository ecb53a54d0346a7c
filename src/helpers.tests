// What the tests of several modules share.

import ./pens { Pen }

// Makes a pen from (weight, count) pairs.
pub fn pen_of(pairs: [(Int, Int)]) -> Pen {
  var pen = Pen()
  for (weight, count) in pairs { expect pen.stock(count, weight) }
  pen
}

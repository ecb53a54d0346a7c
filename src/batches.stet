// The weights in a delivery of smolt.

must not panic

import ./pens { Pen }
import ./shares
import ./units { Count, Spread, Weight, max_weight }

// Shares `count` fish over the weights within `spread` grams of `middle`, with most of them near it
// (R10). Returns none if no fish could have the lightest or the heaviest of those weights.
internal fn batch(count: Count, middle: Weight, spread: Spread) -> Pen? {
  lightest = middle - spread
  if lightest < 1 or middle + spread > max_weight { return none }

  sizes = List.filled_by(2 * spread + 1, at => spread + 1 - (at - spread).abs())
  var smolt = Pen()
  for at, share in shares.apportion(count, sizes) {
    if share > 0 { _ = smolt.stock(share, lightest + at) }
  }

  smolt
}

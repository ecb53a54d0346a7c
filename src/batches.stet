// The weights in a delivery of smolt.

pub module

must not panic

import ./pens { Pen, count_at, grams_in }
import ./shares { running_total, share_of }
import ./units { Count, Spread, Weight, max_weight }

// R10: the sizes of a batch's lightest `weights` weights, added up.
pub spec fn sizes_of_lightest(weights: Int, spread: Int) -> Int {
  range_list(0, weights).sum(at => spread + 1 - (at - spread).abs())
}

// R10: how many of a batch's fish weigh `weight`.
pub spec fn batch_at(count: Int, middle: Int, spread: Int, weight: Int) -> Int {
  distance = (weight - middle).abs()
  if distance > spread { return 0 }

  ahead = sizes_of_lightest(weight - (middle - spread), spread)
  share_of(count, ahead, spread + 1 - distance, sizes_of_lightest(2 * spread + 1, spread))
}

// R10: `grams` is what the fish would weigh if all were at the middle, or with an odd spread, up to
// that many grams less.
pub spec fn is_centered(grams: Int, count: Int, middle: Int, spread: Int) -> Bool {
  0 <= count * middle - grams <= if spread % 2 == 0 { 0 } else { spread }
}

// Shares `count` fish over the weights within `spread` grams of `middle`, with most of them near it
// (R10). Returns none if no fish could have the lightest or the heaviest of those weights.
internal fn batch(count: Count, middle: Weight, spread: Spread) -> Pen? {
  claim (result is not none) == (middle - spread >= 1 and middle + spread <= 50_000)
  claim if result is some(smolt) {
    smolt.fish == count and every weight: Int {
      count_at(smolt.classes, weight) == batch_at(count, middle, spread, weight)
    }
  }

  claim if result is some(smolt) { is_centered(grams_in(smolt.classes), count, middle, spread) }
  claim terminates

  lightest = middle - spread
  if lightest < 1 or middle + spread > max_weight { return none }

  sizes = List.filled_by(2 * spread + 1, at => spread + 1 - (at - spread).abs())
  prove every at in 0..=sizes.size { sizes[..at].sum() == sizes_of_lightest(at, spread) }

  prove sizes.sum() == (spread + 1) * (spread + 1) by { sizes_are_triangles(sizes.size, spread) }
  portions = shares.apportion(count, sizes)
  var smolt = Pen()
  for at, share in portions {
    invariant smolt.fish == portions[..at].sum()
    invariant smolt.fish == fish_in_lightest(at, count, spread)
    invariant grams_in(smolt.classes)
      == (lightest + at - 1) * smolt.fish - summed_totals(at, count, spread)
    invariant every weight: Int {
      count_at(smolt.classes, weight)
        == if weight < lightest + at { batch_at(count, middle, spread, weight) } else { 0 }
    }

    prove smolt.fish + share <= count
    if share > 0 { _ = smolt.stock(share, lightest + at) }
  }

  proof totals_pair_off(spread, count, spread)
  smolt
}

// R3's running total: how many of a batch's fish have one of its lightest `weights` weights.
spec fn fish_in_lightest(weights: Int, count: Int, spread: Int) -> Int {
  running_total(count, sizes_of_lightest(weights, spread), (spread + 1) * (spread + 1))
}

// The running totals ahead of each of the lightest `weights` weights, added up. That counts a fish
// once for each gram by which it's under the heaviest of them.
spec fn summed_totals(weights: Int, count: Int, spread: Int) -> Int {
  if weights <= 0 { return 0 }
  summed_totals(weights - 1, count, spread) + fish_in_lightest(weights - 1, count, spread)
}

// Up to the middle, the sizes add up to a triangular number. After it, those that are left do.
proof fn sizes_are_triangles(weights: Int, spread: Int) {
  spec left = 2 * spread + 1 - weights

  require spread >= 0, weights >= 0, left >= 0

  claim 2 * sizes_of_lightest(weights, spread)
    == if weights <= spread {
      weights * (weights + 1)
    } else {
      2 * (spread + 1) * (spread + 1) - left * (left + 1)
    }

  decreases weights

  if weights > 0 { sizes_are_triangles(weights - 1, spread) }
}

// Working out from the middle, the running totals on either side add up to the count, or to one
// more if both were halves. There are no halves if the sizes' sum is odd.
proof fn totals_pair_off(pairs: Int, count: Int, spread: Int) {
  spec summed = summed_totals(spread + 1 + pairs, count, spread)
    - summed_totals(spread + 1 - pairs, count, spread)

  require count >= 0, 0 <= pairs <= spread

  claim 0 <= summed - pairs * count <= if spread % 2 == 0 { 0 } else { pairs }

  decreases pairs

  if pairs > 0 {
    totals_pair_off(pairs - 1, count, spread)
    sizes_are_triangles(spread + pairs, spread)

    spec whole = (spread + 1) * (spread + 1)
    spec part = sizes_of_lightest(spread + 1 - pairs, spread)

    // The sizes are symmetric, so the pair's other total is taken over the rest of them.
    prove sizes_of_lightest(spread + pairs, spread) == whole - part
    shares.both_sides_add_up(count, part, whole)
  }
}

// Sorts a pen's fish into bins by what they weigh at some yield. The sale sizes use a harvest's
// yield (R8). A histogram uses the full yield, which leaves each fish its live weight (R6).

must not panic

import ./pens { Bin, Class, Histogram, Pen, Totals, fish_in }
import ./shares { is_nearest }
import ./units { Weight, Yield }

// R8's gutted weight.
pub spec fn weight_at(weight: Weight, yield: Yield) -> Int {
  claim is_nearest(result, weight * yield, 1000)
  claim if yield == 1000 { result == weight }

  (2 * weight * yield + 1000) / 2000
}

pub spec fn is_in_bin(class: Class, low: Int, width: Weight, yield: Yield) -> Bool {
  low <= weight_at(class.weight, yield) < low + width
}

// A bin starts at a multiple of the width, and has just the fish in its range at the yield.
pub spec fn is_bin_at(bin: Bin, classes: [Class], width: Weight, yield: Yield) -> Bool {
  bin.low % width == 0
    and bin.fish
      == classes.sum(class => if is_in_bin(class, bin.low, width, yield) { class.count } else { 0 })
    and bin.grams == classes.sum(class => if is_in_bin(class, bin.low, width, yield) {
      weight_at(class.weight, yield) * class.count
    } else {
      0
    })
}

// Every bin that has fish is given once, lightest first, and they add up to all of the fish.
pub spec fn is_histogram_at(
  shown: Histogram,
  classes: [Class],
  width: Weight,
  yield: Yield,
) -> Bool {
  bins = shown.bins
  shown.total.fish == fish_in(classes)
    and shown.total.fish == bins.sum(bin => bin.fish)
    and shown.total.grams == bins.sum(bin => bin.grams)
    and every bin in bins { bin.fish > 0 and is_bin_at(bin, classes, width, yield) }
    and every class in classes {
      any bin in bins { is_in_bin(class, bin.low, width, yield) }
    }
    and every j in 0..bins.size {
      every i in 0..j { bins[i].low < bins[j].low }
    }
}

// Each fish is rounded to a whole gram, which may be 0, before it's put in a bin. That keeps the
// classes in order, so each one goes in the last bin or starts the next.
pub fn histogram_at(pen: Pen, width: Weight, yield: Yield) -> Histogram {
  claim is_histogram_at(result, pen.classes, width, yield)
  claim result.total.grams == pen.classes.sum(class => weight_at(class.weight, yield) * class.count)
  claim terminates

  var bins = List<Bin>(), total_grams = 0
  for at, class in pen.classes {
    invariant every bin in bins { bin.fish >= 0 and 0 <= bin.grams <= total_grams }
    invariant bins.sum(bin => bin.fish) == fish_in(pen.classes[..at])
    invariant bins.sum(bin => bin.grams) == total_grams
    invariant total_grams
      == pen.classes[..at].sum(done => weight_at(done.weight, yield) * done.count)
    invariant 0 <= total_grams <= 50_000 * fish_in(pen.classes[..at])
    invariant every bin in bins {
      bin.fish > 0 and is_bin_at(bin, pen.classes[..at], width, yield)
    }

    invariant every done in pen.classes[..at] {
      any bin in bins { is_in_bin(done, bin.low, width, yield) }
    }

    invariant every j in 0..bins.size {
      every i in 0..j { bins[i].low + width <= bins[j].low }
    }

    invariant if bins.last() is some(last) {
      at > 0 and last.low <= weight_at(pen.classes[at - 1].weight, yield)
    }

    weight = (class.weight * yield + 500) / 1000
    prove weight == weight_at(class.weight, yield)
    prove if at > 0 { weight_at(pen.classes[at - 1].weight, yield) <= weight }
    prove 0 <= weight * class.count <= 50_000 * class.count
    prove total_grams <= 500_000_000_000
    fits_in_last = bins.last() is some(last) and weight < last.low + width
    if not fits_in_last {
      low = weight / width * width
      prove low % width == 0 and low <= weight < low + width
      prove if bins.last() is some(last) { last.low + width <= low }
      bins.push(Bin { low, fish: 0, grams: 0 })
    }

    prove every i, bin in bins {
      is_in_bin(class, bin.low, width, yield) == (i == bins.size - 1)
    }

    prove every bin in bins { is_bin_at(bin, pen.classes[..at], width, yield) }
    edit bin = bins[bins.size - 1]
    bin.fish += class.count
    bin.grams += weight * class.count
    total_grams += weight * class.count
  }

  Histogram { bins, total: Totals { fish: pen.fish, grams: total_grams } }
}

// Shares a whole amount in proportion to sizes, with nothing left over (R3).

// Whether `rounded` is the integer nearest to `numerator / denominator`, with halves going up.
pub spec fn is_nearest(rounded: Int, numerator: Int, denominator: Int) -> Bool {
  (2 * rounded - 1) * denominator <= 2 * numerator < (2 * rounded + 1) * denominator
}

// R3's T(i), where the first i sizes add up to `part`.
pub spec fn running_total(amount: Int, part: Int, whole: Int) -> Int {
  opaque

  claim if amount >= 0 and part >= 0 and whole > 0 { is_nearest(result, amount * part, whole) }

  if whole > 0 { (2 * amount * part + whole) / (2 * whole) } else { 0 }
}

// R3's share for one size, where the sizes ahead of it add up to `ahead`.
pub spec fn share_of(amount: Int, ahead: Int, size: Int, whole: Int) -> Int {
  // Rounding never favors or slights a size by a whole fish or gram, wherever it is in the list.
  claim if amount >= 0 and ahead >= 0 and size >= 0 and whole > 0 {
    is_fair(result, amount, size, whole)
  }

  running_total(amount, ahead + size, whole) - running_total(amount, ahead, whole)
}

// Whether `share` is less than 1 away from the exact proportion, `amount * size / whole`.
pub spec fn is_fair(share: Int, amount: Int, size: Int, whole: Int) -> Bool {
  (share - 1) * whole < amount * size < (share + 1) * whole
}

// A part and the rest round to the whole amount between them, or to one more if both are halves,
// which takes an even `whole`.
pub proof fn both_sides_add_up(amount: Int, part: Int, whole: Int) {
  spec both = running_total(amount, part, whole) + running_total(amount, whole - part, whole)

  require amount >= 0, 0 <= part <= whole, whole > 0

  claim both == amount or (both == amount + 1 and whole % 2 == 0)
}

// Returns each size's share of `amount`. It's the running total that is rounded, and not each
// share, so rounding errors don't add up.
pub fn apportion(amount: Int, sizes: [Int]) -> List<Int> {
  proved require amount >= 0, 0 < sizes.sum() <= Int.max_value(), every size in sizes { size >= 0 }
  claim result.size == sizes.size
  claim every i in 0..=sizes.size {
    is_nearest(result[..i].sum(), amount * sizes[..i].sum(), sizes.sum())
  }

  claim every i, share in result {
    share == share_of(amount, sizes[..i].sum(), sizes[i], sizes.sum())
  }

  // Nothing is lost or made up, and no size is asked for more than it has.
  claim result.sum() == amount
  claim every share in result { share >= 0 }
  claim if amount <= sizes.sum() {
    every i, share in result { share <= sizes[i] }
  }

  whole = sizes.sum()
  var shares = List<Int>(), covered = 0, given = 0
  for at, size in sizes {
    invariant shares.size == at and covered == sizes[..at].sum() and given == shares.sum()
    invariant is_nearest(given, amount * covered, whole)
    invariant every i in 0..=at {
      is_nearest(shares[..i].sum(), amount * sizes[..i].sum(), whole)
    }

    invariant given == running_total(amount, covered, whole)

    invariant if amount <= whole {
      every i, share in shares { share <= sizes[i] }
    }

    covered += size
    due = rounded_part(amount, covered, whole)
    shares.push(due - given)
    given = due
  }

  shares
}

fn rounded_part(amount: Int, part: Int, whole: Int) -> Int {
  require amount >= 0, 0 <= part <= whole, whole >= 1
  claim is_nearest(result, amount * part, whole)
  claim result == running_total(amount, part, whole)

  amount.mul_div(part, whole, :half_up) else never
}

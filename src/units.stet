// The spec's limits, as types.

pub module

pub const max_fish = 10_000_000
pub const max_weight = 50_000
pub const full_yield = 1000

pub type Count = Int where 1 <= it <= max_fish

// In grams. A cut and a bin's width have the same range as a fish's weight.
pub type Weight = Int where 1 <= it <= max_weight

// In grams, for a whole pen.
pub type Gain = Int where 1 <= it <= 500_000_000_000

// The most live grams that a boat takes.
pub type Load = Int where 1 <= it <= 500_000_000_000

// Gutted weight, in thousandths of live weight.
pub type Yield = Int where 1 <= it <= full_yield

// The most grams by which a fish in a batch differs from the batch's middle weight.
pub type Spread = Int where 1 <= it < max_weight

// Where in an ordered list the tests of the index and the tree add an item, or remove one.

import random { Rng }

pub type Spot = first | last | middle | near_the_end | anywhere

// Picks one of this many positions.
pub fn Spot.among(self, count: Int, edit rng: Rng) -> Int {
  match self {
    :first => 0
    :last => count - 1
    :middle => count / 2
    :near_the_end => max(count - 1 - rng.below(4), 0)
    :anywhere => rng.below(count)
  }
}

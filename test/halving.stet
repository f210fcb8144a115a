// Times the halving of a million keys. A walk through the buckets or along a line for each key
// would take hours.

import tally { Tally }
import ./support/timing { is_in_time }

const million = 1_000_000

// Each key has a count of its own, and no two become tied.
fn halve_odd_counts() -> Bool {
  var tally = Tally<Int>.new()
  tally.raise_batch(List.filled_by(million, key => (key, 2 * key + 1)))
  tally.halve() == [0]
    and tally.size() == 999_999
    and tally.highest() == 999_999
    and tally.lowest() == 1
}

// The counts are huge and next to each other. So the buckets join in pairs, again and again, until
// all the keys are tied, and then they run out together.
fn halve_to_nothing() -> Bool {
  var tally = Tally<Int>.new()
  tally.raise_batch(List.filled_by(million, key => (key, Int.max_value() - key)))
  for _ in 0..62 {
    if not tally.halve().is_empty() { return false }
  }

  tally.halve() == List.filled_by(million, key => key) and tally.is_empty()
}

fn main() -> u8 {
  passed = is_in_time("odd counts", _ => halve_odd_counts())
    and is_in_time("to nothing", _ => halve_to_nothing())
  if passed { 0 } else { 1 }
}

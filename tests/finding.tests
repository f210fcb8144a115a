// Tests of finding the keys at a count, and their number.

import random
import tally { Tally }
import ./helpers { tally_of }

test "the keys at a count come in order, and there are as many as its size says" {
  tally = tally_of("ann bo bo bo cy di di di ed ed ed ed")
  expect tally.keys_at(3).list() == ["bo", "di"] and tally.size_at(3) == 2
}

test "nobody is at a count that isn't in use" {
  tally = tally_of(each("", "ann bo bo bo"))
  count = each(Int.min_value(), -1, 0, 2, 4, Int.max_value())
  expect tally.keys_at(count).first() is none and tally.size_at(count) == 0
}

// A search through the whole numbers, up or down, would run out of time in these two.
test "the keys at a count are found at once, however far it is from the extremes" {
  var tally = Tally<Int>.new()
  tally.raise_batch([(1, 1), (2, 1 << 40), (3, 1 << 41)])
  expect tally.keys_at(1 << 40).list() == [2] and tally.size_at(1 << 40) == 1
  count = each(1 << 39, (1 << 40) + 1, (1 << 40) + (1 << 39))
  expect tally.keys_at(count).first() is none and tally.size_at(count) == 0
}

test "the keys at any count are found at once, among counts of any size" (seed: u32, size: u8) {
  var rng = random.new(seed), tally = Tally<Int>.new()
  counts = List.filled_by(1 + Int(size) % 100, _ => 1 + rng.below(1 << (1 + rng.below(62))))
  for key, count in counts { tally.raise(key, count) }
  for near in counts {
    for count in [near / 2, near - 1, near, near + 1] {
      keys = List.filled_by(counts.size, key => key).filter(key => counts[key] == count)
      expect tally.keys_at(count).list() == keys and tally.size_at(count) == keys.size
    }
  }
}

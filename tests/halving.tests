// Tests of halving every count.

import tally { Tally }
import ./helpers { largest, raised_in_turn }

test "halving rounds down, and returns the keys that ran out, until none are left" {
  var tally = raised_in_turn([("a", 10), ("b", 7), ("c", 1), ("d", 2), ("e", 1)])
  expect tally.halve() == ["c", "e"]
  expect tally.standings().list() == [("a", 5), ("b", 3), ("d", 1)] and tally.size() == 3
  expect tally.halve() == ["d"] and tally.standings().list() == [("a", 2), ("b", 1)]
  expect tally.halve() == ["b"] and tally.halve() == ["a"] and tally.halve().is_empty()
  expect tally.is_empty() and tally.highest() is none
}

test "halving keeps ties in order, and a key that steps to them goes behind" {
  var tally = raised_in_turn([("a", 6), ("b", 6), ("c", 6), ("d", 4)])
  tally.increment("a")
  tally.decrement("a")
  expect tally.halve().is_empty()
  expect tally.standings().list() == [("b", 3), ("c", 3), ("a", 3), ("d", 2)]
  expect tally.increment("d") == 3 and tally.leaders().list() == ["b", "c", "a", "d"]
}

test "of keys that become tied, those that had more come first, whoever was there first" {
  var tally = raised_in_turn([("a", 6), ("b", 7), ("c", 6), ("d", 7), ("e", 8), ("f", 5)])
  expect tally.halve().is_empty()
  expect tally.standings().list() == [("e", 4), ("b", 3), ("d", 3), ("a", 3), ("c", 3), ("f", 2)]
  expect tally.ascending().map(bucket => (bucket.count, bucket.size)) == [(2, 1), (3, 4), (4, 1)]
  expect tally.lower("e", 1) == 3 and tally.raise("f", 1) == 3
  expect tally.halve().is_empty() and tally.halve() == ["b", "d", "a", "c", "e", "f"]
}

test "all counts can be lowered before and after a halving" {
  var tally = raised_in_turn([("a", 20), ("b", 13), ("c", 6)])
  expect tally.lower_all(5).is_empty()
  expect tally.halve() == ["c"] and tally.standings().list() == [("a", 7), ("b", 4)]
  expect tally.lower_all(4) == ["b"] and tally.count("a") == 3
}

test "a key that runs out by halving is gone, and comes back at the end of the line" {
  var tally = raised_in_turn([("a", 1), ("b", 3)])
  expect tally.halve() == ["a"] and tally.decrement("a") is none
  expect tally.increment("a") == 1 and tally.standings().list() == [("b", 1), ("a", 1)]
}

test "the largest count can be halved, and reached again" {
  var tally = raised_in_turn([("a", largest), ("b", 1 << 32)])
  expect tally.halve().is_empty()
  expect tally.standings().list() == [("a", (1 << 62) - 1), ("b", 1 << 31)]
  expect tally.raise("a", 1 << 62) == largest
}

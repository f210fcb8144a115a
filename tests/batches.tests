// Tests of batches and merges, and of saving and restoring a tally.

import tally { BadEntry, Tally }
import ./helpers { largest, raised_in_turn }

test "a batch may be unsorted, name a key twice, or be empty" {
  var tally = raised_in_turn([("a", 4), ("b", 1)])
  tally.raise_batch([("c", 2), ("b", 3), ("d", 4), ("c", 2), ("a", 0), ("e", 0)])
  expect tally.standings().list() == [("a", 4), ("b", 4), ("d", 4), ("c", 4)] and tally.size() == 4
  tally.raise_batch([])
  expect tally.standings().list() == [("a", 4), ("b", 4), ("d", 4), ("c", 4)]
}

test "a merge is a batch of the other tally's standings, and leaves that tally alone" {
  var first = raised_in_turn([("a", 2), ("b", 5), ("c", 1)])
  second = raised_in_turn([("a", 3), ("c", 4), ("d", 5), ("e", 3)])
  first.merge(second)
  expect first.standings().list() == [("b", 5), ("d", 5), ("c", 5), ("a", 5), ("e", 3)]
  expect second.standings().list() == [("d", 5), ("c", 4), ("a", 3), ("e", 3)]
}

test "a tally can be merged into itself" {
  var tally = raised_in_turn([("b", 1), ("c", 2), ("a", 1)])
  tally.merge(tally)
  expect tally.standings().list() == [("c", 4), ("b", 2), ("a", 2)]
}

test "a restored tally answers as the original does" {
  var original = Tally<Text>.new(), restored = Tally<Text>.new()
  for key in "ann bo ann cy bo ann".words() { original.increment(key) }
  original.decrement("ann")
  saved = original.standings().list()
  expect saved == [("bo", 2), ("ann", 2), ("cy", 1)]
  restored.raise_batch(saved)
  expect original.increment("cy") == 2 and original.lower_all(2) == ["bo", "ann", "cy"]
  expect restored.increment("cy") == 2 and restored.lower_all(2) == ["bo", "ann", "cy"]
}

test "a refusal gives the first bad entry, and changes nothing" {
  start: List<(Text, Int)> = [("a", largest - 1), ("b", 1), ("c", 1)]
  var tally = raised_in_turn(start)
  expect tally.raise("a", 2) fails _
  expect tally.standings().list() == start
  expect tally.raise_batch([("b", 1), ("d", 1), ("a", 1), ("a", 1)]) fails BadEntry {
    position: 3,
    reason: :too_high,
  }

  expect tally.standings().list() == start
  expect tally.raise_batch([("d", 1), ("b", -1)]) fails BadEntry { position: 1, reason: :negative }
  expect tally.standings().list() == start
  expect tally.merge(raised_in_turn([("z", 7), ("a", 2)])) fails BadEntry {
    position: 1,
    reason: :too_high,
  }

  expect tally.standings().list() == start
  expect tally.raise("a", 1) == largest
}

test "the first bad entry is the one that's given, whatever its fault" {
  var tally = Tally<Text>.new()
  expect tally.raise_batch([("a", largest), ("a", 0), ("a", largest), ("b", -1)]) fails BadEntry {
    position: 2,
    reason: :too_high,
  }

  expect tally.raise_batch([("a", largest), ("a", Int.min_value()), ("a", 1)]) fails BadEntry {
    position: 1,
    reason: :negative,
  }

  expect tally.is_empty()

  // The limit is on each count, and not on their sum.
  tally.raise_batch([("a", largest - 1), ("b", largest), ("a", 1), ("b", 0)])
  expect tally.standings().list() == [("b", largest), ("a", largest)]
}

// Tests of counting by amounts, up to the largest count.

import sim
import tally { Tally, TooHigh }
import tasks
import ./helpers { largest }

test "a key that's raised or lowered goes behind its ties, unless the amount is zero" {
  var tally = Tally<Text>.new()
  expect tally.raise("a", 5) == 5 and tally.raise("b", 3) == 3 and tally.raise("c", 5) == 5
  tally.increment("b")
  tally.increment("b")
  expect tally.raise("a", 0) == 5 and tally.lower("c", 0) == 5 and tally.raise("z", 0) == 0
  expect tally.size() == 3 and tally.leaders().list() == ["a", "c", "b"]
  expect tally.lower("c", 2) == 3 and tally.lower("a", 2) == 3
  expect tally.standings().list() == [("b", 5), ("c", 3), ("a", 3)]
  expect tally.lower("b", 9) == 0 and tally.lower("b", 1) is none and tally.lower("b", 0) is none
  expect tally.size() == 2 and tally.standings().list() == [("c", 3), ("a", 3)]
}

test "a raise past the largest count is refused" {
  var tally = Tally<Text>.new()
  tally.raise("a", largest - 1)
  tally.raise("b", largest - 1)
  expect tally.raise("a", each(2, largest)) fails TooHigh {}
  expect tally.highest() == largest - 1 and tally.leaders().list() == ["a", "b"]
  expect tally.raise("a", 1) == largest and tally.raise("a", 0) == largest
  expect tally.raise("c", largest) == largest and tally.lower("a", largest) == 0
}

test "the largest count can be held, however much has been raised and lowered" {
  var tally = Tally<Text>.new()
  tally.increment("a")
  for _ in 0..1000 {
    expect tally.raise("a", largest - 1) == largest
    expect tally.lower_all(largest - 1).is_empty()
  }

  for key in ["b", "b", "a"] { tally.increment(key) }
  expect tally.highest() == 2 and tally.leaders().list() == ["b", "a"]
}

test "a step up reaches the largest count, and panics only from there" {
  sim.allow_panics(1)
  var tally = Tally<Text>.new()
  tally.raise("a", largest)
  expect tally.lower_all().is_empty() and tally.increment("a") == largest
  expect tally.increment("b") == 1
  expect tasks.isolated(() => {
    var full = copy tally
    full.increment("a")
  }) fails tasks.StopReport { reason: :panic, .. }
}

test "raising or lowering a key by a negative amount panics" (below: u8) {
  sim.allow_panics(1)
  (key, is_raise) = (each("a", "absent"), each(true, false))
  expect tasks.isolated(() => {
    var tally = Tally<Text>.new()
    tally.raise("a", 500)
    if is_raise { tally.raise(key, -1 - Int(below)) } else { tally.lower(key, -1 - Int(below)) }
    tally.size()
  }) fails tasks.StopReport { reason: :panic, .. }
}

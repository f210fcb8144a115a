fn tally_of(words: Str) -> Tally<Text> {
  var tally = Tally<Text>.new()
  for word in words.words() { tally.increment(word) }
  tally
}

test "a key steps up from zero and back down" {
  var tally = Tally<Text>.new()
  expect tally.increment("ann") == 1 and tally.increment("ann") == 2
  expect tally.count("ann") == 2 and tally.count("bo") == 0 and tally.size() == 1
  expect tally.decrement("ann") == 1 and tally.decrement("ann") == 0
  expect tally.is_empty() and tally.highest() is none and tally.lowest() is none
}

test "a count never goes below zero" {
  var tally = tally_of("ann")
  expect tally.decrement("bo") is none and tally.remove("bo") is none
  expect tally.size() == 1 and tally.increment("bo") == 1
}

test "the extremes jump a gap when their last key goes" {
  var tally = tally_of("ann bo bo bo cy cy cy cy cy cy")
  expect tally.lowest() == 1 and tally.highest() == 6
  tally.decrement("ann")
  expect tally.lowest() == 3
  expect tally.remove("cy") == 6 and tally.highest() == 3
}

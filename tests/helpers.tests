// What the tests of the package's calls share.

import tally { Tally }

pub const largest = Int.max_value()

// Steps each word up once, in order.
pub fn tally_of(words: Str) -> Tally<Text> {
  var tally = Tally<Text>.new()
  for word in words.words() { tally.increment(word) }
  tally
}

pub fn raised_in_turn(entries: [(Text, Int)]) -> Tally<Text> {
  var tally = Tally<Text>.new()
  for (key, amount) in entries { tally.raise(key, amount) }
  tally
}

// Times each step while keys turn over and never come back, and prints the longest. The tally has
// stopped growing before the timing starts. A busy machine adds pauses of its own.

import tally { Tally }

// In each round, every key is replaced once.
const rounds = 5

fn measure<K: Key + Copy + Owned>(kind: Str, size: Int, key_for: fn(Int) -> K) {
  var tally = Tally<K>.new(), longest = 0s
  for number in 0..size { tally.increment(key_for(number)) }
  for number in size..(1 + rounds) * size {
    (leaving, coming) = (key_for(number - size), key_for(number))
    start = Clock.monotonic()
    tally.decrement(leaving)
    tally.increment(coming)
    longest = max(longest, Clock.monotonic() - start)
  }

  Console.print("{size.with_commas()} {kind} keys: the longest replacement took {longest}")
}

fn main() {
  for size in [10_000, 100_000, 1_000_000] {
    measure("text", size, number => "client {number}")
    measure("number", size, number => number * 7919)
  }
}

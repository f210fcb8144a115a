// Times each step up while keys turn over and never come back, to show how long a sweep's pause is
// and how often it comes. The tally has stopped growing before the timing starts.

import tally { Tally }

// In each round, every key is replaced once.
const warm_up_rounds = 4
const rounds = 8

fn measure<K: Key + Copy + Owned>(kind: Str, size: Int, key_for: fn(Int) -> K) {
  // A step that takes 4 ns for each key is far slower than any that doesn't visit them all.
  threshold = 1us * size / 250
  var tally = Tally<K>.new(), pauses = List<Duration>()
  for number in 0..(warm_up_rounds + rounds) * size {
    key = key_for(number)
    start = Clock.monotonic()
    tally.increment(key)
    taken = Clock.monotonic() - start
    if number >= warm_up_rounds * size and taken > threshold { pauses.push(taken) }
    tally.decrement(key_for(number - size))
  }

  Console.print("{size.with_commas()} {kind} keys, in {(rounds * size).with_commas()} steps up:")
  Console.print("  {pauses.size} took over {threshold}: {pauses.map(pause => "{pause}").join(" ")}")
}

fn main() {
  for size in [10_000, 100_000, 1_000_000] {
    measure("text", size, number => "client {number}")
    measure("number", size, number => number * 7919)
  }
}

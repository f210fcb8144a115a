// Times what's slowest in a large tally: far raises, halving while it's in use, and growing.

import random
import tally { Tally, TooHigh }

const million = 1_000_000

fn time(work: fn() fails TooHigh) -> Duration {
  start = Clock.monotonic()
  work()
  Clock.monotonic() - start
}

fn raise_far(clients: Int) {
  var rng = random.new(1), tally = Tally<Int>.new()
  tally.raise_batch(List.filled_by(clients, key => (key, 1 + rng.below(10 * million))))
  taken = time(() => for _ in 0..million { tally.raise(rng.below(clients), rng.below(million)) })
  Console.print("a far raise among {clients.with_commas()} keys took {taken.ms()} ns")
}

fn halve_in_use() {
  var rng = random.new(1), tally = Tally<Int>.new()
  for round in 1..=6 {
    tally.raise_batch(List.filled_by(million, key => (key, 200 + rng.below(million - 199))))
    Console.print("halving after batch {round} took {time(() => _ = tally.halve())}")
  }

  for _ in 0..10 * million { tally.increment(rng.below(million)) }
  Console.print("halving after ten million steps took {time(() => _ = tally.halve())}")
}

fn grow() {
  var tally = Tally<Text>.new()
  for power in 20..=22 {
    var longest = 0s
    while tally.size() <= 1 << power {
      client = "client {tally.size()}"
      longest = max(longest, time(() => tally.increment(client)))
    }

    Console.print("the longest step on the way past 2^{power} keys took {longest}")
  }
}

fn grow_a_copy() {
  var original = Tally<Text>.new()
  for number in 0..million + 1000 { original.increment("client {number}") }
  for number in 0..1000 { original.remove("client {number}") }
  var twin = copy original
  Console.print("a new key took {time(() => twin.increment("new"))} in a copy")
  Console.print("a new key took {time(() => original.increment("new"))} in its original")
}

fn main() {
  for clients in [10_000, 100_000, million] { raise_far(clients) }
  halve_in_use()
  grow()
  grow_a_copy()
}

// Times single steps on large tallies that have stopped growing, and fails if any pauses. The
// average in speed.stet can't see a rare step that visits every key, and this can.

import random
import tally { Tally }
import ./support/timing { Stopwatch, never_pauses }

// It allows a nanosecond for each key, which is thousands of times what a step needs.
fn stopwatch_for(key_count: Int) -> Stopwatch { Stopwatch(1us * key_count / 1000) }

fn replace_clients() -> Set<Int> {
  size = 1_000_000
  var tally = Tally<Text>.new(), watch = stopwatch_for(size)
  for number in 0..size { tally.increment("client {number}") }
  for number in size..6 * size {
    (leaving, coming) = ("client {number - size}", "client {number}")
    watch.time(() => tally.decrement(leaving))
    watch.time(() => tally.increment(coming))
  }

  is_right = tally.size() == size
    and tally.highest() == 1
    and tally.lowest() == 1
    and tally.leaders().first() == "client 5000000"
  if not is_right { panic("the wrong clients are left") }
  watch.slow
}

// Fills a tally, and then lets it drain, fill again and turn over, but never grow past its first
// size. Tables double near a power of two, so the sizes are just around one, or else anywhere.
fn rise_and_fall(seed: Int) -> Set<Int> {
  var rng = random.new(seed)
  most = (1 << 17) + if seed < 3 { seed - 1 } else { rng.below(1 << 17) }
  var tally = Tally<Int>.new(), watch = stopwatch_for(most)
  var counted = List.filled_by(most, key => key), unused = most
  for key in counted { tally.increment(key) }
  var sizes = [0, 0, rng.below(most), rng.below(most), most, most]
  rng.shuffle(edit sizes)
  for size in sizes {
    for _ in 0..3 * most {
      if counted.size < size or counted.is_empty() {
        // The key is new, or has been seen before and may have left.
        key = if rng.chance(0.8) { unused } else { rng.below(unused) }
        unused += 1
        if tally.count(key) == 0 { counted.push(key) }
        watch.time(() => tally.increment(key))
      } else {
        at = rng.below(counted.size)
        key = counted[at]
        match rng.below(5) {
          0 => watch.time(() => tally.increment(key))
          1 | 2 => watch.time(() => tally.decrement(key))
          else => watch.time(() => tally.remove(key))
        }

        if tally.count(key) == 0 { counted.swap_remove(at) }
      }
    }

    // Lowering may take as long as its keys need, but mustn't leave work for a later step.
    _ = tally.lower_all(rng.below(2))
    counted.retain(key => tally.count(key) > 0)
  }

  if tally.size() != counted.size { panic("the wrong keys are left") }
  watch.slow
}

fn main() -> u8 {
  var passed = never_pauses("a million clients are replaced five times", replace_clients)
  for seed in 0..8 {
    if not never_pauses("drawn load {seed}", () => rise_and_fall(seed)) { passed = false }
  }

  if passed { 0 } else { 1 }
}

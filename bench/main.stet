// Times a tally at several sizes, beside a plain Map of counts that keeps no order at all. It
// panics if the two ever end with different counts.

import random
import tally { Tally }

const step_count = 10_000_000

data Step { key: u32, is_up: Bool }

// Low keys are picked more often, which spreads the counts out. Three steps in five go up.
fn random_steps(key_count: Int) -> List<Step> {
  var rng = random.new(1), steps = List<Step>()
  for _ in 0..step_count {
    steps.push(Step { key: u32(rng.below(1 + rng.below(key_count))), is_up: rng.below(5) < 3 })
  }

  steps
}

// Returns the nanoseconds that the work took for each of its items.
fn time_each(items: Int, work: fn()) -> Text {
  start = Clock.monotonic()
  work()
  ((Clock.monotonic() - start).float_seconds() * 1e9 / F64(items)).to_fixed(1)
}

fn measure(key_count: Int) {
  steps = random_steps(key_count)
  var tally = Tally<u32>.new(), plain = Map<u32, Int>(), spreads = 0
  for key in 0..key_count {
    tally.increment(u32(key))
    plain.increment(u32(key))
  }

  map_ns = time_each(
    steps.size,
    () => for step in steps {
      if step.is_up {
        plain.increment(step.key)
      } else if edit plain.get(step.key) is some(count) {
        count -= 1
        if count == 0 { plain.swap_remove(step.key) }
      }
    },
  )

  step_ns = time_each(
    steps.size,
    () => for step in steps {
      if step.is_up { tally.increment(step.key) } else { tally.decrement(step.key) }
      spreads += (tally.highest() else 0) - (tally.lowest() else 0)
    },
  )

  if tally.size() != plain.size or plain.any((key, count) => tally.count(key) != count) {
    panic("the tally and the Map disagree")
  }

  // Lowers by one until nobody is left, so the cost of each call shows as well as each key's.
  calls = tally.highest() else 0
  var dropped = 0
  lower_ns =
    time_each(plain.size + calls, () => for _ in 0..calls { dropped += tally.lower_all().size })

  if dropped != plain.size or not tally.is_empty() { panic("a key didn't run out") }
  Console.print("{key_count.with_commas()} keys, with a mean spread of {spreads / steps.size}:")
  Console.print("  {step_ns} ns to step and read both extremes ({map_ns} ns to step in a Map)")
  Console.print("  {lower_ns} ns for each call of lower_all and each key that ran out")
}

// Each key steps up once, later steps down and never comes back, so every step changes the Map.
fn measure_turnover(key_count: Int) {
  var tally = Tally<Int>.new()
  step_ns = time_each(
    step_count,
    () => for key in 0..step_count / 2 {
      tally.increment(key * 7919)
      tally.decrement((key - key_count) * 7919)
    },
  )

  Console.print("{step_ns} ns to step while {tally.size().with_commas()} keys turn over")
}

fn main() {
  for key_count in [10, 1_000, 100_000, 1_000_000, 10_000_000] { measure(key_count) }
  for key_count in [2, 10, 1_000, 100_000, 1_000_000] { measure_turnover(key_count) }
}

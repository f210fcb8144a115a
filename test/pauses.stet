// Times single steps on large tallies that have stopped growing, and fails if any pauses. The
// average in speed.stet can't see a rare step that visits every key, and this can.

import tally { Tally }

const most_runs = 4

// `slow` has the numbers of the steps that took longer than the limit.
type Stopwatch { limit: Duration, steps: Int = 0, slow: Set<Int> = Set() }

// It allows a nanosecond for each key, which is thousands of times what a step needs.
fn Stopwatch.new(key_count: Int) -> Stopwatch { Stopwatch { limit: 1us * key_count / 1000 } }

fn Stopwatch.time(edit self, step: fn()) {
  start = Clock.monotonic()
  step()
  if Clock.monotonic() - start > @limit { @slow.add(@steps) }
  @steps += 1
}

fn replace_clients() -> Set<Int> {
  size = 1_000_000
  var tally = Tally<Text>.new(), watch = Stopwatch.new(size)
  for number in 0..size { tally.increment("client {number}") }
  for number in size..6 * size {
    (leaving, coming) = ("client {number - size}", "client {number}")
    watch.time(() => tally.decrement(leaving))
    watch.time(() => tally.increment(coming))
  }

  is_right = tally.size() == size
    and tally.highest() == 1
    and tally.lowest() == 1
    and tally.leaders().first() == "client 5000000"
  if not is_right { panic("the wrong clients are left") }
  watch.slow
}

// A busy machine holds up other steps in each run, but the tally's own pauses come at the same
// ones.
fn never_pauses(name: Str, slow_steps: fn() -> Set<Int>) -> Bool {
  var suspects = slow_steps()
  for _ in 1..most_runs {
    if not suspects.is_empty() { suspects = suspects.intersection(slow_steps()) }
  }

  Console.print("{name}: {suspects.size} steps paused {suspects.keys().first_items(5)}")
  suspects.is_empty()
}

fn main() -> u8 {
  if never_pauses("a million clients are replaced five times", replace_clients) { 0 } else { 1 }
}

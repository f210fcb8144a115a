// The two ways that the scripts judge time: a whole load has a deadline, and a single call mustn't
// be slow in run after run.

import tally { BadEntry, TooHigh }

const time_limit = 10s
const most_runs = 4

pub type Deadline { at: MonotonicTime }
pub data OutOfTime { call: Int }

// Gives up as soon as the time has run out, so that a slow tally fails without a long wait.
pub fn Deadline.repeat(self, calls: Int, call: fn(Int) fails TooHigh) fails TooHigh | OutOfTime {
  for n in 0..calls {
    call(n)
    if Clock.monotonic() > @at { fail OutOfTime { call: n } }
  }
}

// Runs a load, which returns whether its answers were right, and says whether it met the deadline.
pub fn is_in_time(
  name: Str,
  load: fn(Deadline) -> Bool fails BadEntry | OutOfTime | TooHigh,
) -> Bool {
  start = Clock.monotonic()
  is_right = load(Deadline { at: start + time_limit }) catch OutOfTime(late) {
    Console.print("{name}: ran out of time at call {late.call}")
    return false
  }

  if not is_right { panic("{name} gave a wrong answer") }
  taken = Clock.monotonic() - start
  Console.print("{name}: took {taken}, and may take {time_limit}")
  taken < time_limit
}

// `slow` has the numbers of the calls that took longer than the limit.
pub type Stopwatch { limit: Duration, calls: Int = 0, pub readonly slow: Set<Int> = Set() }

pub fn Stopwatch.new(limit: Duration) -> Stopwatch { Stopwatch { limit } }

pub fn Stopwatch.time(edit self, call: fn() fails TooHigh) {
  start = Clock.monotonic()
  call()
  if Clock.monotonic() - start > @limit { @slow.add(@calls) }
  @calls += 1
}

// Runs a load, which returns its slow calls, until none has been slow every time. A busy machine
// holds up other calls in each run, but the tally's own pauses come at the same ones.
pub fn never_pauses(name: Str, load: fn() -> Set<Int> fails BadEntry | TooHigh) -> Bool {
  var suspects = load()
  for _ in 1..most_runs {
    if not suspects.is_empty() { suspects = suspects.intersection(load()) }
  }

  Console.print("{name}: {suspects.size} calls paused {suspects.keys().first_items(5)}")
  suspects.is_empty()
}

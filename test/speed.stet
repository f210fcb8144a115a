// Times calls on a tiny tally and on one with many keys and many buckets, and fails if any is far
// slower on the large one. The claims on `visits` can't see a walk over the Map, or a new loop
// inside the ladder or the queues, and this can. It's a script because a test's clock is simulated.

import tally { Tally }

// A walk over the large tally makes a call a hundred times slower, or more.
const most_slowdown = 10

const trials = 10
const calls_in_trial = 50

// Every count starts above this, so that it outlasts all the lowering.
const floor = trials * calls_in_trial

// Keys 1, 2, 3 and so on each have a bucket, two counts apart. A crowd is tied just below them.
type Subject { tally: Tally<Int> }

fn Subject.new(buckets: Int, crowd: Int) -> Subject {
  var tally = Tally<Int>.new()
  for key in 1..=buckets {
    for _ in 0..floor + 2 * key { tally.increment(key) }
  }

  for key in -crowd..0 {
    for _ in 0..=floor { tally.increment(key) }
  }

  Subject { tally }
}

type Call = lower_with_one_running_out

// Returns whether the answers were right, so that no call can be optimized away.
fn Subject.make(edit self, call: Call) -> Bool {
  edit tally = @tally
  match call {
    :lower_with_one_running_out => tally.increment(0) == 1 and tally.lower_all() == [0]
  }
}

// A busy machine only ever adds time, so the quickest trial is the one to go by.
fn Subject.best_time(edit self, call: Call) -> Duration {
  times = List.filled_by(trials, _ => {
    start = Clock.monotonic()
    for _ in 0..calls_in_trial {
      if not @make(call) { panic("{call.name} gave a wrong answer") }
    }

    Clock.monotonic() - start
  })

  times.min() else panic("there's at least one trial")
}

fn main() -> u8 {
  var tiny = Subject.new(4, 2), large = Subject.new(3000, 20_000), passed = true
  for call in Call.all {
    // The extra microsecond allows for a coarse clock.
    allowed = (tiny.best_time(call) + 1us) * most_slowdown
    taken = large.best_time(call)
    Console.print("{call.name}: took {taken}, and may take {allowed}")
    if taken > allowed { passed = false }
  }

  if passed { 0 } else { 1 }
}

// Times calls on a tiny tally and on one with many keys and many buckets, and fails if any is far
// slower on the large one. The claims on `visits` can't see a walk over the Map, or a new loop
// inside the ladder or the queues, and this can. It's a script because a test's clock is simulated.
//
// Each tally has also lost keys and buckets, since a walk over those would be just as slow.

import tally { Tally }

// A walk over the large tally makes a call a hundred times slower, or more.
const most_slowdown = 10

// Only the large tally has to search for a far count, which takes about five times as long.
const most_slowdown_with_search = 30

const trials = 10
const calls_in_trial = 50

// Every count starts above this, so that it outlasts all the lowering.
const floor = trials * calls_in_trial

// Keys 1, 2, 3 and so on each have a bucket, two counts apart. A crowd is tied just below them.
// Keys from `unused` on have never been counted.
type Subject { tally: Tally<Int>, buckets: Int, crowd: Int, unused: Int }

fn Subject.new(buckets: Int, crowd: Int) -> Subject {
  var tally = Tally<Int>.new()
  for key in 1..=buckets {
    for _ in 0..floor + 2 * key { tally.increment(key) }
  }

  for key in -crowd..0 {
    for _ in 0..=floor { tally.increment(key) }
  }

  // These leave as many closed buckets as open ones, and spare room for keys.
  unused = 2 * buckets + crowd / 2 + 1
  for key in buckets + 1..unused {
    count = if key <= 2 * buckets { floor + 2 * (key - buckets) + 1 } else { 1 }
    for _ in 0..count { tally.increment(key) }
  }

  for key in buckets + 1..unused { tally.remove(key) }

  Subject { tally, buckets, crowd, unused }
}

// Lowering comes last, since it changes the counts that the others expect.
type Call =
  | step_up
  | step_down
  | step_in_the_crowd
  | add_and_remove
  | add_a_new_key
  | read_a_count
  | read_the_extremes
  | read_the_first_keys
  | read_the_first_buckets
  | find_near_an_extreme
  | find_below_a_far_leader
  | raise_and_lower
  | raise_and_lower_far
  | raise_and_lower_past_many
  | raise_in_the_crowd
  | read_the_first_standings
  | raise_a_small_batch
  | merge_a_small_tally
  | lower_with_one_running_out

// Returns whether the answers were right, so that no call can be optimized away.
fn Subject.make(edit self, call: Call) -> Bool {
  middle = @buckets / 2  // Its bucket is the longest walk from either end.
  (count, highest, lowest) = (floor + 2 * middle, floor + 2 * @buckets, floor + 1)
  edit tally = @tally
  match call {
    // The key takes its bucket along and then joins its neighbor. Coming back, it opens a new one.
    :step_up => [1, 2].all(rise => tally.increment(middle) == count + rise)
      and [1, 0].all(rise => tally.decrement(middle) == count + rise)
    :step_down => [1, 2].all(fall => tally.decrement(middle) == count - fall)
      and [1, 0].all(fall => tally.increment(middle) == count - fall)
    :step_in_the_crowd => tally.increment(-1) == lowest + 1 and tally.decrement(-1) == lowest
    :add_and_remove => tally.increment(0) == 1 and tally.remove(0) == 1
    :add_a_new_key => {
      @unused += 1
      tally.increment(@unused - 1) == 1 and tally.decrement(@unused - 1) == 0
    }
    :read_a_count => tally.count(middle) == count and tally.size() > @crowd and not tally.is_empty()
    :read_the_extremes => tally.highest() == highest and tally.lowest() == lowest
    :read_the_first_keys =>
      tally.leaders().first() == @buckets and tally.laggards().first() == -@crowd
    :read_the_first_buckets =>
      tally.ascending().first()?.size == @crowd and tally.descending().first()?.count == highest
    :find_near_an_extreme =>
      tally.size_at(lowest) == @crowd and tally.keys_at(highest - 2).first() == @buckets - 1
    :find_below_a_far_leader => tally.raise(0, 1 << 60) == 1 << 60
      and tally.size_at(highest) == 1
      and tally.keys_at(count).first() == middle
      and tally.remove(0) == 1 << 60
    :raise_and_lower => [3, 4].all(amount => {
      tally.raise(middle, amount) == count + amount and tally.lower(middle, amount) == count
    })
    :raise_and_lower_far =>
      tally.raise(@buckets, 1 << 60) > 1 << 60 and tally.lower(@buckets, 1 << 60) == highest
    :raise_and_lower_past_many =>
      tally.raise(0, count + 1) == count + 1 and tally.lower(0, count) == 1 and tally.remove(0) == 1
    :raise_in_the_crowd => tally.raise(0, lowest) == lowest and tally.lower(0, lowest) == 0
    :read_the_first_standings => tally.standings().get(2)?.1 == highest - 4

    // These end in the crowd, whose bucket is the first that a walk comes to.
    :raise_a_small_batch => {
      tally.raise_batch([(0, 1), (0, floor)])
      tally.remove(0) == lowest
    }
    :merge_a_small_tally => {
      var other = Tally<Int>.new()
      other.raise(0, lowest)
      tally.merge(other)
      tally.remove(0) == lowest
    }
    :lower_with_one_running_out => tally.increment(0) == 1 and tally.lower_all() == [0]
  }
}

// A busy machine only ever adds time, so the quickest trial is the one to go by.
fn Subject.best_time(edit self, call: Call) -> Duration {
  times = List.filled_by(trials, _ => {
    start = Clock.monotonic()
    for _ in 0..calls_in_trial {
      if not @make(call) { panic("{call.name} gave a wrong answer") }
    }

    Clock.monotonic() - start
  })

  times.min() else panic("there's at least one trial")
}

fn main() -> u8 {
  var tiny = Subject.new(6, 2), large = Subject.new(3000, 20_000), passed = true
  for call in Call.all {
    is_far = call is :find_below_a_far_leader | :raise_and_lower_past_many
    slowdown = if is_far { most_slowdown_with_search } else { most_slowdown }

    // The extra microsecond allows for a coarse clock.
    allowed = (tiny.best_time(call) + 1us) * slowdown
    taken = large.best_time(call)
    Console.print("{call.name}: took {taken}, and may take {allowed}")
    if taken > allowed { passed = false }
  }

  if passed { 0 } else { 1 }
}

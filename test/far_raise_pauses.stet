// Gives tallies a drawn past, and then times single calls that pass many buckets. Each has to be
// far quicker than a walk through them. That includes the first, so no work can be left for it.

import random { Rng }
import tally { Tally }
import ./support/timing { Stopwatch, never_pauses }

const key_count = 100_000
const calls_after_event = 200

// A walk takes several nanoseconds for each bucket, and this allows less than half of one.
const time_limit = 1us * key_count / 2500

// The order in which a tally's counts are first used.
type Order = rising | falling | inward | outward | interleaved | shuffled

fn Order.places(self, edit rng: Rng) -> List<Int> {
  var places = List.filled_by(key_count, place => place)
  match self {
    :rising => {}
    :falling => places.reverse()
    :inward => places.sort_by(place => -(place - key_count / 2).abs())
    :outward => places.sort_by(place => (place - key_count / 2).abs())
    :interleaved => places.sort_by(place => place % 300)
    :shuffled => rng.shuffle(edit places)
  }

  places
}

type Event = halve | lower_all | restore | merge | drain | step_aside | slide_up

// Keys from `unused` on are new.
type Run { rng: Rng, tally: Tally<Int>, watch: Stopwatch, unused: Int = 0 }

fn Run.add_key(edit self, count: Int) {
  @tally.raise(@unused, count)
  @unused += 1
}

// Each event leaves about as many buckets as it found.
fn Run.go_through(edit self, event: Event) {
  standings = @tally.standings().list()
  highest = standings[0].1
  match event {
    :halve => _ = @tally.halve()
    :lower_all => _ = @tally.lower_all(standings[standings.size - 100].1)
    :restore => {
      @tally = Tally.new()
      @tally.raise_batch(standings)
    }
    :merge => @tally.merge(copy @tally)

    // Four times as many buckets open among the rest, and close again.
    :drain => {
      visitors = List.filled_by(4 * key_count, n => (-1 - n, 1 + @rng.below(highest)))
      @tally.raise_batch(visitors)
      for (key, _) in visitors { @tally.remove(key) }
    }

    // Every bucket is replaced by one that a single step opened.
    :step_aside => {
      @tally.raise_batch(standings.map(((key, count)) => (-1 - key, count)))
      for (key, _) in standings {
        @tally.increment(key)
        @tally.remove(-1 - key)
      }
    }

    // The lowest key leaves and a new leader comes, until all have been replaced.
    :slide_up => for at, (key, _) in standings.reversed() {
      @tally.remove(key)
      @add_key(highest + 1000 * (at + 1))
    }
  }
}

fn Run.time(edit self, key: Int, count: Int) {
  amount = count - @tally.count(key)
  var reached: Int? = none
  @watch.time(() => {
    reached = if amount > 0 { some(@tally.raise(key, amount)) } else { @tally.lower(key, -amount) }
  })

  if reached != count { panic("a key reached the wrong count") }
}

// Sends keys to the counts of others, or just past them, and back.
fn Run.make_far_calls(edit self) {
  standings = @tally.standings().list()
  for _ in 0..calls_after_event / 2 {
    (key, count) = standings[@rng.below(standings.size)]
    @time(key, standings[@rng.below(standings.size)].1 + @rng.below(2))
    @time(key, count)
  }
}

fn slow_calls(order: Order) -> Set<Int> {
  var run = Run { rng: random.new(Int(order)), tally: Tally.new(), watch: Stopwatch(time_limit) }

  // This makes room, so that no timed call has to grow the tally.
  run.tally.raise_batch(List.filled_by(key_count + 1, key => (key, key + 1)))
  _ = run.tally.lower_all(key_count + 1)
  for place in order.places(edit run.rng) { run.add_key(1000 * (place + 1)) }
  run.make_far_calls()

  var events = Event.all[..] + Event.all
  run.rng.shuffle(edit events)
  for event in events {
    run.go_through(event)
    run.make_far_calls()
  }

  run.watch.slow
}

fn main() -> u8 {
  if Order.all.all(order => never_pauses(order.name, () => slow_calls(order))) { 0 } else { 1 }
}

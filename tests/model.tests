// Compares the package with a plain list, which is written from the spec and shares no code with
// it.

import random
import tally { Bucket, Tally }

data Row { key: Int, count: Int }

// The keys above zero. Those that are tied are in their usual order.
type Model { rows: List<Row> = [] }

fn Model.count(self, key: Int) -> Int { @rows.first_where(row => row.key == key)?.count else 0 }

fn Model.set(edit self, key: Int, count: Int) {
  @rows.retain(row => row.key != key)
  if count > 0 { @rows.push(Row { key, count }) }
}

// A count moves by an amount as it would by that many steps.
fn Model.take_steps(edit self, key: Int, steps: Int, direction: Int) {
  for _ in 0..steps { @set(key, @count(key) + direction) }
}

fn Model.keys_at(self, count: Int?) -> List<Int> {
  @rows.filter(row => row.count == count).map(row => row.key)
}

fn Model.standings(self) -> List<(Int, Int)> {
  @rows.sorted_by(row => -row.count).map(row => (row.key, row.count))
}

type Step =
  | up(Int)
  | down(Int)
  | remove(Int)
  | lower_all(Int)
  | raise(Int, Int)
  | lower(Int, Int)
  | batch(List<(Int, Int)>)
  | merge(List<(Int, Int)>)
  | restore
  | halve

fn take_step(edit tally: Tally<Int>, edit model: Model, step: Step) {
  match step {
    :up(key) => {
      model.set(key, model.count(key) + 1)
      expect tally.increment(key) == model.count(key)
    }
    :down(key) => {
      had = model.count(key)
      model.set(key, had - 1)
      expect tally.decrement(key) == if had > 0 { some(had - 1) } else { none }
    }
    :remove(key) => {
      had = model.count(key)
      model.set(key, 0)
      expect tally.remove(key) == if had > 0 { some(had) } else { none }
    }
    :lower_all(amount) => {
      for edit row in model.rows { row.count -= amount }
      ran_out = model.rows.filter(row => row.count <= 0).sorted_by(row => row.count)
      model.rows.retain(row => row.count > 0)
      expect tally.lower_all(amount) == ran_out.map(row => row.key)
    }
    :raise(key, amount) => {
      model.take_steps(key, amount, 1)
      expect tally.raise(key, amount) == model.count(key)
    }
    :lower(key, amount) => {
      had = model.count(key)
      model.take_steps(key, amount, -1)
      expect tally.lower(key, amount) == if had > 0 { some(model.count(key)) } else { none }
    }
    :batch(entries) => {
      for (key, amount) in entries { model.take_steps(key, amount, 1) }
      tally.raise_batch(entries)
    }
    :merge(entries) => {
      var other = Tally<Int>.new(), other_model = Model {}
      for (key, amount) in entries { take_step(edit other, edit other_model, :raise(key, amount)) }
      for (key, count) in other_model.standings() { model.take_steps(key, count, 1) }
      tally.merge(other)
    }
    :restore => {
      saved = tally.standings().list()
      tally = Tally<Int>.new()
      tally.raise_batch(saved)
    }
    :halve => {
      halved = model.standings().map(((key, count)) => Row { key, count: count / 2 })
      model.rows = halved.filter(row => row.count > 0)
      expect tally.halve() == halved.filter(row => row.count == 0).map(row => row.key)
    }
  }
}

fn expect_same(tally: Tally<Int>, model: Model, key_count: Int) {
  counts = model.rows.map(row => row.count)
  expect tally.size() == counts.size and tally.is_empty() == counts.is_empty()
  expect tally.highest() == counts.max() and tally.lowest() == counts.min()
  for key in 0..key_count { expect tally.count(key) == model.count(key) }
  expect tally.leaders().list() == model.keys_at(counts.max())
  expect tally.laggards().list() == model.keys_at(counts.min())
  expect tally.standings().list() == model.standings()

  var buckets = List<(Int, Int, List<Int>)>()
  for count in 0..=(counts.max() else 0) + 1 {
    keys = model.keys_at(count)
    expect tally.keys_at(count).list() == keys and tally.size_at(count) == keys.size
    if not keys.is_empty() { buckets.push((count, keys.size, keys)) }
  }

  expect tally.ascending().map(contents) == buckets
  expect tally.descending().map(contents) == buckets.reversed()
}

fn contents(take bucket: Bucket<Int>) -> (Int, Int, List<Int>) {
  (bucket.count, bucket.size, bucket.keys().list())
}

// Tries each step from here, and each step after that, until the depth runs out.
fn explore(tally: Tally<Int>, model: Model, steps: [Step], depth: Int) {
  expect_same(tally, model, 3)
  if depth == 0 { return }
  for step in steps {
    var next_tally = copy tally, next_model = copy model
    take_step(edit next_tally, edit next_model, step)

    // A step that changes nothing leads nowhere new.
    explore(next_tally, next_model, steps, if next_model == model { 0 } else { depth - 1 })
  }
}

test "every short run on three keys agrees with a plain list" {
  var steps = List<Step>()
  for key in 0..3 {
    steps.extend([:up(key), :down(key), :remove(key), :lower_all(key)])
  }

  explore(Tally<Int>.new(), Model {}, steps, 5)
}

test "every short run of amounts agrees with a plain list" {
  var steps: List<Step> = [:lower_all(1), :halve]
  for key in 0..3 {
    for amount in 0..=3 { steps.extend([:raise(key, amount), :lower(key, amount)]) }
  }

  explore(Tally<Int>.new(), Model {}, steps, 4)
}

// Low keys are picked more often, which spreads the counts out. The run rises and falls in turns,
// so that it fills the tally, drains it and uses its buckets again.
test "long random runs agree with a plain list" (seed: u32, size: u8) {
  var rng = random.new(seed), tally = Tally<Int>.new(), model = Model {}
  key_count = 1 + Int(size) % 16
  for turn in 0..400 {
    key = rng.below(1 + rng.below(key_count))
    up_percent = if turn % 200 < 130 { 80 } else { 25 }
    step: Step = match rng.below(100) {
      0..=2 => :remove(key)
      3..=4 => :lower_all(rng.below(4))
      roll if roll < up_percent => :up(key)
      else => :down(key)
    }

    take_step(edit tally, edit model, step)
    expect_same(tally, model, key_count)
  }
}

test "long random runs with amounts agree with a plain list" (seed: u32, size: u8) {
  var rng = random.new(seed), tally = Tally<Int>.new(), model = Model {}
  key_count = 1 + Int(size) % 16
  for _ in 0..150 {
    (key, amount) = (rng.below(key_count), rng.below(8))
    step: Step = match rng.below(16) {
      0 => :remove(key)
      1 => :lower_all(amount)
      2 => :up(key)
      3 => :down(key)
      4..=6 => :lower(key, amount)
      7 => :batch(List.filled_by(rng.below(12), _ => (rng.below(key_count), rng.below(4))))
      8 => :merge(List.filled_by(rng.below(8), _ => (rng.below(key_count), rng.below(4))))
      9 => :restore
      10 => :halve
      else => :raise(key, amount)
    }

    take_step(edit tally, edit model, step)
    expect_same(tally, model, key_count)
  }
}

// Most raises and lowerings here pass too many buckets to walk, and many end in a tie.
test "random runs on hundreds of buckets agree with a plain list" (seed: u32) {
  var rng = random.new(seed), tally = Tally<Int>.new(), model = Model {}
  for turn in 1..=600 {
    (key, count) = (rng.below(250), rng.below(400))
    amount = count - model.count(key)
    if amount != 0 { model.set(key, count) }
    if amount >= 0 {
      expect tally.raise(key, amount) == count
    } else {
      expect tally.lower(key, -amount) == count
    }

    step: Step = match rng.below(400) {
      0 => :halve
      1 => :restore
      2 => :lower_all(rng.below(300))
      3..=20 => :remove(rng.below(250))
      21..=200 => :up(rng.below(250))
      else => :down(rng.below(250))
    }

    take_step(edit tally, edit model, step)
    if turn % 200 == 0 { expect_same(tally, model, 250) }
  }
}

// The amounts are drawn near each fraction of the largest count, where steps would take too long.
// Between rounds, the ground rises far enough to wrap around.
test "a batch of huge amounts is applied as single raises are, or refused" (seed: u32) {
  var rng = random.new(seed), tally = Tally<Int>.new(), model = Model {}
  for _ in 0..40 {
    amounts = [0, 1, 2, Int.max_value() / 3, Int.max_value() / 2, Int.max_value() - 1]
    entries = List.filled_by(rng.below(5), _ => {
      (rng.below(5), if rng.chance(0.05) { -1 } else { amounts[rng.below(amounts.size)] })
    })

    var raised = copy model, bad: Int? = none
    for position, (key, amount) in entries {
      if not 0 <= amount <= Int.max_value() - raised.count(key) {
        bad = position
        break
      }

      if amount > 0 { raised.set(key, raised.count(key) + amount) }
    }

    var refused: Int? = none
    tally.raise_batch(entries) catch e { refused = e.position }
    expect refused == bad
    if bad is none { model = raised }
    expect tally.standings().list() == model.standings()
    take_step(edit tally, edit model, :lower_all(amounts[rng.below(amounts.size)]))
  }
}

// The counts are close together, so that many buckets join. They start from a ground that has
// wrapped around, or is about to.
test "halving again and again agrees with a plain list, at any height" (seed: u32) {
  var rng = random.new(seed), tally = Tally<Int>.new(), model = Model {}
  for base in [0, 1 << 32, 1 << 62, Int.max_value() - 20] {
    take_step(edit tally, edit model, :lower_all(Int.max_value() - rng.below(40)))
    for key in 0..30 {
      count = base + rng.below(21)
      model.set(key, count)
      tally.raise(key, count)
    }

    while not model.rows.is_empty() {
      take_step(edit tally, edit model, :halve)
      expect tally.standings().list() == model.standings()
    }
  }
}

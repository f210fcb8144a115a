// Tests on large tallies. The first four make so many calls that they would run out of time if a
// call visited every key.

import tally { Tally }

const many = 200_000

test "steps and extremes stay quick in the middle of a huge tie" {
  var tally = Tally<Int>.new()
  for key in 0..many { tally.increment(key) }
  for key in reverse 0..many {
    tally.increment(key)
    expect tally.highest() == 2 and tally.leaders().first() == many - 1
  }

  for key in 0..many {
    tally.decrement(key)
    expect tally.lowest() == 1 and tally.size_at(1) == key + 1
  }

  expect tally.lower_all() == List.filled_by(many, key => key)
}

test "lowering doesn't visit the keys that stay" {
  var tally = Tally<Int>.new()
  for key in 0..many {
    for _ in 0..3 { tally.increment(key) }
  }

  expect tally.lower_all().is_empty()
  for _ in 0..many { expect tally.lower_all(0).is_empty() }
  tally.increment(-1)
  expect tally.lower_all() == [-1] and tally.size_at(1) == many
}

test "new keys come and go quickly, beside a crowd and after it has left" {
  var tally = Tally<Int>.new()
  for key in 0..many { tally.increment(key) }
  for round in 1..=2 {
    for key in round * many..(round + 1) * many {
      expect tally.increment(key) == 1 and tally.decrement(key) == 0
    }

    expect tally.lower_all() == List.filled_by(if round == 1 { many } else { 0 }, key => key)
  }
}

test "the standings stay quick all through a huge tie" {
  var tally = Tally<Int>.new()
  entries = List.filled_by(many, key => (many - key, 7))
  tally.raise_batch(entries)
  expect tally.standings().list() == entries
}

test "a thousand different counts run out one at a time" {
  var tally = Tally<Int>.new()
  for key in 1..=1000 {
    for _ in 0..key { tally.increment(key) }
  }

  for key in 1..=1000 {
    expect tally.lowest() == 1 and tally.highest() == 1001 - key
    expect tally.lower_all() == [key]
  }
}

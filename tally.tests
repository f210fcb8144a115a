import sim
import tasks
import ./tests/helpers { tally_of }

test "a key steps up from zero and back down" {
  var tally = Tally<Text>.new()
  expect tally.increment("ann") == 1 and tally.increment("ann") == 2
  expect tally.count("ann") == 2 and tally.count("bo") == 0 and tally.size() == 1
  expect tally.decrement("ann") == 1 and tally.decrement("ann") == 0
  expect tally.is_empty() and tally.highest() is none and tally.lowest() is none
}

test "a count never goes below zero" {
  var tally = tally_of("ann")
  expect tally.decrement("bo") is none and tally.remove("bo") is none
  expect tally.size() == 1 and tally.increment("bo") == 1
}

test "the extremes jump a gap when their last key goes" {
  var tally = tally_of("ann bo bo bo cy cy cy cy cy cy")
  expect tally.lowest() == 1 and tally.highest() == 6
  tally.decrement("ann")
  expect tally.lowest() == 3
  expect tally.remove("cy") == 6 and tally.highest() == 3
}

test "tied keys come in the order that they reached the count, from above or below" {
  var tally = tally_of("ann ann ann bo cy cy bo")
  tally.decrement("ann")
  expect tally.leaders().list() == ["cy", "bo", "ann"]

  // A key that leaves and comes back goes to the end of the line.
  tally.increment("cy")
  tally.decrement("cy")
  expect tally.laggards().list() == ["bo", "ann", "cy"]
}

test "the buckets can be read in either order" {
  tally = tally_of("ann bo bo bo cy di di di ed ed ed ed")
  expect tally.ascending().map(bucket => (bucket.count, bucket.size)) == [(1, 2), (3, 2), (4, 1)]
  expect tally.descending().map(bucket => bucket.keys().list().join("+"))
    == ["ed", "bo+di", "ann+cy"]
}

test "an iterator that has ended stays ended" {
  tally = tally_of("ann")
  var buckets = tally.ascending(), keys = tally.leaders()
  expect buckets.next()?.count == 1 and buckets.next() is none and buckets.next() is none
  expect keys.next() == "ann" and keys.next() is none and keys.next() is none
}

test "a list of keys can be used to change the tally" {
  var tally = tally_of("ann bo bo cy cy")
  for key in tally.leaders().list() { tally.remove(key) }
  expect tally.leaders().list() == ["ann"]
}

test "the standings can be read in part, and stay ended" {
  tally = tally_of("ann bo cy cy bo")
  var top = List<Text>()
  for (key, count) in tally.standings() {
    top.push("{key} {count}")
    if top.size == 2 { break }
  }

  expect top == ["cy 2", "bo 2"]
  var rest = tally.standings()
  for _ in 0..3 { expect rest.next() is not none }
  expect rest.next() is none and rest.next() is none
}

test "a list of the standings can be kept while the tally changes" {
  var tally = tally_of("ann bo bo")
  kept = tally.standings().list()
  for (key, count) in kept { tally.lower(key, count) }
  expect kept == [("bo", 2), ("ann", 1)] and tally.standings().list().is_empty()
}

test "lowering every count returns the keys that ran out, and keeps ties in order" {
  var tally = tally_of("ann bo cy di di bo")
  expect tally.lower_all() == ["ann", "cy"]
  expect tally.count("ann") == 0 and tally.count("bo") == 1

  // Ann starts again from zero, behind those who were lowered to one.
  expect tally.increment("ann") == 1
  expect tally.lower_all() == ["di", "bo", "ann"] and tally.is_empty()
}

test "lowering by more than one returns the lowest keys first" {
  var tally = tally_of("ann ann ann bo cy cy cy cy cy di di")
  expect tally.lower_all(0).is_empty()
  expect tally.lower_all(4) == ["bo", "di", "ann"]
  expect tally.count("cy") == 1 and tally.size() == 1
}

test "lowering by the largest amount, again and again, doesn't overflow" {
  var tally = Tally<Text>.new()
  for _ in 0..3 {
    expect tally.increment("ann") == 1 and tally.increment("ann") == 2
    expect tally.lower_all().is_empty()
    expect tally.lower_all(Int.max_value()) == ["ann"]
    expect tally.lower_all(Int.max_value()).is_empty()
  }
}

test "lowering by a negative amount panics, and doesn't raise the counts" (below: u8) {
  sim.allow_panics(1)
  expect tasks.isolated(() => {
    var tally = tally_of("ann")
    tally.lower_all(-1 - Int(below))
  }) fails tasks.StopReport { reason: :panic, .. }
}

test "lowering lets go of every key that runs out" {
  var tally = Tally<Int>.new()
  for key in 0..1000 { tally.increment(key) }
  tally.increment(0)
  expect tally.lower_all().size == 999 and tally.keys.keys() == [0]
}

test "a steady turnover of keys needs no more buckets" {
  var tally = Tally<Int>.new()
  for key in 0..1000 {
    for _ in 0..3 { tally.increment(key) }
    _ = tally.lower_all()
  }

  // Three counts are in use at once, and the ground has a queue too.
  expect tally.size() == 2 and tally.counts.queues.queue_count() == 4
}

test "keys that have left aren't held, however they left and however many buckets there are" {
  var tally = Tally<Int>.new()
  spread = each(0, 1)
  for key in -100..0 {
    for _ in 0..2000 + spread * key { tally.increment(key) }
  }

  way = each(0..3)
  for key in 0..1000 {
    tally.increment(key)
    match way {
      0 => expect tally.decrement(key) == 0
      1 => expect tally.remove(key) == 1
      else => expect tally.lower_all() == [key]
    }

    expect tally.size() == 100 and tally.keys.size == 100
  }
}

test "a thousand different counts don't keep a key that has left" {
  var tally = Tally<Int>.new()
  for key in 1..=1000 {
    for _ in 0..key { tally.increment(-key) }
  }

  for key in 0..20_000 {
    tally.increment(key)
    tally.decrement(key)
    expect tally.keys.size == 1000
  }
}

test "a key at zero is in no answer" {
  var tally = tally_of("ann bo cy di bo")
  tally.decrement("ann")
  tally.decrement("bo")
  expect tally.size() == 3 and tally.laggards().list() == ["cy", "di", "bo"]
  expect tally.keys_at(0).first() is none and tally.size_at(0) == 0
  expect tally.decrement("ann") is none and tally.remove("ann") is none
  expect tally.lower_all() == ["cy", "di", "bo"]
  expect tally.is_empty() and tally.leaders().first() is none and tally.size_at(0) == 0
}

test "a growing tally holds no key that has left, and keeps the rest in order" {
  var tally = Tally<Int>.new()
  for key in 0..1200 {
    tally.increment(key)
    if key % 5 == 0 { tally.decrement(key) }
    expect tally.keys.size == key - key / 5
  }

  expect tally.laggards().list() == List.filled_by(1200, key => key).filter(key => key % 5 != 0)
}

test "keys that leave from the front and the middle don't disturb a tie" {
  var tally = tally_of("a b c d")
  expect tally.remove("a") == 1 and tally.decrement("c") == 0 and tally.keys.size == 2
  tally.increment("a")
  tally.increment("c")
  expect tally.leaders().list() == ["b", "d", "a", "c"]
  expect tally.lower_all() == ["b", "d", "a", "c"] and tally.keys.is_empty()
}

test "keys that run out of several buckets are gone, and come back at the end of the line" {
  var tally = tally_of("a a a b c c d e e e")
  expect tally.lower_all(2) == ["b", "d", "c"] and tally.keys.keys().sorted() == ["a", "e"]
  expect tally.decrement("d") is none and tally.increment("b") == 1
  expect tally.leaders().list() == ["a", "e", "b"]
}

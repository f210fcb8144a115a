import sim
import tasks
import ./tests/helpers { tally_of }

test "a key steps up from zero and back down" {
  var tally = Tally<Text>.new()
  expect tally.increment("ann") == 1 and tally.increment("ann") == 2
  expect tally.count("ann") == 2 and tally.count("bo") == 0 and tally.size() == 1
  expect tally.decrement("ann") == 1 and tally.decrement("ann") == 0
  expect tally.is_empty() and tally.highest() is none and tally.lowest() is none
}

test "a count never goes below zero" {
  var tally = tally_of("ann")
  expect tally.decrement("bo") is none and tally.remove("bo") is none
  expect tally.size() == 1 and tally.increment("bo") == 1
}

test "the extremes jump a gap when their last key goes" {
  var tally = tally_of("ann bo bo bo cy cy cy cy cy cy")
  expect tally.lowest() == 1 and tally.highest() == 6
  tally.decrement("ann")
  expect tally.lowest() == 3
  expect tally.remove("cy") == 6 and tally.highest() == 3
}

test "tied keys come in the order that they reached the count, from above or below" {
  var tally = tally_of("ann ann ann bo cy cy bo")
  tally.decrement("ann")
  expect tally.leaders().list() == ["cy", "bo", "ann"]

  // A key that leaves and comes back goes to the end of the line.
  tally.increment("cy")
  tally.decrement("cy")
  expect tally.laggards().list() == ["bo", "ann", "cy"]
}

test "the buckets can be read in either order" {
  tally = tally_of("ann bo bo bo cy di di di ed ed ed ed")
  expect tally.ascending().map(bucket => (bucket.count, bucket.size)) == [(1, 2), (3, 2), (4, 1)]
  expect tally.descending().map(bucket => bucket.keys().list().join("+"))
    == ["ed", "bo+di", "ann+cy"]
}

test "an iterator that has ended stays ended" {
  tally = tally_of("ann")
  var buckets = tally.ascending(), keys = tally.leaders()
  expect buckets.next()?.count == 1 and buckets.next() is none and buckets.next() is none
  expect keys.next() == "ann" and keys.next() is none and keys.next() is none
}

test "a list of keys can be used to change the tally" {
  var tally = tally_of("ann bo bo cy cy")
  for key in tally.leaders().list() { tally.remove(key) }
  expect tally.leaders().list() == ["ann"]
}

test "the standings can be read in part, and stay ended" {
  tally = tally_of("ann bo cy cy bo")
  var top = List<Text>()
  for (key, count) in tally.standings() {
    top.push("{key} {count}")
    if top.size == 2 { break }
  }

  expect top == ["cy 2", "bo 2"]
  var rest = tally.standings()
  for _ in 0..3 { expect rest.next() is not none }
  expect rest.next() is none and rest.next() is none
}

test "a list of the standings can be kept while the tally changes" {
  var tally = tally_of("ann bo bo")
  kept = tally.standings().list()
  for (key, count) in kept { tally.lower(key, count) }
  expect kept == [("bo", 2), ("ann", 1)] and tally.standings().list().is_empty()
}

test "lowering every count returns the keys that ran out, and keeps ties in order" {
  var tally = tally_of("ann bo cy di di bo")
  expect tally.lower_all() == ["ann", "cy"]
  expect tally.count("ann") == 0 and tally.count("bo") == 1

  // Ann starts again from zero, behind those who were lowered to one.
  expect tally.increment("ann") == 1
  expect tally.lower_all() == ["di", "bo", "ann"] and tally.is_empty()
}

test "lowering by more than one returns the lowest keys first" {
  var tally = tally_of("ann ann ann bo cy cy cy cy cy di di")
  expect tally.lower_all(0).is_empty()
  expect tally.lower_all(4) == ["bo", "di", "ann"]
  expect tally.count("cy") == 1 and tally.size() == 1
}

test "lowering by the largest amount, again and again, doesn't overflow" {
  var tally = Tally<Text>.new()
  for _ in 0..3 {
    expect tally.increment("ann") == 1 and tally.increment("ann") == 2
    expect tally.lower_all().is_empty()
    expect tally.lower_all(Int.max_value()) == ["ann"]
    expect tally.lower_all(Int.max_value()).is_empty()
  }
}

test "lowering by a negative amount panics, and doesn't raise the counts" (below: u8) {
  sim.allow_panics(1)
  expect tasks.isolated(() => {
    var tally = tally_of("ann")
    tally.lower_all(-1 - Int(below))
  }) fails tasks.StopReport { reason: :panic, .. }
}

test "a steady turnover of keys needs no more buckets" {
  var tally = Tally<Int>.new()
  for key in 0..1000 {
    for _ in 0..3 { tally.increment(key) }
    _ = tally.lower_all()
  }

  // Three counts are in use at once, and the ground has a queue too.
  expect tally.size() == 2 and tally.counts.queues.queue_count() == 4
}

type Way = decrement | remove | lower | lower_all

test "a key that has left isn't held, however it left and however many buckets there are" {
  var tally = Tally<Int>.new()
  (way, others, spread) = (each(Way.all), each(100, 1000), each(0, 1))
  for key in -others..0 { tally.raise(key, 30_000 + spread * key) }
  for key in 0..20_000 {
    tally.increment(key)
    match way {
      :decrement => expect tally.decrement(key) == 0
      :remove => expect tally.remove(key) == 1
      :lower => expect tally.lower(key, 2) == 0
      :lower_all => expect tally.lower_all() == [key]
    }

    expect tally.size() == others and tally.keys.size == others
  }
}

test "a key that has left is in no answer, and comes back at the end of the line" {
  var tally = tally_of("a b c d e b f f f g g g")
  expect tally.remove("a") == 1 and tally.decrement("d") == 0 and tally.decrement("b") == 1
  expect tally.size() == 5 and tally.keys.size == 5 and tally.laggards().list() == ["c", "e", "b"]
  expect tally.keys_at(0).first() is none and tally.size_at(0) == 0
  for key in ["a", "d"] {
    expect tally.decrement(key) is none and tally.remove(key) is none
  }

  for key in ["a", "d", "c"] { tally.increment(key) }
  expect tally.laggards().list() == ["e", "b", "a", "d"]

  // These run out of two buckets at once.
  expect tally.lower_all(2) == ["e", "b", "a", "d", "c"]
    and tally.keys.keys().sorted() == ["f", "g"]
  expect tally.decrement("d") is none and tally.increment("b") == 1
  expect tally.leaders().list() == ["f", "g", "b"] and tally.lower_all() == ["f", "g", "b"]
  expect tally.is_empty() and tally.keys.is_empty()
  expect tally.leaders().first() is none and tally.size_at(0) == 0
}

test "a long tie keeps its order as keys leave it, and isn't held once it runs out" {
  var tally = Tally<Int>.new()
  for key in 0..1300 {
    tally.increment(key)
    if key % 5 == 0 { tally.decrement(key) }
    expect tally.keys.size == key - key / 5
  }

  tied = List.filled_by(1300, key => key).filter(key => key % 5 != 0)
  expect tally.laggards().list() == tied and tally.increment(1) == 2
  expect tally.lower_all() == tied[1..] and tally.keys.keys() == [1]
}

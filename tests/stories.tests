// Longer examples, each of which mixes several kinds of call.

import json
import tally { BadEntry, Tally }
import ./helpers { largest }

fn batched(entries: [(Text, Int)]) -> Tally<Text> {
  var tally = Tally<Text>.new()
  tally.raise_batch(entries)
  tally
}

test "keys land behind their ties on either side of the longest walk, up and down" {
  var tally = Tally<Int>.new()
  for key in 1..=100 { tally.raise(key, 10 * key) }
  expect tally.raise(1, 320) == 330 and tally.raise(2, 330) == 350 and tally.raise(3, 340) == 370
  expect [330, 350, 370].map(count => tally.keys_at(count).list()) == [[33, 1], [35, 2], [37, 3]]
  expect tally.lower(100, 320) == 680 and tally.lower(99, 330) == 660
  expect tally.lower(98, 340) == 640
  expect [680, 660, 640].map(count => tally.keys_at(count).list())
    == [[68, 100], [66, 99], [64, 98]]
  expect tally.size() == 100 and tally.lowest() == 40 and tally.highest() == 970
}

test "far counts are found after all have been lowered and halved" {
  var tally = Tally<Int>.new()
  for key in 1..=200 { tally.raise(key, key) }
  expect tally.lower_all(20) == List.filled_by(20, at => at + 1) and tally.halve() == [21]
  expect tally.keys_at(45).list() == [111, 110]
  expect tally.raise(22, 44) == 45 and tally.lower(200, 45) == 45
  expect tally.keys_at(45).list() == [111, 110, 22, 200] and tally.size() == 179
  expect tally.leaders().list() == [199, 198] and tally.highest() == 89
  expect tally.laggards().list() == [23]
}

test "a copy and its original change apart" {
  var original = batched([("a", 2), ("b", 2), ("c", 1)])
  var twin = copy original
  original.increment("c")
  original.remove("a")
  expect twin.halve() == ["c"] and twin.standings().list() == [("a", 1), ("b", 1)]
  expect original.standings().list() == [("b", 2), ("c", 2)]
}

test "a merge into itself is refused until every count has room to double" {
  var tally = batched([("a", (1 << 62) - 1), ("b", 1 << 62)])
  expect tally.merge(tally) fails BadEntry { position: 0, reason: :too_high }
  expect tally.standings().list() == [("b", 1 << 62), ("a", (1 << 62) - 1)]
  tally.lower("b", 1)
  tally.merge(tally)
  expect tally.standings().list() == [("a", largest - 1), ("b", largest - 1)]
}

test "an empty tally can be on either side of a merge" {
  var tally = batched([("a", 3), ("b", 5), ("c", 3)])
  tally.merge(Tally<Text>.new())
  expect tally.standings().list() == [("b", 5), ("a", 3), ("c", 3)]
  twin = copy tally
  expect tally.lower_all(5) == ["a", "c", "b"]
  expect tally.leaders().first() is none and tally.laggards().first() is none
  expect tally.ascending().first() is none and tally.descending().first() is none
  expect tally.standings().first() is none
  tally.merge(twin)
  expect tally.standings().list() == [("b", 5), ("a", 3), ("c", 3)]
}

test "an iterator that's partly read lists the rest, and a new one starts again" {
  tally = batched([("a", 4), ("b", 4), ("c", 4), ("d", 1)])
  var leaders = tally.leaders(), standings = tally.standings()
  expect leaders.next() == "a" and leaders.list() == ["b", "c"]
  for _ in 0..2 { expect standings.next()?.1 == 4 }
  expect standings.list() == [("c", 4), ("d", 1)]
  expect tally.leaders().list() == ["a", "b", "c"]
}

test "odd keys and the largest count survive being saved as JSON" {
  saved = batched([("", 7), ("A", largest), ("a", 7), ("a ", 7), ("\"", 1)]).standings().list()
  expect saved == [("A", largest), ("", 7), ("a", 7), ("a ", 7), ("\"", 1)]
  restored = batched(json.decode<List<(Text, Int)>>(json.encode(saved)))
  expect restored.standings().list() == saved
}

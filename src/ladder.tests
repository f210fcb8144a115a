import random

// Returns the counts from the lowest up, and checks that the links down give the same.
fn Ladder.counts(self) -> List<Int> {
  var upward = List<Int>()
  var downward = List<Int>()
  var up = @next_higher(ground)
  var down = @next_lower(ground)
  while up != ground {
    upward.push(@count(up))
    downward.push(@count(down))
    (up, down) = (@next_higher(up), @next_lower(down))
  }

  expect down == ground and downward.reversed() == upward
  upward
}

test "buckets open at either end and in the middle" {
  var ladder = Ladder.new()
  expect ladder.counts().is_empty()
  three = ladder.open_above(ground, 3)
  _ = ladder.open_above(three, 9)
  _ = ladder.open_above(ground, 1)
  _ = ladder.open_above(three, 4)
  expect ladder.counts() == [1, 3, 4, 9]
  ladder.relabel(three, 2)
  expect ladder.counts() == [1, 2, 4, 9]
}

test "a closed bucket leaves the ring, and its number is used again" {
  var ladder = Ladder.new()
  buckets = [3, 2, 1].map(count => ladder.open_above(ground, count))
  closed = buckets[each(0..3)]
  rest = [1, 2, 3].filter(count => count != ladder.count(closed))
  ladder.close(closed)
  expect ladder.counts() == rest
  expect ladder.open_above(ladder.next_lower(ground), 7) == closed
  expect ladder.counts() == rest + [7]
}

test "every closed bucket is used again before a new one" {
  var ladder = Ladder.new()
  buckets = [3, 2, 1].map(count => ladder.open_above(ground, count))
  for bucket in buckets { ladder.close(bucket) }
  expect [8, 7, 6, 5].map(count => ladder.open_above(ground, count)) == [3, 2, 1, 4]
  expect ladder.counts() == [5, 6, 7, 8]
}

test "the largest count fits, however far the ground has risen" {
  var ladder = Ladder.new()
  top = ladder.open_above(ground, Int.max_value())
  amount = each(1, 1 << 62, Int.max_value() - 1)
  for _ in 0..9 {
    ladder.lower_all(amount)
    expect ladder.counts() == [Int.max_value() - amount]
    ladder.relabel(top, Int.max_value())
    bottom = ladder.open_above(ground, 1)
    expect ladder.counts() == [1, Int.max_value()] and ladder.find_exact(Int.max_value()) == top
    ladder.close(bottom)
  }
}

test "a bucket moves to any gap, and keeps its number" {
  var ladder = Ladder.new()
  buckets = [6, 4, 2].map(count => ladder.open_above(ground, count))
  (moved, count, start) = (buckets[each(0..3)], each(1, 3, 5, 7), BucketId(each(0..4)))
  rest = [2, 4, 6].filter(other => other != ladder.count(moved))
  below = ladder.walk_to(count, start)
  expect ladder.count(below) == count - 1 and ladder.walk_to(count - 1, start) == below
  ladder.move(moved, count, below)
  expect ladder.count(moved) == count and ladder.counts() == (rest + [count]).sorted()
}

// The ladder fills, drains and fills again, while its ground rises and wraps around.
test "the index finds every count that a walk does" (seed: u32) {
  var rng = random.new(seed), ladder = Ladder.new(), open = List<BucketId>()
  ladder.lower_all(Int.max_value() - rng.below(2000))
  for size in [300, rng.below(40), 200] {
    for _ in 0..600 {
      count = 1 + rng.below(1000)
      below = ladder.walk_to(count, ground)
      start = open.get(rng.below(open.size + 1)) else ground
      expect ladder.search_for(count) == below and ladder.walk_or_search(count, start) == below
      if open.size > size {
        ladder.close(open.swap_remove(rng.below(open.size)))
      } else if ladder.count(below) < count {
        if start != ground and rng.chance(0.3) {
          ladder.move(start, count, below)
        } else {
          open.push(ladder.open_above(below, count))
        }
      }
    }

    ladder.lower_all(max(ladder.count(ladder.lowest()) - 1, 0))
  }
}

// A counter for live tallies, such as open connections per client. It keeps its keys in linked
// buckets of equal count, so a step up or down takes constant expected time, and so does reading
// the highest or the lowest count.

pub module

// Batches and merges, the iterators, and the terms that the claims use each have a file.
part src/batches, src/iterators, src/terms

// Unlike the modules in src/, this one doesn't say `must only panic explicitly`. Its guards rest on
// claims about generic code, which an importer's release doesn't assume, so it would reject them.

import ./src/counts { Counts }
import ./src/ladder { BucketId, ground, more_are_above, too_many_keys }
import ./src/queues { Slot, no_slot }
import ./src/work { searches, visits }

// How far to raise or lower a count.
pub type Amount = Int where it >= 0

// Why a raise was refused: the count would have passed 2^63 - 1.
pub data TooHigh {}

// Counts keys. It holds only those whose count is above zero.
pub type Tally<K: Key + Copy + Owned> {
  // A key's position here is its slot in `counts`, since both fill a gap with their last item.
  keys: Map<K, ()>,
  counts: Counts,
}
  claim @counts.is_valid() and @counts.size() == @keys.size

  // Buckets don't pile up, however many come and go.
  claim every pub method {
    every most: Int {
      if (old self).is_sized_for(most) and @size() <= most { @is_sized_for(most) }
    }
  }

pub fn Tally.new() -> Tally<K> {
  claim every key: K { result.count(key) == 0 }
  claim every most: Size { result.is_sized_for(most) }

  Tally { keys: Map(), counts: Counts.new() }
}

// Returns the number of keys whose count is above zero.
pub fn Tally.size(self) -> Size {
  claim result == @keys.entry_list().count(entry => @count(entry.key) > 0)
  claim visits() <= 1

  @keys.size
}

pub fn Tally.is_empty(self) -> Bool {
  claim result == every key: K { @count(key) == 0 }
  claim visits() <= 1

  prove @keys.is_empty() or @count(@keys.key_at(0)) > 0
  @keys.is_empty()
}

// Returns a key's count, which is zero if it isn't in the tally.
pub fn Tally.count(self, key: K) -> Int {
  // No tally holds a key that isn't counted, so the call in which one leaves has to free it.
  claim result >= 0 and (result > 0) == @keys.has(key)
  claim visits() <= 2

  position = @keys.position(key) else return 0
  @counts.count(Slot(position))
}

// Adds one to a key's count, and returns the new count. It panics if that would pass 2^63 - 1.
pub fn Tally.increment(edit self, key: K) -> ignorable Int {
  claim result == (old self).count(key) + 1 and @count(key) == result
  claim every other: K { other == key or @keeps(other, old self) }
  claim @is_last_of_its_ties(key)
  claim visits() <= 10

  known = @keys.size
  position = @keys.position_or_insert(key, ())
  if position < known { return @counts.step_up(Slot(position)) }
  @counts.push()
  1
}

// Takes one from a key's count, and returns the new count. At zero, the key leaves the tally. If it
// wasn't there, this changes nothing and returns none.
pub fn Tally.decrement(edit self, key: K) -> ignorable Int? {
  claim @count(key) == max((old self).count(key) - 1, 0)
  claim if (old self).count(key) > 0 { result == @count(key) } else { result is none }
  claim every other: K { other == key or @keeps(other, old self) }
  claim @count(key) == 0 or @is_last_of_its_ties(key)
  claim visits() <= 10

  slot = Slot(try @keys.position(key))
  if @counts.count(slot) > 1 { return @counts.step_down(slot) }
  @take_out(key, slot)
  0
}

// Raises a key's count as that many steps up would, and returns the new count. It walks to a
// nearby count, and searches for a far one.
pub fn Tally.raise(edit self, key: K, amount: Amount) -> ignorable Int fails TooHigh {
  claim fails == ((old self).count(key) + amount > Int.max_value())
  claim if fails or amount == 0 { identical(self, old self) }
  claim if succeeds {
    result == (old self).count(key) + amount and @count(key) == result
  }

  claim every other: K { other == key or @keeps(other, old self) }
  claim fails or amount == 0 or @is_last_of_its_ties(key)
  claim visits() <= 2 * (old self).buckets_between((old self).count(key), @count(key)) + 10
  claim searches() <= Int((old self).buckets_between((old self).count(key), @count(key)) > 32)

  bucket = @bucket_of(key)
  count = @counts.ladder.count(bucket).checked_add(amount) else fail TooHigh {}
  if amount > 0 {
    @place(key, count, @counts.ladder.walk_or_search(count, bucket))
  }

  count
}

// Lowers a key's count as that many steps down would, and returns the new count. At zero, the key
// leaves the tally. If it wasn't there, this changes nothing and returns none. It finds the new
// count as `raise` does.
pub fn Tally.lower(edit self, key: K, amount: Amount) -> ignorable Int? {
  claim @count(key) == max((old self).count(key) - amount, 0)
  claim if (old self).count(key) > 0 { result == @count(key) } else { result is none }
  claim if amount == 0 { identical(self, old self) }
  claim every other: K { other == key or @keeps(other, old self) }
  claim amount == 0 or @count(key) == 0 or @is_last_of_its_ties(key)
  claim visits() <= 2 * (old self).buckets_between((old self).count(key), @count(key)) + 10
  claim searches() <= Int((old self).buckets_between((old self).count(key), @count(key)) > 32)

  slot = Slot(try @keys.position(key))
  bucket = @counts.queues.queue_of(slot)
  count = max(@counts.ladder.count(bucket) - amount, 0)
  if count == 0 {
    @take_out(key, slot)
  } else if amount > 0 {
    @counts.jump(slot, count, @counts.ladder.walk_or_search(count, bucket))
  }

  count
}

// Drops a key and returns the count that it had, or none if it wasn't there.
pub fn Tally.remove(edit self, key: K) -> ignorable Int? {
  claim @count(key) == 0
  claim if (old self).count(key) > 0 { result == (old self).count(key) } else { result is none }
  claim every other: K { other == key or @keeps(other, old self) }
  claim visits() <= 10

  slot = Slot(try @keys.position(key))
  count = @counts.count(slot)
  @take_out(key, slot)
  count
}

// Lowers every count, and removes and returns the keys that ran out. Those with lower counts come
// first, and tied keys stay in order. Its time depends only on how many keys it returns.
pub fn Tally.lower_all(edit self, amount: Amount = 1) -> List<K> {
  claim every key: K { result.has(key) == (0 < (old self).count(key) <= amount) }
  claim (old self).is_ranked(result)
  claim every key: K { @count(key) == max((old self).count(key) - amount, 0) }
  claim every key: K { @count(key) == 0 or @arrival(key) == (old self).arrival(key) }

  // Its work depends only on how many keys it returns.
  claim visits() <= 4 * result.size + 4

  ran_out = @remove_up_to(amount)
  @counts.lower_all(amount)
  ran_out
}

// Halves every count, rounding down, and removes and returns the keys that ran out, in their usual
// order. The rest keep their order in the standings, so of two keys that become tied, the one that
// had more comes first. Its time depends only on how many keys there are.
pub fn Tally.halve(edit self) -> List<K> {
  claim every key: K { @count(key) == (old self).count(key) / 2 }
  claim every key: K { result.has(key) == ((old self).count(key) == 1) }
  claim (old self).is_ranked(result)
  claim every a: K {
    every b: K {
      if @count(a) > 0 and @count(b) > 0 { @stands_before(a, b) == (old self).stands_before(a, b) }
    }
  }

  // Its work depends only on how many keys there are.
  claim visits() <= 5 * (old self).size() + 4
  claim never panics
  claim terminates

  ran_out = @remove_up_to(1)
  @counts.halve()
  ran_out
}

// Returns the highest count, or none if the tally is empty.
pub fn Tally.highest(self) -> Int? {
  claim every key: K { @count(key) <= (result else 0) }
  claim if result is some(count) { count > 0 and @is_in_use(count) }
  claim visits() <= 1

  @count_in(@counts.ladder.highest())
}

// Returns the lowest count above zero, or none if the tally is empty.
pub fn Tally.lowest(self) -> Int? {
  claim every key: K {
    @count(key) == 0 or (result is some(count) and count <= @count(key))
  }

  claim if result is some(count) { count > 0 and @is_in_use(count) }
  claim visits() <= 1

  @count_in(@counts.ladder.lowest())
}

// Returns the keys with the highest count.
pub fn Tally.leaders(self) -> Keys<K> {
  claim identical(result.tally, self) and every key: K {
    result.has_left(key) == (@count(key) > 0 and every other: K { @count(other) <= @count(key) })
  }

  claim visits() <= 1

  proof count_is_in_use(self, @counts.ladder.highest())
  @keys_in(@counts.ladder.highest())
}

// Returns the keys with the lowest count above zero.
pub fn Tally.laggards(self) -> Keys<K> {
  claim identical(result.tally, self) and every key: K {
    result.has_left(key)
      == (@count(key) > 0 and every other: K { not 0 < @count(other) < @count(key) })
  }

  claim visits() <= 1

  proof count_is_in_use(self, @counts.ladder.lowest())
  @keys_in(@counts.ladder.lowest())
}

// Returns the keys with a given count. There are none at zero or below. It walks to a count that's
// near an extreme, and searches for any other.
pub fn Tally.keys_at(self, count: Int) -> Keys<K> {
  claim result.lists(self, count)
  claim visits() <= 2 * @buckets_to_extreme(count) + 10
  claim searches() <= Int(@buckets_to_extreme(count) > 32)

  @keys_in(@counts.ladder.find_exact(count))
}

// Returns the number of keys with a given count. It finds their bucket as `keys_at` does, but
// doesn't visit them.
pub fn Tally.size_at(self, count: Int) -> Size {
  claim result == @number_at(count)
  claim visits() <= 2 * @buckets_to_extreme(count) + 10
  claim searches() <= Int(@buckets_to_extreme(count) > 32)

  bucket = @counts.ladder.find_exact(count)
  proof size_is_true(self, bucket)
  @counts.queues.size(bucket)
}

// Returns a bucket for each count in use, from the lowest up.
pub fn Tally.ascending(self) -> Buckets<K> {
  claim result.walks(self, true) and result.latest_count() == 0
  claim visits() == 0

  Buckets { tally: self, is_ascending: true }
}

// Returns a bucket for each count in use, from the highest down.
pub fn Tally.descending(self) -> Buckets<K> {
  claim result.walks(self, false) and result.latest_count() == 0
  claim visits() == 0

  Buckets { tally: self, is_ascending: false }
}

// Returns each key with its count, from the highest down. Tied keys come in their usual order.
pub fn Tally.standings(self) -> Standings<K> {
  claim identical(result.tally, self) and every key: K { result.has_left(key) == (@count(key) > 0) }
  claim visits() <= 1

  Standings { tally: self, slot: @counts.queues.first(@counts.ladder.highest()) }
}

// Removes and returns the keys whose count is no more than a limit, in order of rank.
fn Tally.remove_up_to(edit self, limit: Amount) -> List<K> {
  claim every key: K { result.has(key) == (0 < (old self).count(key) <= limit) }
  claim (old self).is_ranked(result)
  claim every key: K {
    if result.has(key) { @count(key) == 0 } else { @keeps(key, old self) }
  }

  claim every slot in 0..@counts.size() { @counts.count_of(slot) > limit }
  claim @keys.size == old @keys.size - result.size
  claim @counts.bucket_room() == old @counts.bucket_room()
  claim visits() <= 4 * result.size + 4
  claim never panics
  claim terminates

  var ran_out = List<K>()
  while @counts.first_up_to(limit) is some(slot) {
    invariant @counts.is_valid() and @counts.size() == @keys.size
    invariant @keys.size == old @keys.size - ran_out.size
    invariant @counts.bucket_room() == old @counts.bucket_room()
    invariant every key: K {
      if ran_out.has(key) { @count(key) == 0 } else { @keeps(key, old self) }
    }

    invariant every key in ran_out { 0 < (old self).count(key) <= limit }
    invariant (old self).is_ranked(ran_out)
    invariant every gone in ran_out {
      every key: K { @count(key) == 0 or (old self).ranks_before(gone, key) }
    }

    invariant visits() <= 4 * ran_out.size
    decreases @keys.size

    key: K = @keys.key_at(slot)

    // The key that's first now was ahead of these on entry too. Saying so makes the proof quick.
    prove every other: K {
      other == key or @count(other) == 0 or (old self).ranks_before(key, other)
    }

    @take_out(key, slot)
    ran_out.push(key)
  }

  ran_out
}

// Every key leaves by this call. `keys` and `counts` each fill the gap with their last item, so
// they stay in step.
inline fn Tally.take_out(edit self, key: K, slot: Slot) {
  proved require @keys.position(key) == Int(slot)
  claim @count(key) == 0 and @keys.size == old @keys.size - 1
  claim every other: K { other == key or @keeps(other, old self) }
  claim @counts.bucket_room() == old @counts.bucket_room()

  @counts.swap_remove(slot)
  @keys.swap_remove(key)
}

// Returns a key's bucket, which is the ground if it isn't in the tally.
fn Tally.bucket_of(self, key: K) -> BucketId {
  claim @counts.ladder.is_open(result) and @counts.ladder.count_of(result) == @count(key)

  position = @keys.position(key) else return ground
  @counts.queues.queue_of(Slot(position))
}

// Puts a key last among those at a count, and returns their bucket. `below` is the highest bucket
// whose count is no more than that, which may be the ground. The caller finds it, because a single
// raise may search for it, while a batch walks on from its last key.
fn Tally.place(edit self, key: K, count: Int, below: BucketId) -> ignorable BucketId {
  proved require count > 0 and @counts.ladder.is_at_or_below(below, count)
  claim @count(key) == count and @is_last_of_its_ties(key)
  claim every other: K { other == key or @keeps(other, old self) }
  claim @counts.ladder.is_open(result) and @counts.ladder.count_of(result) == count
  claim old @keys.size <= @keys.size <= old @keys.size + 1
  claim @counts.bucket_room() <= max(old @counts.bucket_room(), @keys.size)
  claim visits() <= 4
  claim if (old self).count(key) <= count {
    @counts.ladder.number_above(count) == (old @counts.ladder).number_above(count)
  }

  known = @keys.size
  position = @keys.position_or_insert(key, ())
  if position < known { return @counts.jump(Slot(position), count, below) }
  @counts.push_at(count, below)
}

fn Tally.keys_in(self, bucket: BucketId) -> Keys<K> {
  proved require @counts.ladder.is_open(bucket)
  claim result.lists(self, @counts.ladder.count_of(bucket))

  Keys { tally: self, slot: @counts.queues.first(bucket) }
}

fn Tally.count_in(self, bucket: BucketId) -> Int? {
  proved require @counts.ladder.is_open(bucket)
  claim if result is some(count) { count > 0 and @is_in_use(count) }
  claim if bucket == ground { result is none } else { result == @counts.ladder.count_of(bucket) }

  proof count_is_in_use(self, bucket)
  if bucket == ground { none } else { @counts.ladder.count(bucket) }
}

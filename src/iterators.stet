// The iterators over a tally's keys, buckets and standings.

part of tally

// An iterator over the keys at one count, in the order that they reached it. It borrows the tally,
// so to change the tally in a loop, go through its `list()`.
pub type Keys<K: Key + Copy + Owned> { tally: read Tally<K>, slot: Slot }
  claim @slot == no_slot or @slot < @tally.keys.size

pub Keys<K> is Iterator {
  fn next(edit self) -> read K? {
    claim identical(@tally, old @tally)
    claim if result is some(first) {
      (old self).has_left(first) and every key: K {
        @has_left(key) == ((old self).has_left(key) and key != first)
          and if @has_left(key) { @tally.ranks_before(first, key) }
      }
    } else {
      every key: K { not (old self).has_left(key) and not @has_left(key) }
    }

    claim visits() <= 1

    if @slot == no_slot { return none }
    slot = @slot
    @slot = @tally.counts.queues.next(slot)
    @tally.keys.key_at(slot)
  }
}

// Copies the remaining keys into a list, which no longer borrows the tally.
pub fn Keys.list(take self) -> List<K> {
  claim every key: K { result.has(key) == (old self).has_left(key) }
  claim (old @tally).is_ranked(result)
  claim visits() <= result.size + 1

  var keys = List<K>()
  while @next() is some(key) {
    invariant identical(@tally, old @tally) and @tally.is_ranked(keys)
    invariant visits() <= keys.size
    invariant every other: K {
      (old self).has_left(other) == (keys.has(other) or @has_left(other))
    }

    invariant every listed in keys {
      every other: K {
        if @has_left(other) { @tally.ranks_before(listed, other) }
      }
    }

    decreases @tally.counts.queues.age(@slot)

    keys.push(key)
  }

  keys
}

// A count that's in use, and the number of keys that have it. It borrows the tally.
pub type Bucket<K: Key + Copy + Owned> {
  pub readonly count: Int,
  pub readonly size: Size,
  members: Keys<K>,
}

pub fn Bucket.keys(self) -> Keys<K> {
  claim identical(result, @members)

  @members
}

// An iterator over a tally's buckets, in count order. It borrows the tally.
pub type Buckets<K: Key + Copy + Owned> {
  tally: read Tally<K>,
  is_ascending: Bool,
  latest: BucketId = ground,
}
  claim @tally.counts.ladder.is_open(@latest)

pub Buckets<K> is Iterator {
  fn next(edit self) -> Bucket<K>? {
    claim identical(@tally, old @tally) and @is_ascending == old @is_ascending
    claim if result is some(bucket) {
      bucket.count == @latest_count()
        and @tally.is_in_use(bucket.count)
        and (old self).has_left(bucket.count)
        and bucket.size == @tally.number_at(bucket.count)
        and bucket.members.lists(@tally, bucket.count)
    } else {
      @latest == old @latest
    }

    // No count that's in use is passed over.
    claim every key: K {
      count = @tally.count(key)
      if (old self).has_left(count) {
        result is some(bucket) and (bucket.count == count or @has_left(count))
      }
    }

    claim visits() <= 4

    Counts { ladder, queues } = @tally.counts
    bucket = if @is_ascending { ladder.next_higher(@latest) } else { ladder.next_lower(@latest) }
    if bucket == ground { return none }
    proof count_is_in_use(@tally, bucket)
    proof size_is_true(@tally, bucket)
    @latest = bucket
    Bucket {
      count: ladder.count(bucket),
      size: queues.size(bucket),
      members: @tally.keys_in(bucket),
    }
  }
}

// An iterator over a tally's keys and their counts, from the highest down. It borrows the tally, so
// to keep the standings while the tally changes, take its `list()`.
pub type Standings<K: Key + Copy + Owned> { tally: read Tally<K>, slot: Slot }
  claim @slot == no_slot or @slot < @tally.keys.size

pub Standings<K> is Iterator {
  fn next(edit self) -> (read K, Int)? {
    claim identical(@tally, old @tally)
    claim if result is some((first, count)) {
      (old self).has_left(first) and count == @tally.count(first) and every key: K {
        @has_left(key) == ((old self).has_left(key) and key != first)
          and if @has_left(key) { @tally.stands_before(first, key) }
      }
    } else {
      every key: K { not (old self).has_left(key) and not @has_left(key) }
    }

    claim visits() <= 5

    if @slot == no_slot { return none }
    Counts { ladder, queues } = @tally.counts
    slot = @slot
    bucket = queues.queue_of(slot)
    @slot = queues.next(slot)

    // Below the lowest bucket is the ground, which has no first slot.
    if @slot == no_slot { @slot = queues.first(ladder.next_lower(bucket)) }
    (@tally.keys.key_at(slot), ladder.count(bucket))
  }
}

// Copies the remaining standings into a list, which no longer borrows the tally.
pub fn Standings.list(take self) -> List<(K, Int)> {
  claim every key: K {
    result.any(entry => entry.0 == key) == (old self).has_left(key)
  }

  claim (old @tally).are_standings(result)
  claim visits() <= 5 * result.size + 5

  var entries = List<(K, Int)>()
  while @next() is some((key, count)) {
    invariant identical(@tally, old @tally) and @tally.are_standings(entries)
    invariant visits() <= 5 * entries.size
    invariant every other: K {
      (old self).has_left(other) == (entries.any(entry => entry.0 == other) or @has_left(other))
    }

    invariant every listed in entries {
      every other: K {
        if @has_left(other) { @tally.stands_before(listed.0, other) }
      }
    }

    decreases (@tally.counts.count_of(@slot), @tally.counts.queues.age(@slot))

    entries.push((key, count))
  }

  entries
}

// The claims are written in these terms.

// The iterator has yet to yield this key.
pub spec fn Keys.has_left(self, key: K) -> Bool {
  Counts { queues, .. } = @tally.counts
  slot = @tally.keys.position(key) else return false
  queues.home(slot) == queues.home(@slot) and queues.arrival(slot) >= queues.arrival(@slot)
}

// The iterator has yet to yield all of a tally's keys at this count, and no others.
pub spec fn Keys.lists(self, tally: Tally<K>, count: Int) -> Bool {
  identical(@tally, tally)
    and every key: K { @has_left(key) == (count > 0 and tally.count(key) == count) }
}

// The iterator has yet to yield this key.
pub spec fn Standings.has_left(self, key: K) -> Bool {
  slot = @tally.keys.position(key) else return false
  Counts { queues, .. } = @tally.counts
  (count, next_count) = (@tally.counts.count_of(slot), @tally.counts.count_of(@slot))
  count < next_count or (count == next_count and queues.arrival(slot) >= queues.arrival(@slot))
}

pub spec fn Buckets.walks(self, tally: Tally<K>, is_ascending: Bool) -> Bool {
  identical(@tally, tally) and @is_ascending == is_ascending
}

// The count that the iterator yielded last, or zero if it hasn't begun.
pub spec fn Buckets.latest_count(self) -> Int { @tally.counts.ladder.count_of(@latest) }

// The iterator has yet to come to this count.
pub spec fn Buckets.has_left(self, count: Int) -> Bool {
  if @is_ascending or @latest == ground {
    count > @latest_count()
  } else {
    0 < count < @latest_count()
  }
}

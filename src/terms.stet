// The terms that a tally's claims are written in, and the lemmas about them. None of this is built.
// Those that are only about batches or iterators are at the ends of their own files.

part of tally

// It has no more keys or buckets, open or closed, than it takes to count `most` keys at once.
pub spec fn Tally.is_sized_for(self, most: Int) -> Bool {
  @keys.size <= most and @counts.bucket_room() <= most
}

// It has counted 2^32 - 1 keys at once.
pub spec fn Tally.has_been_full(self) -> Bool { not @is_sized_for((1 << 32) - 2) }

// It has been full, or would be with this many more keys.
pub spec fn Tally.may_fill_up(self, more: Int) -> Bool {
  @has_been_full() or @keys.size + more >= (1 << 32) - 1
}

// When a key reached its count. It only means something beside the arrival of a tied key.
pub spec fn Tally.arrival(self, key: K) -> Int {
  if @keys.position(key) is some(slot) { @counts.queues.arrival(slot) } else { -1 }
}

// The key has the count and the place in line that it had before.
pub spec fn Tally.keeps(self, key: K, before: Tally<K>) -> Bool {
  @count(key) == before.count(key) and @arrival(key) == before.arrival(key)
}

// A lower count ranks first, and then an earlier arrival.
pub spec fn Tally.ranks_before(self, a: K, b: K) -> Bool {
  @count(a) < @count(b) or (@count(a) == @count(b) and @arrival(a) < @arrival(b))
}

// The keys are in order of rank, so none is there twice.
pub spec fn Tally.is_ranked(self, keys: [K]) -> Bool {
  every j in 0..keys.size {
    every i in 0..j { @ranks_before(keys[i], keys[j]) }
  }
}

// A higher count stands first, and then an earlier arrival.
pub spec fn Tally.stands_before(self, a: K, b: K) -> Bool {
  @count(a) > @count(b) or (@count(a) == @count(b) and @arrival(a) < @arrival(b))
}

// The entries have their keys' counts, and are in the standings' order, so no key is there twice.
pub spec fn Tally.are_standings(self, entries: [(K, Int)]) -> Bool {
  (every entry in entries { entry.1 == @count(entry.0) and entry.1 > 0 })
    and every j in 0..entries.size {
      every i in 0..j { @stands_before(entries[i].0, entries[j].0) }
    }
}

pub spec fn Tally.is_last_of_its_ties(self, key: K) -> Bool {
  every other: K {
    if other != key and @count(other) == @count(key) { @arrival(other) < @arrival(key) }
  }
}

pub spec fn Tally.is_in_use(self, count: Int) -> Bool {
  any slot in 0..@keys.size { @count(@keys.key_at(slot)) == count }
}

pub spec fn Tally.number_at(self, count: Int) -> Int {
  @keys.entry_list().count(entry => @count(entry.key) == count)
}

pub spec fn Tally.bucket_count(self) -> Int { @counts.ladder.number_above(0) }

// How many buckets are above the lower of two counts, and no higher than the other.
pub spec fn Tally.buckets_between(self, a: Int, b: Int) -> Int {
  @counts.ladder.number_between(a, b)
}

// How many buckets are between a count and the nearer extreme, or zero if it isn't between them.
pub spec fn Tally.buckets_to_extreme(self, count: Int) -> Int {
  (low, high) = (@lowest() else 0, @highest() else 0)
  if not low <= count <= high { return 0 }
  @buckets_between(if count - low <= high - count { low } else { high }, count)
}

proof fn count_is_in_use<K: Key + Copy + Owned>(tally: Tally<K>, bucket: BucketId) {
  require tally.counts.ladder.is_open(bucket)
  claim bucket == ground or tally.is_in_use(tally.counts.ladder.count_of(bucket))

  first = tally.counts.queues.first(bucket)
  prove bucket == ground
    or (first < tally.keys.size
      and tally.count(tally.keys.key_at(first)) == tally.counts.ladder.count_of(bucket))
}

proof fn size_is_true<K: Key + Copy + Owned>(tally: Tally<K>, bucket: BucketId) {
  require tally.counts.ladder.is_open(bucket)
  claim tally.counts.queues.size(bucket) == tally.number_at(tally.counts.ladder.count_of(bucket))

  prove every slot, entry in tally.keys.entry_list() {
    (tally.counts.queues.home(slot) == bucket)
      == (tally.count(entry.key) == tally.counts.ladder.count_of(bucket))
  }
}

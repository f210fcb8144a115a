// Laws about several calls, each written as a function that makes them. This file is only here for
// its proofs, and the package's users can't import it.

import ./src/counts { count_too_high }
import ./src/ladder { too_many_keys }
import ./tally { Amount, Buckets, Keys, Tally }

// Going through the buckets meets each count in use once, from the lowest up, and no other count.
pub fn counts_upward(tally: Tally<Text>) -> List<Int> {
  claim every j in 0..result.size {
    every i in 0..j { result[i] < result[j] }
  }

  claim every count in result { count > 0 and tally.is_in_use(count) }
  claim every key: Text { tally.count(key) == 0 or result.has(tally.count(key)) }

  var buckets = tally.ascending(), counts = List<Int>()
  while buckets.next() is some(bucket) {
    invariant every count in counts {
      count > 0 and tally.is_in_use(count) and not buckets.has_left(count)
    }

    invariant every key: Text {
      tally.count(key) == 0 or counts.has(tally.count(key)) or buckets.has_left(tally.count(key))
    }

    counts.push(bucket.count)
  }

  counts
}

// The same holds from the highest down.
pub fn counts_downward(tally: Tally<Text>) -> List<Int> {
  claim every j in 0..result.size {
    every i in 0..j { result[i] > result[j] }
  }

  claim every count in result { count > 0 and tally.is_in_use(count) }
  claim every key: Text { tally.count(key) == 0 or result.has(tally.count(key)) }

  var buckets = tally.descending(), counts = List<Int>()
  while buckets.next() is some(bucket) {
    invariant every count in counts {
      count > 0 and tally.is_in_use(count) and not buckets.has_left(count)
    }

    invariant every key: Text {
      tally.count(key) == 0 or counts.has(tally.count(key)) or buckets.has_left(tally.count(key))
    }

    counts.push(bucket.count)
  }

  counts
}

// Nobody jumps the queue: of two keys that step up to the same count, the first is listed first.
pub fn step_up_in_turn(edit tally: Tally<Text>, first: Text, second: Text) -> List<Text> {
  require first != second, tally.count(first) == tally.count(second)
  claim result.has(first) and result.has(second)
  claim every j in 0..result.size {
    every i in 0..j { not (result[i] == second and result[j] == first) }
  }

  tally.increment(first)
  count = tally.increment(second)
  tally.keys_at(count).list()
}

// A connection that opens and closes leaves no trace in anyone's count.
pub fn step_up_and_down(edit tally: Tally<Text>, key: Text) {
  claim every other: Text { tally.count(other) == (old tally).count(other) }

  tally.increment(key)
  tally.decrement(key)
}

// Lowering never drops a key silently, and never reports one that's still counted.
pub fn lower(edit tally: Tally<Text>, amount: Amount) -> List<Text> {
  claim every key: Text {
    ((old tally).count(key) > 0) == (tally.count(key) > 0 or result.has(key))
  }

  claim every key in result { tally.count(key) == 0 and result.count_of(key) == 1 }

  tally.lower_all(amount)
}

// Only a tally that's growing may stop to move its storage, so losing a key or a bucket never does.
pub fn let_go(edit tally: Tally<Text>, key: Text) {
  claim never allocates

  tally.remove(key)
}

pub type Change = increment(Text) | decrement(Text) | remove(Text) | lower_all(Amount)

// No change hangs. None panics, except at the limit on keys, or to step up from the largest count.
pub fn change_in_any_way(edit tally: Tally<Text>, change: Change) {
  claim never panics except [count_too_high, too_many_keys]
  claim before count_too_high() {
    change is :increment(key) and (old tally).count(key) == (1 << 63) - 1
  }

  claim before too_many_keys() { (old tally).has_been_full() }
  claim terminates

  match change {
    :increment(key) => tally.increment(key)
    :decrement(key) => tally.decrement(key)
    :remove(key) => tally.remove(key)
    :lower_all(amount) => _ = tally.lower_all(amount)
  }
}

// No read hangs or panics.
pub fn read_in_every_way(tally: Tally<Text>, key: Text, count: Int) {
  claim never panics
  claim terminates

  _ = (tally.size(), tally.is_empty(), tally.count(key), tally.size_at(count))
  _ = (tally.highest(), tally.lowest(), tally.ascending(), tally.descending())
  _ = (tally.leaders(), tally.laggards(), tally.keys_at(count))
}

// Nor does an iterator, however far it has gone.
pub fn read_on(edit buckets: Buckets<Text>, take keys: Keys<Text>) {
  claim never panics
  claim terminates

  if buckets.next() is some(bucket) { _ = bucket.keys() }
  _ = keys.list()
}

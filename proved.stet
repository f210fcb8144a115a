// Laws about several calls, each written as a function that makes them. This file is only here for
// its proofs, and the package's users can't import it.

import ./src/counts { count_too_high }
import ./src/ladder { too_many_keys }
import ./tally { Amount, Buckets, Keys, Standings, Tally, standings_as_a_batch }

// Going through the buckets meets each count in use once, from the lowest up, and no other count.
pub fn counts_upward(tally: Tally<Text>) -> List<Int> {
  claim every j in 0..result.size {
    every i in 0..j { result[i] < result[j] }
  }

  claim every count in result { count > 0 and tally.is_in_use(count) }
  claim every key: Text { tally.count(key) == 0 or result.has(tally.count(key)) }

  var buckets = tally.ascending(), counts = List<Int>()
  while buckets.next() is some(bucket) {
    invariant every count in counts {
      count > 0 and tally.is_in_use(count) and not buckets.has_left(count)
    }

    invariant every key: Text {
      tally.count(key) == 0 or counts.has(tally.count(key)) or buckets.has_left(tally.count(key))
    }

    counts.push(bucket.count)
  }

  counts
}

// The same holds from the highest down.
pub fn counts_downward(tally: Tally<Text>) -> List<Int> {
  claim every j in 0..result.size {
    every i in 0..j { result[i] > result[j] }
  }

  claim every count in result { count > 0 and tally.is_in_use(count) }
  claim every key: Text { tally.count(key) == 0 or result.has(tally.count(key)) }

  var buckets = tally.descending(), counts = List<Int>()
  while buckets.next() is some(bucket) {
    invariant every count in counts {
      count > 0 and tally.is_in_use(count) and not buckets.has_left(count)
    }

    invariant every key: Text {
      tally.count(key) == 0 or counts.has(tally.count(key)) or buckets.has_left(tally.count(key))
    }

    counts.push(bucket.count)
  }

  counts
}

// Nobody jumps the queue: of two keys that step up to the same count, the first is listed first.
pub fn step_up_in_turn(edit tally: Tally<Text>, first: Text, second: Text) -> List<Text> {
  require first != second, tally.count(first) == tally.count(second)
  claim result.has(first) and result.has(second)
  claim every j in 0..result.size {
    every i in 0..j { not (result[i] == second and result[j] == first) }
  }

  tally.increment(first)
  count = tally.increment(second)
  tally.keys_at(count).list()
}

// A connection that opens and closes leaves no trace in anyone's count.
pub fn step_up_and_down(edit tally: Tally<Text>, key: Text) {
  claim every other: Text { tally.count(other) == (old tally).count(other) }

  tally.increment(key)
  tally.decrement(key)
}

// Lowering all counts never drops a key silently, and never reports one that's still counted.
pub fn lower_every_count(edit tally: Tally<Text>, amount: Amount) -> List<Text> {
  claim every key: Text {
    ((old tally).count(key) > 0) == (tally.count(key) > 0 or result.has(key))
  }

  claim every key in result { tally.count(key) == 0 and result.count_of(key) == 1 }

  tally.lower_all(amount)
}

// Halving never drops a key silently, reports one that's still counted, or lets one key's count
// overtake another's.
pub fn halve_every_count(edit tally: Tally<Text>) -> List<Text> {
  claim every key: Text {
    ((old tally).count(key) > 0) == (tally.count(key) > 0 or result.has(key))
  }

  claim every key in result { tally.count(key) == 0 and result.count_of(key) == 1 }
  claim every a: Text {
    every b: Text {
      if (old tally).count(a) >= (old tally).count(b) { tally.count(a) >= tally.count(b) }
    }
  }

  tally.halve()
}

// Restoring loses nothing: it's never refused, and the counts and the order of ties are the same.
// Those are all that any call's answer depends on.
pub fn restore(original: Tally<Text>) -> Tally<Text> {
  claim succeeds and every key: Text { result.count(key) == original.count(key) }
  claim succeeds and every a: Text {
    every b: Text { result.ranks_before(a, b) == original.ranks_before(a, b) }
  }

  var restored = Tally<Text>.new()
  saved = original.standings().list()
  proof standings_as_a_batch(original, saved)
  restored.raise_batch(saved)
  restored
}

// Raising each entry in turn meets the same description as `raise_batch`. That fixes every count
// and the order of every tie, so the two ways leave the same tally.
pub fn raise_in_turn(edit tally: Tally<Text>, entries: [(Text, Int)]) {
  require entries.all(entry => entry.1 >= 0)
  claim succeeds == (old tally).can_apply(entries)
  claim if succeeds { tally.is_raised_by(entries, old tally) }

  for position, (key, amount) in entries {
    invariant tally.is_raised_by(entries[..position], old tally)

    tally.raise(key, amount)
  }
}

// An amount that's counted and then taken back leaves no trace in anyone's count.
pub fn raise_and_lower(edit tally: Tally<Text>, key: Text, amount: Amount) {
  claim every other: Text { tally.count(other) == (old tally).count(other) }

  tally.raise(key, amount)
  tally.lower(key, amount)
}

// Whatever a file holds, giving it as a batch never costs a key any of its count.
pub fn load(edit tally: Tally<Text>, entries: [(Text, Int)]) {
  claim every key: Text { tally.count(key) >= (old tally).count(key) }

  tally.raise_batch(entries)
}

// Only a tally that's growing may stop to move its storage, so losing a key or a bucket never does.
pub fn let_go(edit tally: Tally<Text>, key: Text) {
  claim never allocates

  tally.remove(key)
}

pub type Change =
  | increment(Text)
  | decrement(Text)
  | remove(Text)
  | lower_all(Amount)
  | raise(Text, Amount)
  | lower(Text, Amount)
  | halve

// None of these changes hangs. None panics, except at the limit on keys, or to step up from the
// largest count. `Tally.halve` has its own claim that it doesn't panic even at that limit.
pub fn change_without_a_batch(edit tally: Tally<Text>, change: Change) {
  claim never panics except [count_too_high, too_many_keys]
  claim before count_too_high() {
    change is :increment(key) and (old tally).count(key) == (1 << 63) - 1
  }

  claim before too_many_keys() { (old tally).has_been_full() }
  claim terminates

  match change {
    :increment(key) => tally.increment(key)
    :decrement(key) => tally.decrement(key)
    :remove(key) => tally.remove(key)
    :lower_all(amount) => _ = tally.lower_all(amount)
    :raise(key, amount) => tally.raise(key, amount)
    :lower(key, amount) => tally.lower(key, amount)
    :halve => _ = tally.halve()
  }
}

// Nor does a batch or a merge, which are the only other changes. Their own claims say when they may
// reach the limit on keys.
pub fn change_by_a_batch(edit tally: Tally<Text>, entries: [(Text, Int)], other: Tally<Text>) {
  claim never panics except [too_many_keys]
  claim terminates

  tally.raise_batch(entries)
  tally.merge(other)
}

// No read hangs or panics.
pub fn read_in_every_way(tally: Tally<Text>, key: Text, count: Int) {
  claim never panics
  claim terminates

  _ = (tally.size(), tally.is_empty(), tally.count(key), tally.size_at(count))
  _ = (tally.highest(), tally.lowest(), tally.ascending(), tally.descending())
  _ = (tally.leaders(), tally.laggards(), tally.keys_at(count), tally.standings())
}

// Nor does an iterator, however far it has gone.
pub fn read_on(
  edit buckets: Buckets<Text>,
  take keys: Keys<Text>,
  take standings: Standings<Text>,
) {
  claim never panics
  claim terminates

  if buckets.next() is some(bucket) { _ = bucket.keys() }
  _ = keys.list()
  _ = standings.list()
}

// Batches and merges. A batch is planned in full before the tally changes, so that a refusal has
// nothing to undo.

part of tally

// Why a batch was refused. `position` is that of its first entry that can't be applied, from 0.
pub data BadEntry { position: Size, reason: Reason }
pub type Reason = negative | too_high

// Raises keys by amounts, as raising each in the list's order would. If any entry can't be applied,
// it changes nothing. To restore a tally, give its standings to an empty one. It takes about as
// long as sorting the entries, plus one walk through the buckets.
pub fn Tally.raise_batch(edit self, entries: [(K, Int)]) fails BadEntry {
  claim succeeds == (old self).can_apply(entries)
  claim if succeeds { @is_raised_by(entries, old self) } else { identical(self, old self) }
  claim if fails bad { (old self).is_first_bad(entries, bad) }
  claim visits() <= 2 * (old self).bucket_count() + 10 * entries.size
  claim before too_many_keys() { (old self).may_fill_up(entries.size) }

  // Lower counts go first, so that each walk can start where the last one ended.
  targets = @sorted_targets(entries)
  var bucket = ground
  for at, target in targets {
    invariant @counts.ladder.is_open(bucket)
    invariant @counts.ladder.count_of(bucket) == if at == 0 { 0 } else { targets[at - 1].count }
    invariant @counts.bucket_room() <= max(old @counts.bucket_room(), @keys.size)
    invariant @keys.size <= old @keys.size + at
    invariant every key: K {
      if is_reached(targets, at, last_raise(entries, key)) {
        @count(key) == (old self).count(key) + total_for(entries, key)
      } else {
        @keeps(key, old self)
      }
    }

    invariant every key: K {
      every other: K {
        if is_reached(targets, at, last_raise(entries, key))
            and @count(other) == @count(key)
            and last_raise(entries, other) < last_raise(entries, key) {
          @arrival(other) < @arrival(key)
        }
      }
    }

    invariant visits() + 2 * @counts.ladder.number_above(@counts.ladder.count_of(bucket))
      <= 2 * (old self).bucket_count() + 2 * entries.size + 8 * at

    prove not is_reached(targets, at, target.position)
    proof more_are_above(@counts.ladder, @counts.ladder.count_of(bucket), target.count)
    below = @counts.ladder.walk_to(target.count, bucket)
    bucket = @place(entries[target.position].0, target.count, below)
  }
}

// Adds another tally's counts, as a batch of its standings would. A refusal gives a position in
// those standings.
pub fn Tally.merge(edit self, other: Tally<K>) fails BadEntry {
  claim succeeds == every key: K { (old self).count(key) + other.count(key) <= Int.max_value() }
  claim before too_many_keys() { (old self).may_fill_up(other.size()) }
  claim if succeeds { @has_merged(other, old self) } else { identical(self, old self) }
  claim if succeeds {
    visits() <= 2 * (old self).bucket_count() + 15 * other.size() + 6
  }

  entries = other.standings().list()
  proof standings_as_a_batch(other, entries)
  @raise_batch(entries)
}

// The count that a batch takes a key to, and the position of the entry that gets it there.
data Target { count: Int, position: Size }

// Returns a batch's targets by count, and those that tie in the order that they're reached.
fn Tally.sorted_targets(self, entries: [(K, Int)]) -> List<Target> fails BadEntry {
  claim succeeds == @can_apply(entries)
  claim if fails bad { @is_first_bad(entries, bad) }
  claim if succeeds {
    result.size <= entries.size and every target in result {
      entries.get(target.position) is some((key, _)) and @is_target(target, entries, key)
    }
  }

  claim if succeeds {
    every key: K {
      if last_raise(entries, key) < 0 {
        total_for(entries, key) == 0
      } else {
        is_reached(result, result.size, last_raise(entries, key))
      }
    }
  }

  claim if succeeds {
    every j in 0..result.size {
      every i in 0..j { result[i].is_before(result[j]) }
    }
  }

  claim visits() <= 2 * entries.size

  var targets = @targets_of(entries).values()
  targets.sort_by(target => (target.count, target.position))
  targets
}

// Works out where a batch leaves each key that it raises.
fn Tally.targets_of(self, entries: [(K, Int)]) -> Map<K, Target> fails BadEntry {
  claim succeeds == @can_apply(entries)
  claim if fails bad { @is_first_bad(entries, bad) }
  claim if succeeds {
    @are_targets(result, entries) and result.size <= entries.size
  }

  claim visits() <= 2 * entries.size

  var targets = Map<K, Target>()
  for position, (key, amount) in entries {
    // The entries so far were all good, so one that's refused is the first bad one.
    invariant every at in 0..position { @can_apply_at(entries, at) }
    invariant @are_targets(targets, entries[..position]) and targets.size <= position
    invariant visits() <= 2 * position

    if amount < 0 { fail BadEntry { position, reason: :negative } }
    if amount == 0 { continue }
    reached = targets.get(key)?.count else @count(key)
    count = reached.checked_add(amount) else fail BadEntry { position, reason: :too_high }
    targets[key] = Target { count, position }
  }

  targets
}

// The claims are written in these terms.

// The sum of a key's amounts in a batch.
pub spec fn total_for<K: Exact>(entries: [(K, Int)], key: K) -> Int {
  entries.sum(entry => if entry.0 == key { entry.1 } else { 0 })
}

// The position of the last entry that raises a key, or -1 if none does.
pub spec fn last_raise<K: Exact>(entries: [(K, Int)], key: K) -> Int {
  claim result == -1 or (entries.get(result) is some(entry) and entry.0 == key and entry.1 > 0)

  last = entries.last() else return -1
  at = entries.size - 1
  if last.0 == key and last.1 > 0 { at } else { last_raise(entries[..at], key) }
}

// The entry can be applied, once those before it have been.
pub spec fn Tally.can_apply_at(self, entries: [(K, Int)], at: Int) -> Bool {
  (key, amount) = entries.get(at) else return false
  amount >= 0 and @count(key) + total_for(entries[..at], key) + amount <= Int.max_value()
}

pub spec fn Tally.can_apply(self, entries: [(K, Int)]) -> Bool {
  every at in 0..entries.size { @can_apply_at(entries, at) }
}

pub spec fn Tally.is_first_bad(self, entries: [(K, Int)], bad: BadEntry) -> Bool {
  bad.position < entries.size
    and (every at in 0..bad.position { @can_apply_at(entries, at) })
    and not @can_apply_at(entries, bad.position)
    and (bad.reason == :negative) == (entries[bad.position].1 < 0)
}

// Each count has risen by its key's amounts. Among ties, the keys that weren't raised keep their
// places, and the rest follow in the order that they were last raised.
pub spec fn Tally.is_raised_by(self, entries: [(K, Int)], before: Tally<K>) -> Bool {
  every key: K {
    @count(key) == before.count(key) + total_for(entries, key)
      and (last_raise(entries, key) >= 0 or @keeps(key, before))
      and every other: K {
        if @count(other) == @count(key) and last_raise(entries, other) < last_raise(entries, key) {
          @arrival(other) < @arrival(key)
        }
      }
  }
}

// Each count has risen by the one in `merged`. Among ties, the keys that aren't in `merged` keep
// their places, and the rest follow in the order of its standings.
pub spec fn Tally.has_merged(self, merged: Tally<K>, before: Tally<K>) -> Bool {
  every key: K {
    @count(key) == before.count(key) + merged.count(key)
      and if merged.count(key) == 0 {
        @keeps(key, before)
      } else {
        every other: K {
          if @count(other) == @count(key)
              and (merged.count(other) == 0 or merged.stands_before(other, key)) {
            @arrival(other) < @arrival(key)
          }
        }
      }
  }
}

spec fn Tally.is_target(self, target: Target, entries: [(K, Int)], key: K) -> Bool {
  target.position == last_raise(entries, key)
    and target.count == @count(key) + total_for(entries, key)
    and target.count > @count(key)
}

spec fn Tally.are_targets(self, targets: Map<K, Target>, entries: [(K, Int)]) -> Bool {
  every key: K {
    if targets.get(key) is some(target) {
      @is_target(target, entries, key)
    } else {
      last_raise(entries, key) == -1 and total_for(entries, key) == 0
    }
  }
}

spec fn Target.is_before(self, other: Target) -> Bool {
  @count < other.count or (@count == other.count and @position < other.position)
}

// One of the targets before `end` is for the entry at this position.
spec fn is_reached(targets: [Target], end: Int, position: Int) -> Bool {
  any at in 0..min(end, targets.size) { targets[at].position == position }
}

// The standings name each key once, so a key's one entry is all that raises it.
internal proof fn standings_as_a_batch<K: Key + Copy + Owned>(
  tally: Tally<K>,
  entries: [(K, Int)],
) {
  require tally.are_standings(entries)
  require every key: K {
    entries.any(entry => entry.0 == key) == (tally.count(key) > 0)
  }

  claim every key: K {
    total_for(entries, key) == tally.count(key)
      and (last_raise(entries, key) >= 0) == (tally.count(key) > 0)
  }

  claim every at, entry in entries { total_for(entries[..at], entry.0) == 0 }
  claim entries.size <= tally.size()

  prove every at in 0..=entries.size { is_named_once(entries, at) } by { named_once(entries, at) }
  proof pigeonhole_in_range(
    entries,
    entry => tally.keys.position(entry.0) else -1,
    0,
    tally.keys.size,
  )
}

spec fn is_named_once<K: Key + Copy + Owned>(entries: [(K, Int)], end: Int) -> Bool {
  0 <= end <= entries.size and every key: K {
    at = last_raise(entries[..end], key)
    if at >= 0 {
      total_for(entries[..end], key) == entries[at].1
    } else {
      total_for(entries[..end], key) == 0 and every i in 0..end { entries[i].0 != key }
    }
  }
}

proof fn named_once<K: Key + Copy + Owned>(entries: [(K, Int)], end: Int) {
  require 0 <= end <= entries.size
  require every j, entry in entries {
    entry.1 > 0 and every i in 0..j { entries[i].0 != entry.0 }
  }

  claim is_named_once(entries, end)

  if end > 0 { named_once(entries, end - 1) }
}

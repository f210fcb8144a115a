// Plans a batch without changing the tally, so that a refusal has nothing to undo.

part of tally

// The count that a batch takes a key to, and the position of the entry that gets it there.
data Target { count: Int, position: Size }

// Returns a batch's targets by count, and those that tie in the order that they're reached.
fn Tally.sorted_targets(self, entries: [(K, Int)]) -> List<Target> fails BadEntry {
  claim succeeds == @can_apply(entries)
  claim if fails bad { @is_first_bad(entries, bad) }
  claim if succeeds {
    result.size <= entries.size and every target in result {
      entries.get(target.position) is some((key, _)) and @is_target(target, entries, key)
    }
  }

  claim if succeeds {
    every key: K {
      if last_raise(entries, key) < 0 {
        total_for(entries, key) == 0
      } else {
        is_reached(result, result.size, last_raise(entries, key))
      }
    }
  }

  claim if succeeds {
    every j in 0..result.size {
      every i in 0..j { result[i].is_before(result[j]) }
    }
  }

  claim visits() <= 2 * entries.size

  var targets = @targets_of(entries).values()
  targets.sort_by(target => (target.count, target.position))
  targets
}

// Works out where a batch leaves each key that it raises.
fn Tally.targets_of(self, entries: [(K, Int)]) -> Map<K, Target> fails BadEntry {
  claim succeeds == @can_apply(entries)
  claim if fails bad { @is_first_bad(entries, bad) }
  claim if succeeds {
    @are_targets(result, entries) and result.size <= entries.size
  }

  claim visits() <= 2 * entries.size

  var targets = Map<K, Target>()
  for position, (key, amount) in entries {
    invariant every at in 0..position { @can_apply_at(entries, at) }
    invariant @are_targets(targets, entries[..position]) and targets.size <= position
    invariant visits() <= 2 * position

    proof one_more_entry(entries, position)
    if amount < 0 { fail BadEntry { position, reason: :negative } }
    if amount == 0 { continue }
    reached = targets.get(key)?.count else @count(key)
    count = reached.checked_add(amount) else fail BadEntry { position, reason: :too_high }
    targets[key] = Target { count, position }
  }

  targets
}

// The claims are written in these terms.

spec fn Tally.is_target(self, target: Target, entries: [(K, Int)], key: K) -> Bool {
  target.position == last_raise(entries, key)
    and target.count == @count(key) + total_for(entries, key)
    and target.count > @count(key)
}

spec fn Tally.are_targets(self, targets: Map<K, Target>, entries: [(K, Int)]) -> Bool {
  every key: K {
    if targets.get(key) is some(target) {
      @is_target(target, entries, key)
    } else {
      last_raise(entries, key) == -1 and total_for(entries, key) == 0
    }
  }
}

spec fn Target.is_before(self, other: Target) -> Bool {
  @count < other.count or (@count == other.count and @position < other.position)
}

// One of the targets before `end` is for the entry at this position.
spec fn is_reached(targets: [Target], end: Int, position: Int) -> Bool {
  any at in 0..min(end, targets.size) { targets[at].position == position }
}

proof fn one_more_entry<K: Key + Copy + Owned>(entries: [(K, Int)], at: Int) {
  require 0 <= at < entries.size

  spec entry = entries[at]
  claim every key: K {
    total_for(entries[..at + 1], key)
      == total_for(entries[..at], key) + if entry.0 == key { entry.1 } else { 0 }
  }

  claim every key: K {
    last_raise(entries[..at + 1], key)
      == if entry.0 == key and entry.1 > 0 { at } else { last_raise(entries[..at], key) }
  }
}

// The standings name each key once, so a key's one entry is all that raises it.
internal proof fn standings_as_a_batch<K: Key + Copy + Owned>(
  tally: Tally<K>,
  entries: [(K, Int)],
) {
  require tally.are_standings(entries)
  require every key: K {
    entries.any(entry => entry.0 == key) == (tally.count(key) > 0)
  }

  claim every key: K {
    total_for(entries, key) == tally.count(key)
      and (last_raise(entries, key) >= 0) == (tally.count(key) > 0)
  }

  claim every at, entry in entries { total_for(entries[..at], entry.0) == 0 }
  claim entries.size <= tally.size()

  prove every at in 0..=entries.size { is_named_once(entries, at) } by { named_once(entries, at) }
  proof pigeonhole_in_range(
    entries,
    entry => tally.keys.position(entry.0) else -1,
    0,
    tally.keys.size,
  )
}

spec fn is_named_once<K: Key + Copy + Owned>(entries: [(K, Int)], end: Int) -> Bool {
  0 <= end <= entries.size and every key: K {
    at = last_raise(entries[..end], key)
    if at >= 0 {
      total_for(entries[..end], key) == entries[at].1
    } else {
      total_for(entries[..end], key) == 0 and every i in 0..end { entries[i].0 != key }
    }
  }
}

proof fn named_once<K: Key + Copy + Owned>(entries: [(K, Int)], end: Int) {
  require 0 <= end <= entries.size
  require every j, entry in entries {
    entry.1 > 0 and every i in 0..j { entries[i].0 != entry.0 }
  }

  claim is_named_once(entries, end)

  if end > 0 { named_once(entries, end - 1) }
}

// A counter for live tallies, such as open connections per client. It keeps its keys in linked
// buckets of equal count, so a step up or down takes constant expected time, and so does reading
// the highest or the lowest count.

pub module

import ./src/counts { Counts }
import ./src/ladder { BucketId, ground }
import ./src/queues { Slot }

// Counts keys. It holds only those whose count is above zero.
pub type Tally<K: Key + Copy + Owned> {
  // A key's position here is its slot in `counts`, since both fill a gap with their last item.
  keys: Map<K, ()>,
  counts: Counts,
}

pub fn Tally.new() -> Tally<K> { Tally { keys: Map(), counts: Counts.new() } }

// Returns the number of keys whose count is above zero.
pub fn Tally.size(self) -> Size { @keys.size }

pub fn Tally.is_empty(self) -> Bool { @keys.is_empty() }

// Returns a key's count, which is zero if it isn't in the tally.
pub fn Tally.count(self, key: K) -> Int {
  position = @keys.position(key) else return 0
  @counts.count(Slot(position))
}

// Adds one to a key's count, and returns the new count.
pub fn Tally.increment(edit self, key: K) -> ignorable Int {
  known = @keys.size
  position = @keys.position_or_insert(key, ())
  if position < known { return @counts.step_up(Slot(position)) }
  @counts.push()
  1
}

// Takes one from a key's count, and returns the new count. At zero, the key leaves the tally. If it
// wasn't there, this changes nothing and returns none.
pub fn Tally.decrement(edit self, key: K) -> ignorable Int? {
  position = try @keys.position(key)
  count = @counts.step_down(Slot(position))
  if count == 0 { @keys.swap_remove(key) }
  count
}

// Drops a key and returns the count that it had, or none if it wasn't there.
pub fn Tally.remove(edit self, key: K) -> ignorable Int? {
  slot = Slot(try @keys.position(key))
  count = @counts.count(slot)
  @counts.swap_remove(slot)
  @keys.swap_remove(key)
  count
}

// Returns the highest count, or none if the tally is empty.
pub fn Tally.highest(self) -> Int? { @count_in(@counts.ladder.lower(ground)) }

// Returns the lowest count above zero, or none if the tally is empty.
pub fn Tally.lowest(self) -> Int? { @count_in(@counts.ladder.higher(ground)) }

fn Tally.count_in(self, bucket: BucketId) -> Int? {
  if bucket == ground { none } else { @counts.ladder.count(bucket) }
}

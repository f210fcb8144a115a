// A count for each slot. Each bucket on the ladder has the queue of the same number, which holds
// the slots with that count. A slot whose count reaches zero is removed.

import ./ladder { BucketId, Ladder, ground }
import ./queues { Queues, Slot }

pub type Counts { pub readonly ladder: Ladder, pub readonly queues: Queues }

pub fn Counts.new() -> Counts {
  var queues = Queues.new()
  queues.add_queue()  // This is the ground's, which stays empty.
  Counts { ladder: Ladder.new(), queues }
}

pub fn Counts.count(self, slot: Slot) -> Int { @ladder.count(@queues.queue_of(slot)) }

// Adds a slot with the next number, and a count of one.
pub fn Counts.push(edit self) {
  lowest = @ladder.higher(ground)
  bucket = if @ladder.count(lowest) == 1 { lowest } else { @open_above(ground, 1) }
  @queues.push(bucket)
}

// Adds one to a slot's count, and returns the new count.
pub fn Counts.step_up(edit self, slot: Slot) -> Int {
  bucket = @queues.queue_of(slot)
  count = @ladder.count(bucket) + 1
  @slide(slot, count, @ladder.higher(bucket), bucket)
  count
}

// Takes one from a slot's count, and returns the new count. If that's zero, it removes the slot.
pub fn Counts.step_down(edit self, slot: Slot) -> Int {
  bucket = @queues.queue_of(slot)
  count = @ladder.count(bucket) - 1
  lower = @ladder.lower(bucket)
  if count == 0 { @swap_remove(slot) } else { @slide(slot, count, lower, lower) }
  count
}

// Removes a slot, whatever its count. The highest slot takes its number.
pub fn Counts.swap_remove(edit self, slot: Slot) {
  bucket = @queues.queue_of(slot)
  @queues.swap_remove(slot)
  if @queues.size(bucket) == 0 { @ladder.close(bucket) }
}

// Returns the first slot with the lowest count, unless that count is above the limit.
pub fn Counts.first_up_to(self, limit: Int) -> Slot? {
  lowest = @ladder.higher(ground)
  if lowest != ground and @ladder.count(lowest) <= limit { @queues.first(lowest) } else { none }
}

// Lowers every count by an amount that's less than the lowest of them.
pub fn Counts.lower_all(edit self, amount: Int) { @ladder.lower_all(amount) }

// Gives a slot a count that's next to its own. `neighbor` is the next bucket in that direction, and
// `below` is the lower of that one and the slot's.
inline fn Counts.slide(edit self, slot: Slot, count: Int, neighbor: BucketId, below: BucketId) {
  bucket = @queues.queue_of(slot)
  is_alone = @queues.size(bucket) == 1
  if @ladder.count(neighbor) == count {
    @queues.move(slot, neighbor)
    if is_alone { @ladder.close(bucket) }
  } else if is_alone {
    // This is the usual case for a busy key, which takes its bucket along.
    @ladder.relabel(bucket, count)
  } else {
    opened = @open_above(below, count)
    @queues.move(slot, opened)
  }
}

fn Counts.open_above(edit self, lower: BucketId, count: Int) -> BucketId {
  bucket = @ladder.open_above(lower, count)
  if bucket == @queues.queue_count() { @queues.add_queue() }
  bucket
}

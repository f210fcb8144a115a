// A count for each slot. Each bucket on the ladder has the queue of the same number, which holds
// the slots with that count. A slot whose count is zero is idle. It waits in the ground's queue
// until it steps up again, or a sweep removes it.

must only panic explicitly

import ./ladder { BucketId, Ladder, ground, too_many_steps }
import ./queues { Queues, Slot, is_alone_or_not, no_slot, queues_have_slots, size_is_zero_if_empty }
import ./work { visits }

// This many idle slots never call for a sweep, so that a tiny tally isn't swept all the time.
const spare_slots = 16

// `swept_size` is the number of slots that the last sweep left.
pub type Counts { pub readonly ladder: Ladder, pub readonly queues: Queues, swept_size: Size = 0 }

pub fn Counts.new() -> Counts {
  claim result.is_valid() and result.size() == 0 and result.bucket_room() == 0

  var queues = Queues.new()
  queues.add_queue()  // This is the ground's.
  Counts { ladder: Ladder.new(), queues }
}

pub fn Counts.count(self, slot: Slot) -> Int {
  proved require @is_valid() and slot < @size()

  @ladder.count(@queues.queue_of(slot))
}

pub fn Counts.is_idle(self, slot: Slot) -> Bool {
  proved require slot < @size()

  @queues.queue_of(slot) == ground
}

// Returns the number of slots whose count is above zero.
pub fn Counts.active_size(self) -> Size {
  proved require @is_valid()

  @queues.slot_count() - @queues.size(ground)
}

// Adds a slot with the next number, and a count of one.
pub inline fn Counts.push(edit self) {
  proved require @is_valid() and @size() < no_slot
  claim @is_valid() and @size() == old @size() + 1
  claim @is_last_at(old @size(), 1)
  claim every slot in 0..old @size() { @keeps(slot, old self) }
  claim @bucket_room() <= max(old @bucket_room(), @active_size())
  claim @ladder.top_level() <= old @ladder.top_level() + 1
  claim before too_many_steps() { (old @ladder).is_full() }

  lowest = @ladder.lowest()
  bucket = if @ladder.count(lowest) == 1 { lowest } else { @open_above(ground, 1) }
  @queues.push(bucket)
  proof open_buckets_have_slots(self)
}

// Adds one to a slot's count, and returns the new count.
pub inline fn Counts.step_up(edit self, slot: Slot) -> Int {
  proved require @is_valid() and slot < @size()
  claim @is_valid() and @size() == old @size()
  claim result == (old self).count_of(slot) + 1 and @is_last_at(slot, result)
  claim every other in 0..@size() { other == slot or @keeps(other, old self) }
  claim @bucket_room() <= max(old @bucket_room(), @active_size())
  claim @ladder.top_level() <= old @ladder.top_level() + 1
  claim before too_many_steps() { (old @ladder).is_full() }

  bucket = @queues.queue_of(slot)
  count = @ladder.count(bucket).checked_add(1) else too_many_steps()
  @slide(slot, count, @ladder.higher(bucket), bucket)
  count
}

// Takes one from the count of a slot that isn't idle, and returns the new count.
pub inline fn Counts.step_down(edit self, slot: Slot) -> Int {
  proved require @is_valid() and slot < @size() and @count_of(slot) > 0
  claim @is_valid() and @size() == old @size()
  claim result == (old self).count_of(slot) - 1 and @is_last_at(slot, result)
  claim every other in 0..@size() { other == slot or @keeps(other, old self) }
  claim @bucket_room() <= max(old @bucket_room(), @active_size())
  claim @ladder.top_level() <= old @ladder.top_level()
  claim before too_many_steps() { (old @ladder).is_full() }

  bucket = @queues.queue_of(slot)
  count = @ladder.count(bucket) - 1
  lower = @ladder.lower(bucket)
  @slide(slot, count, lower, lower)
  count
}

// Takes a slot that isn't idle straight down to zero.
pub fn Counts.reset(edit self, slot: Slot) {
  proved require @is_valid() and slot < @size() and @count_of(slot) > 0
  claim @is_valid() and @size() == old @size() and @count_of(slot) == 0
  claim every other in 0..@size() { other == slot or @keeps(other, old self) }
  claim @bucket_room() == old @bucket_room()
  claim @ladder.top_level() <= old @ladder.top_level()

  @transfer(slot, ground)
}

// A sweep visits every slot, and every bucket whether it's open or closed. To take constant time
// for each step, it waits until there are more idle slots than buckets, and most slots are idle or
// half are new since the last one.
pub fn Counts.needs_sweep(self) -> Bool {
  proved require @is_valid()
  claim if result { @is_worth_sweeping() }

  size = @queues.slot_count()
  buckets = @queues.queue_count() - 1
  surplus = @queues.size(ground) - spare_slots
  if surplus > max(@active_size(), buckets) { return true }

  // Lists and Maps double their memory after a power of two, which a sweep may avoid.
  size.is_power_of_two() and size >= 2 * @swept_size and surplus - buckets > size / 16
}

// Removes the idle slots. The others close up, in the same order.
pub fn Counts.sweep(edit self) {
  proved require @is_valid()
  claim @is_valid() and identical(@ladder, old @ladder) and @queues.has_removed(ground, old @queues)
  claim @active_size() == old @active_size() and @size() == @active_size()

  @queues.remove_all(ground)
  @swept_size = @queues.slot_count()
}

// Lowers every count, but not below zero. Returns the slots that ran out, in order of rank.
pub fn Counts.lower_all(edit self, amount: Int) -> List<Slot> {
  proved require @is_valid() and amount >= 0
  claim @is_valid() and @size() == old @size() and @bucket_room() == old @bucket_room()
  claim every slot in 0..@size() {
    @count_of(slot) == max((old self).count_of(slot) - amount, 0)
  }

  claim every slot in 0..@size() {
    @count_of(slot) == 0 or @queues.arrival(slot) == (old @queues).arrival(slot)
  }

  claim every slot: Slot {
    result.has(slot) == (0 < (old self).count_of(slot) <= amount)
  }

  claim (old self).is_ranked(result)
  claim @ladder.top_level() <= old @ladder.top_level()

  // It follows one link for each slot that it returns, and looks at each of their buckets.
  claim Queues.next.calls.size == result.size and visits() <= 4 * result.size + 4

  var ran_out = List<Slot>()
  loop {
    invariant @is_valid() and @size() == old @size() and (old self).is_ranked(ran_out)
    invariant @bucket_room() == old @bucket_room()
    invariant @ladder.top_level() <= old @ladder.top_level()
    invariant Queues.next.calls.size == ran_out.size and visits() <= 4 * ran_out.size
    invariant every slot in ran_out { 0 < (old self).count_of(slot) <= amount }
    invariant every slot: Slot {
      if ran_out.has(slot) { @count_of(slot) == 0 } else { @keeps(slot, old self) }
    }

    invariant every gone in ran_out {
      every slot in 0..@size() { not 0 < @count_of(slot) <= (old self).count_of(gone) }
    }

    decreases @active_size()

    lowest = @ladder.lowest()
    if lowest == ground or @ladder.count(lowest) > amount { break }
    @queues.move_all(lowest, ground, edit ran_out)
    @ladder.close(lowest)
  }

  @ladder.lower_all(amount)
  ran_out
}

// Gives a slot a count that's next to its own. `neighbor` is the next bucket in that direction, and
// `below` is the lower of that one and the slot's.
inline fn Counts.slide(edit self, slot: Slot, count: Int, neighbor: BucketId, below: BucketId) {
  proved require @is_valid() and slot < @size() and count >= 0
  proved require if count == @count_of(slot) + 1 {
    below == @queues.queue_of(slot) and neighbor == @ladder.higher(below)
  } else {
    count == @count_of(slot) - 1
      and neighbor == @ladder.lower(@queues.queue_of(slot))
      and below == neighbor
  }

  claim @is_valid() and @size() == old @size() and @is_last_at(slot, count)
  claim every other in 0..@size() { other == slot or @keeps(other, old self) }
  claim @bucket_room() <= max(old @bucket_room(), @active_size())

  bucket = @queues.queue_of(slot)
  proof is_alone_or_not(@queues, slot)
  if @ladder.count(neighbor) == count {
    @transfer(slot, neighbor)
  } else if @queues.size(bucket) == 1 and bucket != ground {
    // This is the usual case for a busy key, which takes its bucket along.
    @ladder.relabel(bucket, count)
  } else {
    opened = @open_above(below, count)
    @queues.move(slot, opened)
    proof open_buckets_have_slots(self)
  }
}

// Moves a slot to another open bucket, and closes its own if that's left empty.
inline fn Counts.transfer(edit self, slot: Slot, to: BucketId) {
  proved require @is_valid() and slot < @size() and @ladder.is_open(to)
  claim @is_valid() and @size() == old @size() and @is_last_at(slot, (old @ladder).count_of(to))
  claim every other in 0..@size() { other == slot or @keeps(other, old self) }
  claim @bucket_room() == old @bucket_room()

  bucket = @queues.queue_of(slot)
  @queues.move(slot, to)
  proof size_is_zero_if_empty(@queues, bucket)
  if @queues.size(bucket) == 0 and bucket != ground { @ladder.close(bucket) }
}

fn Counts.open_above(edit self, lower: BucketId, count: Int) -> BucketId {
  proved require @ladder.is_valid() and @ladder.is_open(lower)
  proved require @ladder.fits_between(lower, count, @ladder.higher(lower)) and @queues.is_valid()

  bucket = @ladder.open_above(lower, count)
  if bucket == @queues.queue_count() { @queues.add_queue() }
  bucket
}

// The claims are written in these terms.

pub spec fn Counts.size(self) -> Int { @queues.slot_count() }

// The buckets that take up memory, whether they're open or closed, apart from the ground.
pub spec fn Counts.bucket_room(self) -> Int { @ladder.capacity() - 1 }

// A sweep would go through at most 16 slots and buckets for each slot that it removes.
pub spec fn Counts.is_worth_sweeping(self) -> Bool {
  @size() + @bucket_room() <= 16 * (@size() - @active_size())
}

pub spec fn Counts.count_of(self, slot: Int) -> Int { @ladder.count_of(@queues.home(slot)) }

// A lower count ranks first, and then an earlier arrival.
pub spec fn Counts.ranks_before(self, a: Int, b: Int) -> Bool {
  @count_of(a) < @count_of(b)
    or (@count_of(a) == @count_of(b) and @queues.arrival(a) < @queues.arrival(b))
}

pub spec fn Counts.is_ranked(self, slots: [Slot]) -> Bool {
  every j in 0..slots.size {
    every i in 0..j { @ranks_before(slots[i], slots[j]) }
  }
}

// The slot has the count and the place in line that it had before.
pub spec fn Counts.keeps(self, slot: Int, before: Counts) -> Bool {
  @count_of(slot) == before.count_of(slot) and @queues.arrival(slot) == before.queues.arrival(slot)
}

pub spec fn Counts.is_last_at(self, slot: Int, count: Int) -> Bool {
  @count_of(slot) == count and every other in 0..@size() {
    if other != slot and @count_of(other) == count { @ranks_before(other, slot) }
  }
}

// Each slot is in an open bucket, and each of those but the ground has a slot.
pub spec fn Counts.is_valid(self) -> Bool {
  @ladder.is_valid()
    and @queues.is_valid()
    and @queues.queue_count() == @ladder.capacity()
    and (every slot in 0..@size() { @ladder.is_open(@queues.home(slot)) })
    and every bucket in 1..@ladder.capacity() {
      if @ladder.is_open(bucket) { not @queues.is_empty(bucket) }
    }
}

// The ladder only grows when every bucket is open, and then each has a slot of its own.
proof fn open_buckets_have_slots(counts: Counts) {
  require counts.is_valid()
  claim if counts.ladder.is_all_open() { counts.bucket_room() <= counts.active_size() }

  if counts.ladder.is_all_open() { queues_have_slots(counts.queues, counts.ladder.capacity()) }
}

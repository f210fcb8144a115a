// A count for each slot. Each bucket on the ladder has the queue of the same number, which holds
// the slots with that count. No slot is ever at zero.
//
// A slot is added or moved in two shapes. `push` and `slide` are for steps, whose bucket is always
// next door. `push_at` and `jump` are for any count, and have to be told where it goes.

must only panic explicitly

import ./ladder { BucketId, Ladder, as_many_are_above, ground, too_many_keys }
import ./queues {
  Queues, Slot, is_alone_or_not, no_slot, queues_have_slots, size_counts_slots,
  size_is_zero_if_empty,
}
import ./work { visits }

pub type Counts { pub readonly ladder: Ladder, pub readonly queues: Queues }

pub fn Counts.new() -> Counts {
  claim result.is_valid() and result.size() == 0 and result.bucket_room() == 0

  var queues = Queues.new()
  queues.add_queue()  // This is the ground's, which stays empty.
  Counts { ladder: Ladder.new(), queues }
}

pub fn Counts.count(self, slot: Slot) -> Int {
  proved require @is_valid() and slot < @size()

  @ladder.count(@queues.queue_of(slot))
}

// Adds a slot with the next number, and a count of one.
//
// It's a near copy of `push_at` for speed. Calling that would read the count twice, and add 2 to 5%
// to the instructions of a load whose keys come and go.
pub inline fn Counts.push(edit self) {
  proved require @is_valid() and @size() < no_slot
  claim @is_valid() and @size() == old @size() + 1
  claim @is_last_at(old @size(), 1)
  claim every slot in 0..old @size() { @keeps(slot, old self, slot) }
  claim @bucket_room() <= max(old @bucket_room(), @size())
  claim before too_many_keys() { (old @ladder).is_full() }

  lowest = @ladder.lowest()
  bucket = if @ladder.count(lowest) == 1 { lowest } else { @open_above(ground, 1) }
  @queues.push(bucket)
  proof open_buckets_have_slots(self)
}

// Adds one to a slot's count, and returns the new count.
pub inline fn Counts.step_up(edit self, slot: Slot) -> Int {
  proved require @is_valid() and slot < @size()
  claim @is_valid() and @size() == old @size()
  claim result == (old self).count_of(slot) + 1 and @is_last_at(slot, result)
  claim every other in 0..@size() { other == slot or @keeps(other, old self, other) }
  claim @bucket_room() <= max(old @bucket_room(), @size())
  claim before too_many_keys() { (old @ladder).is_full() }
  claim before count_too_high() { (old self).count_of(slot) == Int.max_value() }

  bucket = @queues.queue_of(slot)
  count = @ladder.count(bucket).checked_add(1) else count_too_high()
  @slide(slot, count, @ladder.next_higher(bucket), bucket)
  count
}

// Takes one from a slot's count, which has to be above one, and returns the new count.
pub inline fn Counts.step_down(edit self, slot: Slot) -> Int {
  proved require @is_valid() and slot < @size() and @count_of(slot) > 1
  claim @is_valid() and @size() == old @size()
  claim result == (old self).count_of(slot) - 1 and @is_last_at(slot, result)
  claim every other in 0..@size() { other == slot or @keeps(other, old self, other) }
  claim @bucket_room() <= max(old @bucket_room(), @size())
  claim before too_many_keys() { (old @ladder).is_full() }

  bucket = @queues.queue_of(slot)
  count = @ladder.count(bucket) - 1
  lower = @ladder.next_lower(bucket)
  @slide(slot, count, lower, lower)
  count
}

// Adds a slot with the next number and any count, and returns its bucket. `below` is the highest
// bucket whose count is no more than that, which may be the ground. The slot joins it if the counts
// are equal, and otherwise gets a new bucket just above it.
pub fn Counts.push_at(edit self, count: Int, below: BucketId) -> ignorable BucketId {
  proved require @is_valid() and @size() < no_slot and count > 0
  proved require @ladder.is_at_or_below(below, count)
  claim @is_valid() and @size() == old @size() + 1
  claim @is_last_at(old @size(), count) and result == @queues.home(old @size())
  claim every slot in 0..old @size() { @keeps(slot, old self, slot) }
  claim @bucket_room() <= max(old @bucket_room(), @size())
  claim before too_many_keys() { (old @ladder).is_full() }
  claim visits() <= 1
  claim @ladder.number_above(count) == (old @ladder).number_above(count)

  bucket = if @ladder.count(below) == count { below } else { @open_above(below, count) }
  @queues.push(bucket)
  proof open_buckets_have_slots(self)

  // These make the proof quick, which matters in an importer's release.
  prove @ladder.keeps_above(old @ladder, count)
  proof as_many_are_above(@ladder, old @ladder, count)  // An importer has no saved proofs.
  bucket
}

// Gives a slot any count above zero, and returns its new bucket. `below` is the highest bucket
// whose count is no more than that, which may be the ground or the slot's own. The slot joins it if
// the counts are equal. Otherwise it goes just above, and takes its bucket along if it's alone.
pub fn Counts.jump(edit self, slot: Slot, count: Int, below: BucketId) -> ignorable BucketId {
  proved require @is_valid() and slot < @size() and count > 0
  proved require @ladder.is_at_or_below(below, count)
  claim @is_valid() and @size() == old @size()
  claim @is_last_at(slot, count) and result == @queues.home(slot)
  claim every other in 0..@size() { other == slot or @keeps(other, old self, other) }
  claim @bucket_room() <= max(old @bucket_room(), @size())
  claim before too_many_keys() { (old @ladder).is_full() }
  claim visits() <= 4
  claim if (old self).count_of(slot) <= count {
    @ladder.number_above(count) == (old @ladder).number_above(count)
  }

  bucket = @queues.queue_of(slot)
  proof is_alone_or_not(@queues, slot)
  landed = if @ladder.count(below) == count {
    @transfer(slot, below)
    below
  } else if @queues.size(bucket) == 1 {
    @ladder.move(bucket, count, below)
    bucket
  } else {
    @split_off(slot, count, below)
  }

  // An importer's release can't find these steps by itself.
  prove if (old self).count_of(slot) <= count { @ladder.keeps_above(old @ladder, count) }
  proof as_many_are_above(@ladder, old @ladder, count)
  landed
}

// Removes a slot, whatever its count. The highest slot takes its number.
pub fn Counts.swap_remove(edit self, slot: Slot) {
  proved require @is_valid() and slot < @size()
  claim @is_valid() and @has_removed(slot, old self) and @bucket_room() == old @bucket_room()

  bucket = @queues.queue_of(slot)
  @queues.swap_remove(slot)
  prove every other in 1..@ladder.capacity() {
    if other != bucket and @ladder.is_open(other) { not @queues.is_empty(other) }
  } by {
    first = (old @queues).first(BucketId(other))
    prove first <= @size() and @queues.home(if first == @size() { slot } else { first }) == other
  }

  proof size_is_zero_if_empty(@queues, bucket)
  if @queues.size(bucket) == 0 { @ladder.close(bucket) }
}

// Returns the first slot with the lowest count, unless that count is above the limit.
pub fn Counts.first_up_to(self, limit: Int) -> Slot? {
  proved require @is_valid()
  claim if result is some(first) {
    first < @size()
      and @count_of(first) <= limit
      and every slot in 0..@size() { slot == first or @ranks_before(first, slot) }
  } else {
    every slot in 0..@size() { @count_of(slot) > limit }
  }

  lowest = @ladder.lowest()
  if lowest != ground and @ladder.count(lowest) <= limit { @queues.first(lowest) } else { none }
}

// Lowers every count by an amount that's less than the lowest of them.
pub fn Counts.lower_all(edit self, amount: Int) {
  proved require @is_valid() and amount >= 0
  proved require every slot in 0..@size() { @count_of(slot) > amount }
  claim @is_valid() and identical(@queues, old @queues) and @bucket_room() == old @bucket_room()
  claim every slot in 0..@size() { @count_of(slot) == (old self).count_of(slot) - amount }

  // An importer's release can't find this step by itself.
  proof has_a_slot(self, @ladder.lowest())
  @ladder.lower_all(amount)
}

// Halves every count, rounding down. None of them may be one.
pub fn Counts.halve(edit self) {
  proved require @is_valid()
  proved require every slot in 0..@size() { @count_of(slot) > 1 }
  claim @is_valid() and @size() == old @size() and @bucket_room() == old @bucket_room()
  claim every slot in 0..@size() { @count_of(slot) == (old self).count_of(slot) / 2 }
  claim @keeps_standings(old self)
  claim visits() <= 5 * @size()
  claim never panics
  claim terminates

  // Going from the lowest up keeps the buckets in order all along.
  var bucket = @ladder.lowest()
  proof has_a_slot(self, bucket)
  while bucket != ground {
    invariant @is_valid() and @size() == old @size() and @bucket_room() == old @bucket_room()
    invariant @ladder.is_open(bucket) and @is_halved_below(@reach(bucket), old self)
    invariant @keeps_standings(old self)
    invariant bucket == ground or (old self).is_in_use(@reach(bucket))
    invariant visits() <= 5 * (old self).number_below(@reach(bucket))
    decreases (1 << 63) - @reach(bucket)

    higher = @ladder.next_higher(bucket)
    proof has_a_slot(self, @ladder.next_lower(bucket))
    proof has_a_slot(self, higher)
    proof passes_slots(self, old self, bucket, @reach(higher))
    half = @ladder.count(bucket) / 2
    if @ladder.count(higher) / 2 == half {
      // These slots stood behind the higher bucket's, and still do when they're tied.
      @transfer_all(bucket, higher)
    } else {
      @ladder.relabel(bucket, half)
    }

    bucket = higher
  }
}

// Gives a slot a count that's next to its own. `neighbor` is the next bucket in that direction, and
// `below` is the lower of that one and the slot's.
//
// It makes the same choice as `jump`, and is kept apart for speed. A step never passes a bucket, so
// a lone slot's is only relabeled, where `jump` has to ask whether it must move. Stepping by `jump`
// takes 4 to 9% more instructions, or 1 to 4% if that's inline too.
inline fn Counts.slide(edit self, slot: Slot, count: Int, neighbor: BucketId, below: BucketId) {
  proved require @is_valid() and slot < @size() and count > 0
  proved require if count == @count_of(slot) + 1 {
    below == @queues.queue_of(slot) and neighbor == @ladder.next_higher(below)
  } else {
    count == @count_of(slot) - 1
      and neighbor == @ladder.next_lower(@queues.queue_of(slot))
      and below == neighbor
  }

  claim @is_valid() and @size() == old @size() and @is_last_at(slot, count)
  claim every other in 0..@size() { other == slot or @keeps(other, old self, other) }
  claim @bucket_room() <= max(old @bucket_room(), @size())

  bucket = @queues.queue_of(slot)
  proof is_alone_or_not(@queues, slot)
  if @ladder.count(neighbor) == count {
    @transfer(slot, neighbor)
  } else if @queues.size(bucket) == 1 {
    // This is the usual case for a busy key, which takes its bucket along.
    @ladder.relabel(bucket, count)
  } else {
    @split_off(slot, count, below)
  }
}

// Moves a slot that isn't alone to a new bucket, just above `below`.
inline fn Counts.split_off(
  edit self,
  slot: Slot,
  count: Int,
  below: BucketId,
) -> ignorable BucketId {
  proved require @is_valid() and slot < @size() and @ladder.is_open(below)
  proved require @ladder.fits_between(below, count, @ladder.next_higher(below))
  proved require any other in 0..@size() {
    other != slot and @queues.home(other) == @queues.home(slot)
  }

  claim @is_valid() and @size() == old @size()
  claim @is_last_at(slot, count) and result == @queues.home(slot)
  claim every other in 0..@size() { other == slot or @keeps(other, old self, other) }
  claim @bucket_room() <= max(old @bucket_room(), @size())
  claim @ladder.keeps_above(old @ladder, count)

  opened = @open_above(below, count)
  @queues.move(slot, opened)
  proof others_keep_a_slot(@queues, old self, slot)  // This makes the proof quick.
  proof open_buckets_have_slots(self)
  opened
}

// Moves a slot to another open bucket, and closes its own if that's left empty.
inline fn Counts.transfer(edit self, slot: Slot, to: BucketId) {
  proved require @is_valid() and slot < @size() and @ladder.is_open(to) and to != ground
  claim @is_valid() and @size() == old @size() and @is_last_at(slot, (old @ladder).count_of(to))
  claim every other in 0..@size() { other == slot or @keeps(other, old self, other) }
  claim @bucket_room() == old @bucket_room()
  claim @ladder.keeps_all_but(old @ladder, (old @queues).home(slot))

  bucket = @queues.queue_of(slot)
  @queues.move(slot, to)
  proof others_keep_a_slot(@queues, old self, slot)  // This makes the proof quick.
  proof size_is_zero_if_empty(@queues, bucket)
  if @queues.size(bucket) == 0 { @ladder.close(bucket) }
}

// Moves a bucket's slots to the back of another, in order, and closes it.
fn Counts.transfer_all(edit self, from: BucketId, to: BucketId) {
  proved require @is_valid() and @ladder.is_open(from) and @ladder.is_open(to)
  proved require from != ground and to != ground and from != to
  proved require @ladder.next_higher(from) == to
  claim @is_valid() and @size() == old @size() and @bucket_room() == old @bucket_room()
  claim @ladder.is_open(to) and @ladder.count_of(to) == (old @ladder).count_of(to)
  claim every slot in 0..@size() {
    was = (old self).count_of(slot)
    @count_of(slot) == if was == (old @ladder).count_of(from) { @ladder.count_of(to) } else { was }
  }

  claim @keeps_standings(old self)
  claim visits() <= (old @queues).size(from) + 1

  @queues.move_all(from, to)
  prove every bucket in 1..@ladder.capacity() {
    if bucket != from and @ladder.is_open(bucket) { not @queues.is_empty(bucket) }
  } by {
    first = (old @queues).first(BucketId(bucket))
    prove first < @size() and @queues.home(first) == bucket
  }

  @ladder.close(from)
}

fn Counts.open_above(edit self, lower: BucketId, count: Int) -> BucketId {
  proved require @ladder.is_valid() and @ladder.is_open(lower)
  proved require @ladder.fits_between(lower, count, @ladder.next_higher(lower))
    and @queues.is_valid()

  bucket = @ladder.open_above(lower, count)
  if bucket == @queues.queue_count() { @queues.add_queue() }
  bucket
}

pub fn count_too_high() -> never { panic("a count can't step up past 2^63 - 1") }

// The claims are written in these terms.

pub spec fn Counts.size(self) -> Int { @queues.slot_count() }

// The buckets that take up memory, whether they're open or closed, apart from the ground.
pub spec fn Counts.bucket_room(self) -> Int { @ladder.capacity() - 1 }

pub spec fn Counts.count_of(self, slot: Int) -> Int { @ladder.count_of(@queues.home(slot)) }

// A lower count ranks first, and then an earlier arrival.
pub spec fn Counts.ranks_before(self, a: Int, b: Int) -> Bool {
  @count_of(a) < @count_of(b)
    or (@count_of(a) == @count_of(b) and @queues.arrival(a) < @queues.arrival(b))
}

// A higher count stands first, and then an earlier arrival.
pub spec fn Counts.stands_before(self, a: Int, b: Int) -> Bool {
  @count_of(a) > @count_of(b)
    or (@count_of(a) == @count_of(b) and @queues.arrival(a) < @queues.arrival(b))
}

pub spec fn Counts.keeps_standings(self, before: Counts) -> Bool {
  every a in 0..@size() {
    every b in 0..@size() { @stands_before(a, b) == before.stands_before(a, b) }
  }
}

spec fn Counts.is_in_use(self, count: Int) -> Bool {
  any slot in 0..@size() { @count_of(slot) == count }
}

// How many slots have a count below this one.
spec fn Counts.number_below(self, count: Int) -> Int {
  range_list(0, @size()).count(slot => @count_of(slot) < count)
}

// The count that a walk up the ladder has come to. Back at the ground, it has passed them all.
spec fn Counts.reach(self, bucket: Int) -> Int {
  if bucket == ground { 1 << 63 } else { @ladder.count_of(bucket) }
}

// The counts below `reach` have been halved. The rest are as they were, except that slots may have
// joined those at `reach`, if they have the same half.
spec fn Counts.is_halved_below(self, reach: Int, before: Counts) -> Bool {
  every slot in 0..@size() {
    (count, was) = (@count_of(slot), before.count_of(slot))
    if count < reach {
      count == was / 2 and count < reach / 2
    } else {
      count == was or (count == reach and was == reach - 1 and reach % 2 == 1)
    }
  }
}

// The slot has the count and the place in line that a slot had before.
pub spec fn Counts.keeps(self, slot: Int, before: Counts, was: Int) -> Bool {
  @count_of(slot) == before.count_of(was) and @queues.arrival(slot) == before.queues.arrival(was)
}

pub spec fn Counts.is_last_at(self, slot: Int, count: Int) -> Bool {
  @count_of(slot) == count and every other in 0..@size() {
    if other != slot and @count_of(other) == count { @ranks_before(other, slot) }
  }
}

pub spec fn Counts.has_removed(self, slot: Int, before: Counts) -> Bool {
  @size() == before.size() - 1 and every other in 0..@size() {
    @keeps(other, before, if other == slot { @size() } else { other })
  }
}

// Each slot is in an open bucket above the ground, and each such bucket has a slot.
pub spec fn Counts.is_valid(self) -> Bool {
  @ladder.is_valid()
    and @queues.is_valid()
    and @queues.queue_count() == @ladder.capacity()
    and (every slot in 0..@size() {
      @queues.home(slot) != ground and @ladder.is_open(@queues.home(slot))
    })
    and every bucket in 1..@ladder.capacity() {
      if @ladder.is_open(bucket) { not @queues.is_empty(bucket) }
    }
}

// The ladder only grows when every bucket is open, and then each has a slot of its own.
proof fn open_buckets_have_slots(counts: Counts) {
  require counts.is_valid()
  claim if counts.ladder.is_all_open() { counts.bucket_room() <= counts.size() }

  if counts.ladder.is_all_open() { queues_have_slots(counts.queues, counts.ladder.capacity()) }
}

proof fn has_a_slot(counts: Counts, bucket: BucketId) {
  require counts.is_valid(), counts.ladder.is_open(bucket)
  claim bucket == ground or counts.is_in_use(counts.ladder.count_of(bucket))
}

// Moving a slot can only empty the bucket that it left.
proof fn others_keep_a_slot(queues: Queues, before: Counts, moved: Slot) {
  require before.is_valid(), queues.is_valid(), queues.slot_count() == before.size()
  require every slot in 0..before.size() {
    slot == moved or queues.home(slot) == before.queues.home(slot)
  }

  claim every bucket in 1..before.ladder.capacity() {
    if bucket != before.queues.home(moved) and before.ladder.is_open(bucket) {
      not queues.is_empty(bucket)
    }
  } by {
    first = before.queues.first(BucketId(bucket))
    prove first < before.size() and queues.home(first) == bucket
  }
}

// A halving pays for each bucket with the slots that began there. One with an even count has no
// others, so no slot is moved twice.
proof fn passes_slots(counts: Counts, before: Counts, bucket: BucketId, next: Int) {
  require counts.is_valid(), counts.ladder.is_open(bucket), counts.size() == before.size()

  spec count = counts.ladder.count_of(bucket)

  require counts.is_halved_below(count, before), before.is_in_use(count), count < next

  spec passed = before.number_below(next) - before.number_below(count)
  claim passed >= 1 and (count % 2 == 1 or passed >= counts.queues.size(bucket))

  size_counts_slots(counts.queues, bucket)
}

// Keeps each slot in one of several queues, which are doubly linked lists in order of arrival.
//
// The slots are numbered from 0 with no gaps, and are added and removed as a Map's positions are.
// So a key's position in a Map can serve as its slot, and the key is stored only once.

must only panic explicitly

import ./work { visits }

pub type Slot = u32
pub type QueueId = u32

// Ends a queue. A Map has at most 2^32 - 1 entries, so this is never a position.
pub const no_slot: Slot = 0xffff_ffff

type Link { queue: QueueId, previous: Slot, next: Slot }
type Queue { first: Slot = no_slot, last: Slot = no_slot, size: u32 = 0 }

// When each slot joined its queue, by a clock that ticks once for each arrival.
spec data History { now: Int, arrivals: List<Int> }

pub type Queues { links: List<Link>, queues: List<Queue>, history: ProofOnly<History> }

pub fn Queues.new() -> Queues {
  claim result.is_valid() and result.slot_count() == 0 and result.queue_count() == 0

  Queues { links: [], queues: [], history: proof_only(History { now: 0, arrivals: [] }) }
}

pub fn Queues.slot_count(self) -> Size { @links.size }

pub fn Queues.queue_count(self) -> Size { @queues.size }

pub fn Queues.queue_of(self, slot: Slot) -> QueueId {
  proved require slot < @slot_count()

  @links[slot].queue
}

pub fn Queues.size(self, queue: QueueId) -> Size {
  proved require queue < @queue_count()

  @queues[queue].size
}

// Returns the slot that has been in a queue the longest, or no_slot if it's empty.
pub fn Queues.first(self, queue: QueueId) -> Slot {
  proved require queue < @queue_count()

  @queues[queue].first
}

// Returns the slot behind this one, or no_slot if it's the last.
pub fn Queues.next(self, slot: Slot) -> Slot {
  proved require slot < @slot_count()

  @links[slot].next
}

// Adds an empty queue, with the next number.
pub fn Queues.add_queue(edit self) {
  proved require @is_valid()
  claim @is_valid() and @queue_count() == old @queue_count() + 1
  claim @slot_count() == old @slot_count()
  claim every slot in 0..@slot_count() { @keeps(slot, old self, slot) }

  @queues.push(Queue {})
}

// Adds a slot with the next number, at the back of a queue.
pub fn Queues.push(edit self, queue: QueueId) {
  proved require @is_valid() and queue < @queue_count() and @slot_count() < no_slot
  claim @is_valid() and @queue_count() == old @queue_count()
  claim @slot_count() == old @slot_count() + 1 and @is_last_in(old @slot_count(), queue)
  claim every slot in 0..old @slot_count() { @keeps(slot, old self, slot) }

  slot = Slot(@links.size)
  @links.push(Link { queue, previous: no_slot, next: no_slot })
  @history = proof_only(History { ..@history, arrivals: @history.arrivals + [0] })
  @link_last(slot, queue)
}

// Moves a slot to the back of a queue.
pub fn Queues.move(edit self, slot: Slot, queue: QueueId) {
  proved require @is_valid() and slot < @slot_count() and queue < @queue_count()
  claim @is_valid() and @queue_count() == old @queue_count()
  claim @slot_count() == old @slot_count() and @is_last_in(slot, queue)
  claim every other in 0..@slot_count() { other == slot or @keeps(other, old self, other) }

  @unlink(slot)
  @link_last(slot, queue)
}

// Moves all of a queue's slots to the back of another, in order.
pub fn Queues.move_all(edit self, from: QueueId, to: QueueId) {
  proved require @is_valid() and from < @queue_count() and to < @queue_count() and from != to
  claim @is_valid() and @queue_count() == old @queue_count() and @slot_count() == old @slot_count()
  claim @is_empty(from) and @has_moved_front(from, to, old self)
  claim visits() <= (old self).size(from) + 1

  for moved in 0..@size(from) {
    invariant @slot_count() == old @slot_count() and @size(from) == (old self).size(from) - moved

    // Those that have moved so far were the earliest, so the next one belongs behind them.
    invariant @has_moved_front(from, to, old self)

    proof size_is_zero_if_empty(self, from)
    @move(@first(from), to)
  }
}

// Removes a slot. The highest slot takes its number, and keeps its own place in line.
pub fn Queues.swap_remove(edit self, slot: Slot) {
  proved require @is_valid() and slot < @slot_count()
  claim @is_valid() and @has_removed(slot, old self)

  @unlink(slot)
  @fill_gap(slot)
}

fn Queues.link_last(edit self, slot: Slot, queue: QueueId) {
  proved require @is_valid_without(slot) and slot < @slot_count() and queue < @queue_count()
  claim @is_valid() and @queue_count() == old @queue_count() and @slot_count() == old @slot_count()
  claim @is_last_in(slot, queue)
  claim every other in 0..@slot_count() { other == slot or @keeps(other, old self, other) }

  edit line = @queues[queue]
  previous = line.last
  if previous == no_slot { line.first = slot } else { @links[previous].next = slot }
  @links[slot] = Link { queue, previous, next: no_slot }
  line.last = slot
  line.size += 1
  @history = proof_only(@history.with_arrival(slot))
}

fn Queues.unlink(edit self, slot: Slot) {
  proved require @is_valid() and slot < @slot_count()
  claim @is_valid_without(slot)
  claim @queue_count() == old @queue_count() and @slot_count() == old @slot_count()
  claim every other in 0..@slot_count() { @keeps(other, old self, other) }

  // Whether a slot is at an end is hard to predict, so each `if` only chooses a value, which takes
  // no branch. A write that has no neighbor to go to goes to the slot itself, and changes nothing.
  Link { queue, previous, next } = @links[slot]
  edit line = @queues[queue]
  line.first = if previous == no_slot { next } else { line.first }
  line.last = if next == no_slot { previous } else { line.last }
  line.size -= 1
  @links[if previous == no_slot { slot } else { previous }].next = next
  @links[if next == no_slot { slot } else { next }].previous = previous
}

// Moves the highest slot's link over an unlinked one, and tells its neighbors.
fn Queues.fill_gap(edit self, slot: Slot) {
  proved require @is_valid_without(slot) and slot < @slot_count()
  claim @is_valid() and @has_removed(slot, old self)

  _ = @links.swap_remove(slot)
  @history = proof_only(@history.swap_removed(slot))
  if slot == @links.size { return }
  Link { queue, previous, next } = @links[slot]
  if previous == no_slot { @queues[queue].first = slot } else { @links[previous].next = slot }
  if next == no_slot { @queues[queue].last = slot } else { @links[next].previous = slot }
}

// The claims are written in these terms.

// The queue that a slot is in.
pub spec fn Queues.home(self, slot: Int) -> Int {
  if 0 <= slot < @links.size { @links[slot].queue } else { -1 }
}

// When a slot joined its queue.
pub spec fn Queues.arrival(self, slot: Int) -> Int {
  if 0 <= slot < @history.arrivals.size { @history.arrivals[slot] } else { -1 }
}

// How long a slot has been in its queue, which is less for each slot behind it.
pub spec fn Queues.age(self, slot: Int) -> Int {
  if 0 <= slot < @links.size { @history.now - @arrival(slot) } else { 0 }
}

pub spec fn Queues.is_empty(self, queue: Int) -> Bool {
  not 0 <= queue < @queues.size or @queues[queue].first == no_slot
}

// The slot has the queue and the place in line that a slot had before.
pub spec fn Queues.keeps(self, slot: Int, before: Queues, was: Int) -> Bool {
  @home(slot) == before.home(was) and @arrival(slot) == before.arrival(was)
}

pub spec fn Queues.is_last_in(self, slot: Int, queue: Int) -> Bool {
  @home(slot) == queue and every other in 0..@slot_count() {
    if other != slot and @home(other) == queue { @arrival(other) < @arrival(slot) }
  }
}

spec fn number_in(links: [Link], queue: Int) -> Int { links.count(link => link.queue == queue) }

// The number of slots in the queues before `end`.
pub spec fn Queues.number_before(self, end: Int) -> Int { number_before(@links, end) }

spec fn number_before(links: [Link], end: Int) -> Int { links.count(link => link.queue < end) }

pub spec fn Queues.has_removed(self, slot: Int, before: Queues) -> Bool {
  @queue_count() == before.queue_count()
    and @slot_count() == before.slot_count() - 1
    and every other in 0..@slot_count() {
      @keeps(other, before, if other == slot { @slot_count() } else { other })
    }
}

// Some slots from the front of one queue have gone to the back of another, in order. No other slot
// has moved.
pub spec fn Queues.has_moved_front(self, from: Int, to: Int, before: Queues) -> Bool {
  every slot in 0..@slot_count() {
    if before.home(slot) == from and @home(slot) == to {
      every other in 0..@slot_count() {
        if before.home(other) == to
            or (before.home(other) == from and before.arrival(other) < before.arrival(slot)) {
          @home(other) == to and @arrival(other) < @arrival(slot)
        }
      }
    } else {
      @keeps(slot, before, slot)
    }
  }
}

spec fn History.with_arrival(self, slot: Int) -> History {
  History { now: @now + 1, arrivals: @arrivals.with_item_at(slot, @now) }
}

spec fn History.swap_removed(self, slot: Int) -> History {
  last = @arrivals.last() else return self
  History { now: @now, arrivals: @arrivals.with_item_at(slot, last)[..@arrivals.size - 1] }
}

pub spec fn Queues.is_valid(self) -> Bool { @is_valid_without(no_slot) }

// All is in order, except that one slot may be loose: no queue counts it, and nothing links to it.
spec fn Queues.is_valid_without(self, loose: Int) -> Bool {
  @links.size <= no_slot
    and @history.arrivals.size == @links.size
    and (every slot in 0..@links.size { slot == loose or @is_linked(slot, loose) })
    and (every queue in 0..@queues.size { @has_true_ends(queue, loose) })
    and (every queue in 0..@queues.size {
      @queues[queue].size + Int(@home(loose) == queue) == number_in(@links, queue)
    })
    and every a in 0..@links.size {
      every b in 0..@links.size {
        if a != loose and b != loose and @home(a) == @home(b) { @are_in_order(a, b) }
      }
    }
}

// The slot's neighbors link back to it, and it arrived between them.
spec fn Queues.is_linked(self, slot: Int, loose: Int) -> Bool {
  Link { queue, previous, next } = @links.get(slot) else return false
  Queue { first, last, .. } = @queues.get(queue) else return false
  @arrival(slot) < @history.now
    and first != no_slot
    and @arrival(first) <= @arrival(slot)
    and last != no_slot
    and @arrival(slot) <= @arrival(last)
    and (if previous == no_slot {
      first == slot
    } else {
      previous != loose
        and @home(previous) == queue
        and @links[previous].next == slot
        and @arrival(previous) < @arrival(slot)
    })
    and (if next == no_slot {
      last == slot
    } else {
      next != loose
        and @home(next) == queue
        and @links[next].previous == slot
        and @arrival(slot) < @arrival(next)
    })
}

spec fn Queues.has_true_ends(self, queue: Int, loose: Int) -> Bool {
  Queue { first, last, .. } = @queues.get(queue) else return false
  if first == no_slot or last == no_slot { return first == last }
  first != loose
    and last != loose
    and @home(first) == queue
    and @links[first].previous == no_slot
    and @home(last) == queue
    and @links[last].next == no_slot
}

// Of two slots in one queue, one arrived first, and its link doesn't pass over the other.
spec fn Queues.are_in_order(self, a: Int, b: Int) -> Bool {
  Link { next, .. } = @links.get(a) else return false
  if @arrival(a) == @arrival(b) { return a == b }
  @arrival(a) > @arrival(b) or (next != no_slot and @arrival(next) <= @arrival(b))
}

pub proof fn size_is_zero_if_empty(queues: Queues, queue: QueueId) {
  require queues.is_valid(), queue < queues.queue_count()
  claim (queues.size(queue) == 0) == queues.is_empty(queue)
}

pub proof fn size_counts_slots(queues: Queues, queue: QueueId) {
  require queues.is_valid(), queue < queues.queue_count()
  claim queues.size(queue)
    == range_list(0, queues.slot_count()).count(slot => queues.home(slot) == queue)
}

pub proof fn is_alone_or_not(queues: Queues, slot: Slot) {
  require queues.is_valid(), slot < queues.slot_count()

  spec queue = queues.queue_of(slot)
  claim if queues.size(queue) == 1 {
    every other in 0..queues.slot_count() { other == slot or queues.home(other) != queue }
  } else {
    any other in 0..queues.slot_count() { other != slot and queues.home(other) == queue }
  }
}

pub proof fn queues_have_slots(queues: Queues, end: Int) {
  require queues.is_valid(), 1 <= end <= queues.queue_count()
  require every queue in 1..end { not queues.is_empty(queue) }
  claim queues.size(0) + end - 1 <= queues.number_before(end) <= queues.slot_count()

  one_more_queue(queues.links, end - 1)
  if end > 1 { queues_have_slots(queues, end - 1) }
}

proof fn one_more_queue(links: [Link], queue: Int) {
  claim number_before(links, queue + 1) == number_before(links, queue) + number_in(links, queue)
}

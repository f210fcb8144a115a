// Keeps each slot in one of several queues, which are doubly linked lists in order of arrival.
//
// The slots are numbered from 0 with no gaps, and are added and removed as a Map's positions are.
// So a key's position in a Map can serve as its slot, and the key is stored only once.

pub type Slot = u32
pub type QueueId = u32

// Ends a queue. A Map has at most 2^32 - 1 entries, so this is never a position.
pub const no_slot: Slot = 0xffff_ffff

type Link { queue: QueueId, previous: Slot, next: Slot }
type Queue { first: Slot = no_slot, last: Slot = no_slot, size: u32 = 0 }

pub type Queues { links: List<Link>, queues: List<Queue> }

pub fn Queues.new() -> Queues { Queues { links: [], queues: [] } }

pub fn Queues.slot_count(self) -> Size { @links.size }

pub fn Queues.queue_count(self) -> Size { @queues.size }

pub fn Queues.queue_of(self, slot: Slot) -> QueueId { @links[slot].queue }

pub fn Queues.size(self, queue: QueueId) -> Size { @queues[queue].size }

// Returns the slot that has been in a queue the longest, or no_slot if it's empty.
pub fn Queues.first(self, queue: QueueId) -> Slot { @queues[queue].first }

// Returns the slot behind this one, or no_slot if it's the last.
pub fn Queues.next(self, slot: Slot) -> Slot { @links[slot].next }

// Adds an empty queue, with the next number.
pub fn Queues.add_queue(edit self) { @queues.push(Queue {}) }

// Adds a slot with the next number, at the back of a queue.
pub fn Queues.push(edit self, queue: QueueId) {
  slot = Slot(@links.size)
  @links.push(Link { queue, previous: no_slot, next: no_slot })
  @link_last(slot, queue)
}

// Moves a slot to the back of a queue.
pub fn Queues.move(edit self, slot: Slot, queue: QueueId) {
  @unlink(slot)
  @link_last(slot, queue)
}

// Removes a slot. The highest slot takes its number, and keeps its own place in line.
pub fn Queues.swap_remove(edit self, slot: Slot) {
  @unlink(slot)
  _ = @links.swap_remove(slot)
  if slot < @links.size {
    Link { queue, previous, next } = @links[slot]
    @join(queue, previous, slot)
    @join(queue, slot, next)
  }
}

fn Queues.link_last(edit self, slot: Slot, queue: QueueId) {
  previous = @queues[queue].last
  @links[slot].queue = queue
  @join(queue, previous, slot)
  @join(queue, slot, no_slot)
  @queues[queue].size += 1
}

fn Queues.unlink(edit self, slot: Slot) {
  Link { queue, previous, next } = @links[slot]
  @join(queue, previous, next)
  @queues[queue].size -= 1
}

// Puts one slot directly behind another. Either may be no_slot, for that end of the queue.
inline fn Queues.join(edit self, queue: QueueId, front: Slot, back: Slot) {
  if front == no_slot { @queues[queue].first = back } else { @links[front].next = back }
  if back == no_slot { @queues[queue].last = front } else { @links[back].previous = front }
}

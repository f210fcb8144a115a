// Returns a queue's slots from the front, and checks its size and the links back.
fn Queues.slots(self, queue: QueueId) -> List<Slot> {
  var slots = List<Slot>(), slot = @first(queue)
  while slot != no_slot {
    expect @queue_of(slot) == queue and @links[slot].previous == (slots.last() else no_slot)
    slots.push(slot)
    slot = @next(slot)
  }

  expect @queues[queue].last == (slots.last() else no_slot) and @size(queue) == slots.size
  slots
}

type SmallQueue = u32 where it < 3

// A step's u8 picks one of the slots that there are.
type Step = push(SmallQueue) | move(u8, SmallQueue) | move_all(SmallQueue, SmallQueue) | remove(u8)

test "the queues agree with plain lists" (start: List<SmallQueue>, steps: List<Step>) {
  var queues = Queues.new(), model = List.filled(3, List<Slot>())
  for _ in model { queues.add_queue() }
  for step in start.map(queue => Step.push(queue)) + steps {
    total = model.sum(line => line.size)
    match step {
      :push(queue) => {
        queues.push(queue)
        model[queue].push(Slot(total))
      }
      :move(pick, queue) => if total > 0 {
        slot = Slot(Int(pick) % total)
        queues.move(slot, queue)
        for edit line in model { line.retain(other => other != slot) }
        model[queue].push(slot)
      }
      :move_all(from, to) => if from != to {
        queues.move_all(from, to)
        moved = replace(edit model[from], [])
        model[to].extend(moved)
      }
      :remove(pick) => if total > 0 {
        slot = Slot(Int(pick) % total)
        queues.swap_remove(slot)
        for edit line in model {
          line.retain(other => other != slot)
          if line.find(Slot(total - 1)) is some(at) { line[at] = slot }
        }
      }
    }

    for queue, line in model { expect queues.slots(QueueId(queue)) == line }
    expect queues.slot_count() == model.sum(line => line.size)
  }
}

// Measures a call's work, for the claims that limit it.

import ./index { Index }
import ./ladder { Ladder }
import ./queues { Queues }

// How often the call has looked at a bucket or at a key's link. Outside their own modules and the
// index, these calls are the only way to do that, so a walk over the buckets or along a line has to
// make them.
pub spec fn visits() -> Int {
  Ladder.count.calls.size
    + Ladder.next_higher.calls.size
    + Ladder.next_lower.calls.size
    + Queues.first.calls.size
    + Queues.size.calls.size
    + Queues.queue_of.calls.size
    + Queues.next.calls.size
}

// How often the call has searched the index. A search makes no visits, and has a limit of its own.
pub spec fn searches() -> Int { Index.search.calls.size }

// Times loads like a count of bytes, where each raise or lowering is a call of its own and passes
// many buckets. A walk through those buckets would take minutes.

import tally { Tally }
import ./support/timing { Deadline, is_in_time }

fn has_shape(tally: Tally<Int>, buckets: Int, first: (Int, Int), last: (Int, Int)) -> Bool {
  standings = tally.standings().list()
  tally.ascending().count() == buckets and standings.first() == first and standings.last() == last
}

fn response(n: Int) -> (Int, Int) { (7919 * n % 100_000, 200 + n * n % 999_983) }

fn count_responses(deadline: Deadline) -> Bool {
  var tally = Tally<Int>.new(), batched = Tally<Int>.new()
  deadline.repeat(1_000_000, n => {
    (client, bytes) = response(n)
    tally.raise(client, bytes)
    if (n + 1) % 100_000 == 0 { _ = tally.halve() }
  })

  for round in 0..10 {
    batched.raise_batch(List.filled_by(100_000, n => response(100_000 * round + n)))
    _ = batched.halve()
  }

  tally.size() == 100_000
    and has_shape(tally, 92_339, (33_961, 887_057), (5441, 54_271))
    and tally.standings().list() == batched.standings().list()
}

fn scatter(edit tally: Tally<Int>, deadline: Deadline) -> Bool {
  deadline.repeat(200_000, key => tally.raise(key, 1 + 7919 * key % 1_000_000))
  has_shape(tally, 200_000, (186_766, 999_955), (0, 1))
}

fn lower_each_to_one(deadline: Deadline) -> Bool {
  var tally = Tally<Int>.new()
  if not scatter(edit tally, deadline) { return false }
  deadline.repeat(200_000, key => tally.lower(key, tally.count(key) - 1))
  tally.highest() == 1 and tally.leaders().list() == List.filled_by(200_000, key => key)
}

fn raise_each_past_the_rest(deadline: Deadline) -> Bool {
  var tally = Tally<Int>.new()
  deadline.repeat(500_000, key => tally.raise(key, key + 1))
  has_shape(tally, 500_000, (499_999, 500_000), (0, 1))
}

fn tie_from_afar(deadline: Deadline) -> Bool {
  var tally = Tally<Int>.new(), is_refused = false
  is_tied = scatter(edit tally, deadline)
    and tally.raise(1, 783_981) == 791_901
    and tally.lower(186_766, 208_054) == 791_901
    and tally.keys_at(791_901).list() == [100, 1, 186_766]
    and tally.size_at(7920) == 0
    and tally.highest() == 999_954
  _ = tally.raise(63, Int.max_value()) catch _ { is_refused = true }
  is_tied and is_refused and tally.count(63) == 498_898
}

fn scatter_after_draining(deadline: Deadline) -> Bool {
  var tally = Tally<Int>.new()
  tally.raise_batch(List.filled_by(1_000_000, key => (key, key + 1)))
  tally.lower_all(1_000_000) == List.filled_by(1_000_000, key => key)
    and scatter(edit tally, deadline)
}

type Load = responses | scattered | lowered | rising | tied | drained

fn Load.is_right(self, deadline: Deadline) -> Bool {
  var tally = Tally<Int>.new()
  match self {
    :responses => count_responses(deadline)
    :scattered => scatter(edit tally, deadline)
    :lowered => lower_each_to_one(deadline)
    :rising => raise_each_past_the_rest(deadline)
    :tied => tie_from_afar(deadline)
    :drained => scatter_after_draining(deadline)
  }
}

fn main() -> u8 {
  var passed = true
  for load in Load.all {
    if not is_in_time(load.name, deadline => load.is_right(deadline)) { passed = false }
  }

  if passed { 0 } else { 1 }
}

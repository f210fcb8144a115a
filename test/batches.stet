// Times a batch, a restore and a merge of a million keys, each with a count of its own. A walk
// through the buckets for each entry would take hours.

import tally { Tally }

const million = 1_000_000
const time_limit = 10s

fn main() -> u8 {
  start = Clock.monotonic()
  var first = Tally<Int>.new(), second = Tally<Int>.new()
  first.raise_batch(List.filled_by(million, key => (key, 1 + 7919 * key % million)))
  second.raise_batch(first.standings().list())
  first.merge(second)
  is_right = first.size() == million
    and first.ascending().count() == million
    and first.highest() == 2_000_000
    and first.leaders().list() == [982_321]
    and first.lowest() == 2
    and first.laggards().list() == [0]
  if not is_right { panic("the merged tally is wrong") }

  taken = Clock.monotonic() - start
  Console.print("took {taken}, and may take {time_limit}")
  if taken < time_limit { 0 } else { 1 }
}

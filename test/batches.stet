// Times a batch, a restore and a merge of a million keys, each with a count of its own. A walk
// through the buckets for each entry would take hours.

import tally { Tally }
import ./support/timing { is_in_time }

const million = 1_000_000

fn fill_restore_and_merge() -> Bool {
  var first = Tally<Int>.new(), second = Tally<Int>.new()
  first.raise_batch(List.filled_by(million, key => (key, 1 + 7919 * key % million)))
  second.raise_batch(first.standings().list())
  first.merge(second)
  first.size() == million
    and first.ascending().count() == million
    and first.highest() == 2_000_000
    and first.leaders().list() == [982_321]
    and first.lowest() == 2
    and first.laggards().list() == [0]
}

fn main() -> u8 {
  if is_in_time("a batch, a restore and a merge", _ => fill_restore_and_merge()) { 0 } else { 1 }
}

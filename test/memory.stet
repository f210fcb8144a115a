// Fills 15 tallies in turn with large keys, empties each one and keeps it. The keys of one tally
// take 40 MB, so the program only stays small if each way of leaving frees them.

import tally { Tally }
import unix

const key_count = 20_000
const most_bytes = 100_000_000

type Way = remove | decrement | lower | lower_all | halve

fn large_key(round: Int, number: Int) -> Text { "{round} {number}".pad_end(2048) }

fn filled_and_emptied(round: Int, way: Way) -> Tally<Text> {
  var tally = Tally<Text>.new()
  for number in 0..key_count { tally.increment(large_key(round, number)) }
  if tally.size() != key_count { panic("a key wasn't counted") }
  match way {
    :remove => for number in 0..key_count { tally.remove(large_key(round, number)) }
    :decrement => for number in 0..key_count { tally.decrement(large_key(round, number)) }
    :lower => for number in 0..key_count { tally.lower(large_key(round, number), 2) }
    :lower_all => _ = tally.lower_all()
    :halve => _ = tally.halve()
  }

  tally
}

fn main() -> u8 {
  tallies = List.filled_by(15, round => filled_and_emptied(round, Way.all[round % Way.all.size]))
  :ok(_, _, peak) = Process.resource_usage() else panic("the peak memory isn't known")
  Console.print("the peak was {peak / 1_000_000} MB, and must be under {most_bytes / 1_000_000} MB")
  if tallies.all(tally => tally.is_empty()) and peak < most_bytes { 0 } else { 1 }
}

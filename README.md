# tally
A counter for live tallies, such as open connections per client. It keeps one bucket for each count
in use and slides keys between neighboring buckets. So a step up or down takes constant expected
time, and so does reading the highest or the lowest count.

Add it to a project with `stet add PATH/TO/THIS/FOLDER counts/tally`, and then:

```stet
import counts/tally { Tally }

fn main() {
  var open = Tally<Text>.new()
  for client in ["ann", "bo", "ann", "cy", "bo", "ann"] { open.increment(client) }
  open.decrement("ann")

  // Bo comes first, having reached two before Ann came back down to it.
  for client in open.leaders() { Console.print(client) }

  // This prints "1 at 1" and "2 at 2".
  for bucket in open.ascending() { Console.print("{bucket.size} at {bucket.count}") }

  // Only Cy runs out.
  for client in open.lower_all() { Console.print("{client} is gone") }
}
```

demo/main.stet is a longer example. Build it with `stet build demo/main.stet -o tmp/demo`.

## Calls
A key can be anything that a Map can have as its key, if it can be copied and borrows nothing. A
tally shows only the keys whose count is above zero.

| Call | What it does | Time |
|-|-|-|
| `increment(key)` | Adds one, and returns the new count. | Constant |
| `decrement(key)` | Takes one, and returns the new count, or none if the key wasn't there. | Constant |
| `remove(key)` | Drops a key, and returns the count that it had, or none. | Constant |
| `count(key)` | Returns a key's count, or zero. | Constant |
| `size()`, `is_empty()` | Say how many keys there are. | Constant |
| `highest()`, `lowest()` | Return the extreme counts, or none if there are no keys. | Constant |
| `leaders()`, `laggards()` | Go through the keys at those counts. | Constant for each key |
| `ascending()`, `descending()` | Go through the buckets. Each has a `count`, a `size` and `keys()`. | Constant for each bucket |
| `keys_at(count)`, `size_at(count)` | Go through the keys at a count, or say how many there are. | Walks the buckets from the nearer extreme |
| `lower_all(amount = 1)` | Lowers every count, and returns the keys that ran out, lowest first. | Constant for each key returned |

- Tied keys always come in the order that they reached their count, from above or from below.
- The calls that go through keys or buckets return iterators, which borrow the tally. Use `first()`
  for one key, and `list()` for a copy of the keys that you can hold while you change the tally.
- Passing a Str for a Text key copies it for the call. Passing a Text doesn't.
- The times are expected and amortized, as a Map's are. A tally keeps its memory when keys leave.
- A key that reaches zero isn't freed at once. Now and then, a step up for a new key sweeps such
  keys out. So a tally holds at most twice as many keys as it has ever counted at once, plus 16.
- **That step pauses for as long as it takes to visit every key,** which is tens of milliseconds for
  a million. Sweeps go on in a tally that has stopped growing, for as long as new keys replace old
  ones. See Pauses, below.

## Speed
bench/server/main.stet opens and closes twenty million connections. It reads the extremes and the
first leader after every step, and now and then reads the buckets and lowers every count. These are
its times for each step, on a shared machine where they drift by a quarter.

| Server | Text keys | Int keys |
|-|-|-|
| A million clients, and two million connections open | 280 ns | 150 ns |
| A thousand clients, and five thousand connections open | 40 ns | 30 ns |

On the large server, about three quarters of that goes to waiting for memory, as the caller fetches
its key and the Map finds it. bench/main.stet times other sizes beside a plain Map, and keys that
never come back. Build either with `stet build FILE -o tmp/bench`.

### Pauses
If keys never come back, a steady tally is swept about once each time that they've all been replaced.
A sweep may shrink the Map's table, and then a later step pauses to grow it again. These are the
times of those two steps in bench/pauses/main.stet. On a busier machine, a sweep for a million text
keys has taken 70 ms.

| Keys counted | A sweep comes after | Sweep, Text keys | Sweep, Int keys | Growing again |
|-|-|-|-|-|
| 10,000 | every 10,000 new keys | 0.1 to 0.2 ms | 0.1 ms | Too short to see |
| 100,000 | every 100,000 | 2 to 3 ms | 1 to 2 ms | 0.4 to 1.4 ms |
| 1,000,000 | every million | 30 to 45 ms | 20 to 30 ms | 10 to 25 ms |

The pause depends on the keys that are held, including those at zero. So the first sweep after a
crowd has left is a long one, however few keys remain. Only a new key can cause either pause.

## What's proved
- A step changes its key's count by exactly one, but never below zero, and `remove` makes it zero.
  Every other key keeps its count and its place in line.
- Buckets come in count order, one for each count in use. None is empty, each has exactly the keys
  with its count, and its size is their number. So each key is in exactly one.
- `highest` and `lowest` are the true extremes. `leaders`, `laggards` and `keys_at` give exactly the
  keys at their count, once each, and `size_at` gives their number.
- A key that steps goes behind all those that it then ties with, and keys are listed in that order.
- `lower_all` returns exactly the keys that ran out, once each and in order. It lowers the rest by
  the amount, and keeps their order. Its walk follows one link for each key that it returns.
- `size` is the number of keys whose count is above zero.
- The code for the buckets and links never indexes out of range, and no count overflows unnoticed.

The proofs are checked for Int or Text keys, and the buckets and links don't depend on the key's type.

**Only tested:** the times above, the limit on keys that are held at zero, and `is_empty`. The tests
also compare every call with a plain list, on all short runs and on long random ones, and compare a
server's load with a plain Map.

**Checked at run time:** the positions that tie keys to their links. A negative `amount` panics, and
so would about 2^63 steps up. A tally has room for 2^32 - 1 keys, as a Map does.

# tally
A counter for live tallies, such as open connections per client. It keeps one bucket for each count
in use and slides keys between neighboring buckets. So a step up or down takes constant expected
time, and so does reading the highest or the lowest count.

Add it to a project with `stet add PATH/TO/THIS/FOLDER counts/tally`, and then:

```stet
import counts/tally { Tally }

fn main() {
  var open = Tally<Text>.new()
  for client in ["ann", "bo", "ann", "cy", "bo", "ann"] { open.increment(client) }
  open.decrement("ann")

  // Bo comes first, having reached two before Ann came back down to it.
  for client in open.leaders() { Console.print(client) }

  // This prints "1 at 1" and "2 at 2".
  for bucket in open.ascending() { Console.print("{bucket.size} at {bucket.count}") }

  // Only Cy runs out.
  for client in open.lower_all() { Console.print("{client} is gone") }
}
```

demo/main.stet is a longer example. Build it with `stet build demo/main.stet -o tmp/demo`.

## Calls
A key can be anything that a Map can have as its key, if it can be copied and borrows nothing. A
tally shows only the keys whose count is above zero.

| Call | What it does | Time |
|-|-|-|
| `increment(key)` | Adds one, and returns the new count. | Constant |
| `decrement(key)` | Takes one, and returns the new count, or none if the key wasn't there. | Constant |
| `remove(key)` | Drops a key, and returns the count that it had, or none. | Constant |
| `count(key)` | Returns a key's count, or zero. | Constant |
| `size()`, `is_empty()` | Say how many keys there are. | Constant |
| `highest()`, `lowest()` | Return the extreme counts, or none if there are no keys. | Constant |
| `leaders()`, `laggards()` | Go through the keys at those counts. | Constant for each key |
| `ascending()`, `descending()` | Go through the buckets. Each has a `count`, a `size` and `keys()`. | Constant for each bucket |
| `keys_at(count)`, `size_at(count)` | Go through the keys at a count, or say how many there are. | Walks the buckets from the extreme whose count is nearer |
| `lower_all(amount = 1)` | Lowers every count, and returns the keys that ran out, lowest first. | Constant for each key returned |

- Tied keys always come in the order that they reached their count, from above or from below.
- The calls that go through keys or buckets return iterators, which borrow the tally. Use `first()`
  for one key, and `list()` for a copy of the keys that you can hold while you change the tally.
- If one key is far ahead of the rest, `keys_at` and `size_at` walk up from the lowest, even for the
  runners-up. To read the top few counts, use `descending()`.
- Passing a Str for a Text key copies it for the call. Passing a Text doesn't.
- The times are expected and amortized, as a Map's are. A tally keeps its memory when keys leave.
- A key that reaches zero isn't freed at once, even by `remove`, and stays for good if no new key
  comes. Now and then, a step up for a new key sweeps such keys out. So a tally holds at most twice
  as many keys as it has ever counted at once, plus 16.
- **That step pauses for as long as it takes to visit every key,** which is tens of milliseconds for
  a million. Sweeps go on in a tally that has stopped growing, for as long as new keys replace old
  ones. See Pauses, below.

## Speed
bench/server/main.stet opens and closes twenty million connections. It reads the extremes and the
first leader after every step, and now and then reads the buckets and lowers every count. These are
its times for each step, on a shared machine where they drift by a quarter.

| Server | Text keys | Int keys |
|-|-|-|
| A million clients, and two million connections open | 280 ns | 150 ns |
| A thousand clients, and five thousand connections open | 40 ns | 30 ns |

On the large server, about three quarters of that goes to waiting for memory, as the caller fetches
its key and the Map finds it. bench/main.stet times other sizes beside a plain Map, and keys that
never come back. Build either with `stet build FILE -o tmp/bench`.

### Pauses
If keys never come back, a steady tally is swept about once each time that they've all been
replaced. A sweep may shrink the Map's table, and then a later step pauses to grow it again. These
are the times of those two steps in bench/pauses/main.stet. In another run, the longest pause with a
million text keys was 70 ms.

| Keys counted | A sweep comes after | Sweep, Text keys | Sweep, Int keys | Growing again |
|-|-|-|-|-|
| 10,000 | every 10,000 new keys | 0.1 to 0.2 ms | 0.1 ms | Too short to see |
| 100,000 | every 100,000 | 2 to 3 ms | 1 to 2 ms | 0.4 to 1.4 ms |
| 1,000,000 | every million | 30 to 45 ms | 20 to 30 ms | 10 to 25 ms |

The pause depends on the keys that are held, including those at zero. So the first sweep after a
crowd has left is a long one, however few keys remain. Only a new key can cause either pause.

## What's proved
- A step changes its key's count by exactly one, but never below zero, and `remove` makes it zero.
  Every other key keeps its count and its place in line.
- Buckets come in count order, one for each count in use. None is empty, each has exactly the keys
  with its count, and its size is their number. So each key is in exactly one.
- `highest` and `lowest` are the true extremes. `leaders`, `laggards` and `keys_at` give exactly the
  keys at their count, once each, and `size_at` gives their number.
- A key that steps goes behind all those that it then ties with, and keys are listed in that order.
- `lower_all` returns exactly the keys that ran out, once each and in order. It lowers the rest by
  the amount, and keeps their order.
- `size` is the number of keys whose count is above zero, and `is_empty` is true if there are none.
- A tally holds at most twice as many keys as it has ever counted at once, plus 16. Keys at zero
  never keep a new one out of a full Map.
- No call hangs. Unless `amount` is negative, none panics before the tally has taken 2^63 - 1 steps
  up, or has counted 2^32 - 1 keys at once.

These limits on work are proved too:
- Apart from a sweep, a step or a `remove` looks at buckets and links at most ten times. Reading a
  count, the size, an extreme, or an iterator's next key or bucket takes at most four looks.
- `lower_all` takes at most four looks for each key that it returns, and four more. It never sweeps.
- `keys_at` and `size_at` take at most two looks for each count between theirs and the nearer
  extreme, and ten more.
- Only a step up for a new key sweeps, and it forgets every key at zero. Unless the Map is full,
  it waits until there's such a key for every 16 keys and buckets. A step adds one key at most, so
  the steps pay for the sweeps.

**Where the proofs stop.** They're checked for Text keys, and most for Int keys too. The buckets and
links don't depend on the key's type. They assume that std's Map and List are right, and that memory
doesn't run out. A look is one of the calls that src/work.stet lists. So the limits on work leave
out a sweep's own loops, what the Map does, copying a key, growing a list, and any loop in
src/ladder.stet or src/queues.stet that doesn't make those calls.

**Only tested:**
- That calls really take constant time. test/speed.stet times steps, reads and lowering beside 3,000
  buckets and 20,000 tied keys, after 3,000 other buckets have closed and 13,000 keys have left.
  tests/large.tests would run out of time if sweeps were too slow. The times and pauses above were
  measured by hand.
- That a program which imports the package can be released. slow/importer.sh releases and runs the
  example above, and every call with a key type of its own. It takes over a minute, so the gate
  doesn't run it. Run `sh slow/importer.sh` after any change to the code or its claims.

The tests also compare every call with a plain list, on all short runs and on long random ones, and
compare a server's load with a plain Map. They reach the sweep for a full Map with a small capacity.

**Checked at run time:** a negative `amount` panics, and so does a count that overflows, which takes
about 2^63 steps up. A tally has room for 2^32 - 1 keys, as a Map does. Near that limit, any new key
may cause a sweep. A program that says `must not panic` can't call `increment`, but one that says
`must only panic explicitly` can.

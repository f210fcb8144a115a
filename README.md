# tally
A counter for live tallies, such as open connections per client. It keeps one bucket for each count
in use and slides keys between neighboring buckets. So a step up or down takes constant expected
time, and so does reading the highest or the lowest count.

Add it to a project with `stet add PATH/TO/THIS/FOLDER counts/tally`, and then:

```stet
import counts/tally { Tally }

fn main() {
  var open = Tally<Text>.new()
  for client in ["ann", "bo", "ann", "cy", "bo", "ann"] { open.increment(client) }
  open.decrement("ann")

  // Bo comes first, having reached two before Ann came back down to it.
  for client in open.leaders() { Console.print(client) }

  // This prints "1 at 1" and "2 at 2".
  for bucket in open.ascending() { Console.print("{bucket.size} at {bucket.count}") }

  // Only Cy runs out.
  for client in open.lower_all() { Console.print("{client} is gone") }
}
```

demo/main.stet is a longer example. Build it with `stet build demo/main.stet -o tmp/demo`.

## Saving and restoring
Save a tally's standings, and give them to an empty tally as a batch. That tally then answers every
call as the original would, ties included.

```stet
import counts/tally { Tally }
import io
import json

fn main() {
  var sent = Tally<Text>.new()
  for (client, bytes) in [("ann", 1500), ("bo", 4000), ("ann", 2500)] { sent.raise(client, bytes) }
  io.save("sent.json", json.encode(sent.standings().list()))

  // After a restart, this fails if the file is damaged or has an amount that can't be applied.
  var restored = Tally<Text>.new()
  restored.raise_batch(json.decode<List<(Text, Int)>>(io.read("sent.json")))

  // This prints "bo 4000" and "ann 4000".
  for (client, bytes) in restored.standings() { Console.print("{client} {bytes}") }
}
```

## Calls
A key can be anything that a Map can have as its key, if it can be copied and borrows nothing. A
tally holds only the keys whose count is above zero.

| Call | What it does | Time |
|-|-|-|
| `increment(key)` | Adds one, and returns the new count. | Constant |
| `decrement(key)` | Takes one, and returns the new count, or none if the key wasn't there. | Constant |
| `raise(key, amount)` | Adds an amount, and returns the new count. It fails with `TooHigh` if that would pass 2^63 - 1. | Walks up to 32 buckets, or else searches |
| `lower(key, amount)` | Takes an amount, and returns the new count, which is zero if the key ran out, or none if it wasn't there. | Walks up to 32 buckets, or else searches |
| `raise_batch(entries)` | Raises each `(key, amount)` as if in the list's order, or fails with `BadEntry`. | Sorts the entries, and walks the buckets once |
| `merge(other)` | Raises by a batch of another tally's standings. | Sorts the other's keys, and walks the buckets once |
| `remove(key)` | Drops a key, and returns the count that it had, or none. | Constant |
| `count(key)` | Returns a key's count, or zero. | Constant |
| `size()`, `is_empty()` | Say how many keys there are. | Constant |
| `highest()`, `lowest()` | Return the extreme counts, or none if there are no keys. | Constant |
| `leaders()`, `laggards()` | Go through the keys at those counts. | Constant for each key |
| `standings()` | Goes through each `(key, count)`, highest first. | Constant for each key |
| `ascending()`, `descending()` | Go through the buckets. Each has a `count`, a `size` and `keys()`. | Constant for each bucket |
| `keys_at(count)`, `size_at(count)` | Go through the keys at a count, or say how many there are. | Walks up to 32 buckets from the extreme whose count is nearer, or else searches |
| `lower_all(amount = 1)` | Lowers every count, and returns the keys that ran out, lowest first. | Constant for each key returned |
| `halve()` | Halves every count, rounding down, and returns the keys that ran out, which are those that were at one. | Constant for each key in the tally, whatever its count |

- Tied keys always come in the order that they reached their count, from above or from below.
- Halving lets old counts fade, and keeps the order of the standings. So when 7 and 6 both become 3,
  the keys that had 7 come first. It's never refused and never panics.
- An amount leaves the tally as that many steps would, so an amount of zero changes nothing.
- A count can be up to 2^63 - 1. A raise, batch or merge that would pass that is refused, and so is
  a batch with a negative amount. A refusal changes nothing. `BadEntry` has the `position` of the
  first entry that can't be applied, from 0, and its `reason`, which is `:too_high` or `:negative`.
- The calls that go through keys or buckets return iterators, which borrow the tally. Use `first()`
  for one key, and `list()` for a copy that you can hold while you change the tally.
- A search uses an index of the counts. Its time doesn't depend on how far the key moves, and grows
  only with the logarithm of the number of buckets that the tally has ever opened. Keeping the index
  up takes constant time for each bucket that opens or closes, and about 8 bytes for each.
- A batch or a merge walks, and doesn't search. So for a few entries among many buckets, `raise` is
  quicker.
- Passing a Str for a Text key copies it for the call. Passing a Text doesn't.
- The times are expected, as a Map's are, and hold for each single call. The exception is that a
  call may pause to grow the tally's tables, when it holds more keys or buckets than it ever has.
  A copy counts as a new tally. It starts with no spare room, even if its original once held more.
- A key is freed by the call in which it leaves, and the tables keep their size. The list that
  `lower_all` or `halve` returns is yours.

## Speed
bench/server/main.stet opens and closes twenty million connections. It reads the extremes and the
first leader after every step, and now and then reads the buckets and lowers every count. These are
its times for each step, on a shared machine where they drift by a quarter.

| Server | Text keys | Int keys |
|-|-|-|
| A million clients, and two million connections open | 460 ns | 250 ns |
| A thousand clients, and five thousand connections open | 50 ns | 40 ns |

bench/main.stet times other sizes beside a plain Map, and keys that never come back. There, lowering
takes about 70 ns for each key that runs out of a hundred thousand, and 200 ns out of a million.

bench/pauses/main.stet replaces a million text keys, five million times. The longest replacement
takes 0.2 to 0.7 ms, and test/step_pauses.stet finds no slow step that recurs from run to run. Build a
benchmark with `stet build FILE -o tmp/bench`.

A raise that passes many buckets takes about 0.4 µs among 10,000 of them, 1.3 µs among 100,000 and
2 to 4 µs among a million, as bench/large/main.stet shows. So raising 100,000 clients by the bytes
of a million responses takes under two seconds. test/batches.stet gives a batch of a million keys
with different counts, restores a copy and merges it in, which takes about a second in all.

Halving a million Int keys takes 30 to 65 ms in a tally that's in use, and has taken 100 to 150 ms
on a busy machine. It takes 5 to 15 ms only if one batch has just filled the tally.

A growing tally pauses each time that its tables double. With Text keys, that step takes 10 to 15 ms
at 2^20 keys, 25 to 45 ms at 2^21 and 70 to 130 ms at 2^22. A copy of a million keys pauses for 1 to
3 ms at its first new key. bench/large/main.stet times these pauses and the halvings.

## What's proved
- A step changes its key's count by exactly one, but never below zero, and `remove` makes it zero.
  Every other key keeps its count and its place in line.
- `raise` and `lower` change their key's count by exactly the amount, but never below zero, and
  leave every other key alone. An amount of zero changes nothing.
- A batch leaves the same counts and the same order of ties as raising each entry in turn.
- A merge adds the other tally's counts. Its keys go behind the rest of their ties, in the order of
  its standings.
- A raise, batch or merge is refused exactly when a count would pass 2^63 - 1, or a batch has a
  negative amount, and then it changes nothing. A refused batch gives its first bad entry. The
  position that a refused merge gives is only tested.
- The standings give each key once, with its count, highest first and with ties in order. Restoring
  an empty tally from them is never refused, and gives the same counts and the same order of ties.
  Saving them to a file and reading it back is only tested.
- Buckets come in count order, one for each count in use. None is empty, each has exactly the keys
  with its count, and its size is their number. So each key is in exactly one.
- `highest` and `lowest` are the true extremes. `leaders`, `laggards` and `keys_at` give exactly the
  keys at their count, once each, and `size_at` gives their number.
- A key that steps, or is raised or lowered, goes behind all those that it then ties with, and keys
  are listed in that order.
- `lower_all` returns exactly the keys that ran out, once each, lowest first and with ties in order.
  It lowers the rest by the amount, and keeps their order.
- `halve` makes every count exactly half of what it was, rounded down, and returns exactly the keys
  that ran out, once each and in order. The rest keep their order in the standings. It never panics,
  even in a tally that's full.
- `size` is the number of keys whose count is above zero, and `is_empty` is true if there are none.
- A tally holds exactly the keys whose count is above zero. It has room for no more buckets than the
  most keys that it has counted at once.
- No call hangs. None panics, unless `amount` is negative, a key steps up from 2^63 - 1, or the
  tally has counted 2^32 - 1 keys at once. A batch or a merge is only proved not to panic if the
  tally's keys and the entries together number fewer than that.

These limits on work are proved too. They count *looks*, each of which reads one bucket, or one
key's place in its bucket.
- Every step and every `remove` takes at most ten looks. Reading a count, the size, an extreme, or
  an iterator's next key or bucket takes at most four, and the next of the standings at most five.
- `raise` and `lower` take at most two looks for each bucket between the old count and the new one,
  and ten more.
- A batch takes at most two looks for each of the tally's buckets, and ten for each entry. A merge
  that isn't refused takes two for each bucket, fifteen for each of the other's keys, and six more.
- `lower_all` takes at most four looks for each key that it returns, and four more.
- `halve` takes at most five looks for each key that the tally had, and four more.
- `keys_at` and `size_at` take at most two looks for each bucket between their count and the
  extreme whose count is nearer, and ten more.
- Those two, `raise` and `lower` search the index at most once, and not at all if they pass 32
  buckets or fewer.
- The index's work isn't counted in looks, and has limits of its own. A search reads at most 160
  counts. Opening or closing a bucket passes at most 46 others to regroup them, and makes at most
  eight repairs to the index's tree.
- `remove` never allocates, so it never stops to grow a table.

**Where the proofs stop.** The proofs are checked for Text keys, and most for Int keys too, though
the code for buckets is the same for every type of key. They assume that std's Map, List and sort
are right, and that memory doesn't run out.

It isn't proved that a search finds the right bucket. Its answer is checked on every call, and if it
were wrong, the call would walk instead. So a fault in the index could cost time, but couldn't
change an answer.

A limit on looks isn't a limit on time. Only the calls that src/work.stet lists count as looks. That
leaves out finding a key in the Map, sorting a batch, copying or freeing a key, growing a list, and
any loop that doesn't make those calls.

**Only tested:**
- That calls really take constant time. test/speed.stet times steps, reads and lowering beside 3,000
  buckets and 20,000 tied keys, after 3,000 other buckets have closed and 13,000 keys have left.
  It also times near and far raises and lowerings, finding a count below a far leader, and small
  batches and merges. The times above were measured by hand.
- That a far raise or lowering is quick. test/far_raise_loads.stet gives six loads of up to a million calls
  ten seconds each. test/far_raise_pauses.stet times single calls among 100,000 buckets that were filled in six
  orders, and then halved, lowered, restored, merged, drained and replaced. The tests in src/ check
  that a search finds what a walk does, and that the index stays shallow.
- That a large batch or merge is quick. test/batches.stet has to take under ten seconds.
- That a large halving is quick. test/halving.stet halves a million keys once, and then halves
  another million from the largest counts down to nothing. Each has to take under ten seconds.
- That no step pauses in a tally that has stopped growing. test/step_pauses.stet times each one while a
  million keys are replaced, and while smaller tallies drain and fill again.
- That a key's memory is really freed. test/memory.stet fills and empties 15 tallies, each with
  40 MB of keys, and has to stay under 100 MB. It peaks at 60 MB.
- That a program which imports the package can be released. test/importer.sh releases and runs the
  examples above, on a copy of the package without the `must` lines in src/. slow/importer.sh adds
  the whole package, and also makes every call with a key type of its own. It takes over a minute,
  so the gate doesn't run it. Run `sh slow/importer.sh` after any change to the code or its claims.

The tests also compare every call with a plain list, on all short runs and on long random ones, and
compare a server's load with a plain Map. The plain list takes an amount one step at a time.

**Checked at run time:** a negative `amount` panics in `raise`, `lower` and `lower_all`, and so does
a step up from 2^63 - 1. A tally has room for 2^32 - 1 keys, as a Map does, and a call that adds one
more panics.

**Code that says `must not panic`** can't rely on these proofs. Its release rejects every call on a
tally that it's given, except `size` and `is_empty`, even those that are proved never to panic, such
as `count` and `halve`. Say `must only panic explicitly` instead.

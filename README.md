# tally
This package counts things that keep changing, such as each client's open connections, and can say
at any moment who has the most and who has the fewest. A step up or down takes constant expected
time, and so does reading the highest or the lowest count.

A *tally* has a count for each of its *keys*, and holds only those whose count is above zero. It
keeps one *bucket* for each count in use, and slides keys between neighboring buckets. A key can be
anything that a Map can have as its key, if it can be copied and borrows nothing.

## Counting
Add the package to your project, such as a new one from `stet new DIR tool`:

```sh
stet add PATH/TO/THIS/FOLDER counts/tally
```

Then put this in src/main.stet, and run it with `stet run`:

```stet
import counts/tally { Tally }

fn main() {
  var open = Tally<Text>.new()
  for client in ["ann", "bo", "ann", "cy", "bo", "ann"] { open.increment(client) }
  open.decrement("ann")

  // Bo comes first, having reached two before Ann came back down to it.
  for client in open.leaders() { Console.print(client) }

  // This prints "1 at 1" and "2 at 2".
  for bucket in open.ascending() { Console.print("{bucket.size} at {bucket.count}") }

  // Only Cy runs out.
  for client in open.lower_all() { Console.print("{client} is gone") }
}
```

It prints `bo`, `ann`, `1 at 1`, `2 at 2` and `cy is gone`. For a longer example, run
`stet run demo/main.stet` in this folder.

## Saving and restoring
A tally's *standings* are its keys and their counts, from the highest down. Save those, and later
give them to an empty tally as a batch. That tally then answers every call as the original would,
ties included.

```stet
import counts/tally { Tally }
import io
import json

fn main() {
  var sent = Tally<Text>.new()
  for (client, bytes) in [("ann", 1500), ("bo", 4000), ("ann", 2500)] { sent.raise(client, bytes) }
  io.save("sent.json", json.encode(sent.standings().list()))

  // After a restart, this fails if the file is damaged or has an amount that can't be applied.
  var restored = Tally<Text>.new()
  restored.raise_batch(json.decode<List<(Text, Int)>>(io.read("sent.json")))

  // This prints "bo 4000" and "ann 4000".
  for (client, bytes) in restored.standings() { Console.print("{client} {bytes}") }
}
```

A new tool isn't allowed to write any file, so this won't build until you allow it. With the example
in src/main.stet, the first command here adds `may edit sent.json` to your package.stet:

```sh
stet needs src/main.stet --fix
stet run
```

## Calls
The times in these tables are expected, as a Map's are, and hold for each single call.
[Speed](#speed) says what a walk and a search cost, and when a call may pause.

### Changing one key
| Call | What it does | Time |
|-|-|-|
| `increment(key)` | Adds one, and returns the new count. | Constant |
| `decrement(key)` | Takes one, and returns the new count. If the key wasn't there, it changes nothing and returns none. | Constant |
| `raise(key, amount)` | Adds an amount, and returns the new count, or fails with `TooHigh`. | Walks up to 32 buckets, or else searches |
| `lower(key, amount)` | Takes an amount, and returns the new count, which is zero if the key ran out, or none if it wasn't there. | Walks up to 32 buckets, or else searches |
| `remove(key)` | Drops a key, and returns the count that it had, or none. | Constant |

An amount leaves the tally as that many steps would, so an amount of zero changes nothing.

### Changing many keys
| Call | What it does | Time |
|-|-|-|
| `raise_batch(entries)` | Raises each `(key, amount)` as if in the list's order, or fails with `BadEntry`. | Sorts the entries, and walks the buckets once |
| `merge(other)` | Raises by a batch of another tally's standings. | Sorts the other's keys, and walks the buckets once |
| `lower_all(amount = 1)` | Lowers every count, and returns the keys that ran out by reaching or passing zero, lowest first. | Constant for each key returned |
| `halve()` | Halves every count, rounding down, so that old counts fade. It returns the keys that ran out, which are those that were at one. | Constant for each key in the tally, whatever its count |

The list that `lower_all` or `halve` returns is yours to keep.

### Reading
| Call | What it does | Time |
|-|-|-|
| `count(key)` | Returns a key's count, or zero. | Constant |
| `size()`, `is_empty()` | Say how many keys there are. | Constant |
| `highest()`, `lowest()` | Return the extreme counts, or none if there are no keys. | Constant |
| `leaders()`, `laggards()` | Go through the keys at those counts. | Constant for each key |
| `standings()` | Goes through each `(key, count)`, highest first. | Constant for each key |
| `ascending()`, `descending()` | Go through the buckets. Each has a `count`, a `size` and `keys()`. | Constant for each bucket |
| `keys_at(count)`, `size_at(count)` | Go through the keys at a count, or say how many there are. | Walks up to 32 buckets from the extreme whose count is nearer, or else searches |

The calls that go through keys or buckets return iterators, which borrow the tally. Use `first()`
for one key, and `list()` for a copy that you can hold while you change the tally.

### Who comes first in a tie
Tied keys come in the order that they reached their count, from above or from below. Lowering all
counts doesn't change that order. Halving keeps the order of the standings, so when 7 and 6 both
become 3, the keys that had 7 come first.

### When a call is refused, or panics
A count can be up to 2^63 - 1. A raise, batch or merge that would pass that is refused, and so is a
batch with a negative amount. A refusal changes nothing. `BadEntry` has the `position` of the first
entry that can't be applied, from 0, and its `reason`, which is `:too_high` or `:negative`. Halving
is never refused and never panics.

Three things are checked at run time, and cause a panic:
- The `amount` that's given to `raise`, `lower` or `lower_all` is negative.
- A key steps up from 2^63 - 1.
- A step, raise, batch or merge adds a key to a tally that has 2^32 - 1, which is a Map's limit too.

If your code says `must not panic`, its release rejects every call on a tally that it's given,
except `size` and `is_empty`. That includes calls that are proved never to panic, such as `count`
and `halve`. Say `must only panic explicitly` instead.

## Speed
These times were measured by hand, on a shared machine where they drift by a quarter. Build a
benchmark with `stet build FILE -o tmp/bench`.

### Steps
bench/server/main.stet opens and closes twenty million connections. It reads the extremes and the
first leader after every step, and now and then reads the buckets and lowers every count. These are
its times for each step.

| Server | Text keys | Int keys |
|-|-|-|
| A million clients, and two million connections open | 460 ns | 250 ns |
| A thousand clients, and five thousand connections open | 50 ns | 40 ns |

bench/main.stet times other sizes beside a plain Map, and keys that never come back. If your keys
are Text, pass a Text where you have one, since a Str is copied for the call.

### Large amounts and batches
A call that would pass more than 32 buckets searches an index of the counts. A search's time doesn't
depend on how far the key moves, and grows only with the logarithm of the number of buckets that the
tally has ever opened. Keeping the index up takes constant time for each bucket that opens or
closes, and about 8 bytes for each.

A raise that passes many buckets takes about 0.4 µs among 10,000 of them, 1.3 µs among 100,000 and
2 to 4 µs among a million, as bench/large/main.stet shows. So raising 100,000 clients by the bytes
of a million responses takes under two seconds.

A batch or a merge walks, and doesn't search. So for a few entries among many buckets, `raise` is
quicker. Giving a batch of a million keys with different counts, restoring a copy and merging it in
takes about a second in all.

### Lowering and halving every count
In bench/main.stet, lowering takes about 70 ns for each key that runs out of a hundred thousand, and
200 ns out of a million.

In bench/large/main.stet, halving a million Int keys takes 30 to 65 ms in a tally that's in use, and
has taken 100 to 150 ms on a busy machine. It takes 5 to 15 ms only if one batch has just filled the
tally.

### Pauses and memory
A call may pause to grow the tally's tables, but only when it holds more keys or buckets than it
ever has. That happens each time that the tables double. With Text keys, that step takes 10 to 15 ms
at 2^20 keys, 25 to 45 ms at 2^21 and 70 to 130 ms at 2^22.

A copy counts as a new tally. It starts with no spare room, even if its original once held more. So
a copy of a million keys pauses for 1 to 3 ms at its first new key. bench/large/main.stet times both
kinds of pause.

A tally that has stopped growing doesn't pause. bench/pauses/main.stet replaces a million text keys,
five million times, and the longest replacement takes 0.2 to 0.7 ms. A key is freed by the call in
which it leaves, and the tables keep their size.

## What's proved
The proofs cover a tally's counts, its reads, the order of its ties, when its calls fail, and how
much work they do. Real time and real memory are [only tested](#whats-only-tested).

### Each change leaves the right counts
- A step changes its key's count by exactly one, and `raise` and `lower` by exactly the amount, but
  never below zero. `remove` makes it zero. Every other key keeps its count and its place in line,
  and an amount of zero changes nothing.
- A batch leaves the same counts and the same order of ties as raising each entry in turn. A merge
  adds the other tally's counts.
- `lower_all` lowers every count by the amount, and `halve` makes each exactly half of what it was,
  rounded down. Both return exactly the keys that ran out, once each, lowest first and with ties in
  order.
- A tally holds exactly the keys whose count is above zero. It has room for no more buckets than the
  most keys that it has counted at once.

### Each read gives the right answer
- `size` is the number of keys whose count is above zero, and `is_empty` is true if there are none.
- `highest` and `lowest` are the true extremes. `leaders`, `laggards` and `keys_at` give exactly the
  keys at their count, once each, and `size_at` gives their number.
- Buckets come in count order, one for each count in use. None is empty, each has exactly the keys
  with its count, and its size is their number. So each key is in exactly one.
- The standings give each key once, with its count, highest first and with ties in order. Restoring
  an empty tally from them is never refused, and gives the same counts and the same order of ties.

### Ties stay in order
- A key that steps, or is raised or lowered, goes behind all those that it then ties with, and keys
  are listed in that order.
- A merge's keys go behind the rest of their ties, in the order of the other tally's standings.
- The keys that outlast `lower_all` or `halve` keep their order in the standings.

### Calls fail only as described
- A raise, batch or merge is refused exactly when a count would pass 2^63 - 1, or a batch has a
  negative amount, and then it changes nothing. A refused batch gives its first bad entry.
- No call hangs. None panics, unless `amount` is negative, a key steps up from 2^63 - 1, or the
  tally has counted 2^32 - 1 keys at once. `halve` never panics, even then. A batch or a merge is
  only proved not to panic if the tally's keys and the entries together number fewer than that.

### Each call's work is limited
These limits count *looks*, each of which reads one bucket, or one key's place in its bucket.

| Call | The most looks that it takes |
|-|-|
| A step, or `remove` | Ten |
| Reading a count, the size, an extreme, or an iterator's next key or bucket | Four |
| Reading the next of the standings | Five |
| `raise`, `lower` | Two for each bucket between the old count and the new one, and ten more |
| `keys_at`, `size_at` | Two for each bucket between their count and the extreme whose count is nearer, and ten more |
| `raise_batch` | Two for each of the tally's buckets, and ten for each entry |
| `merge`, if it isn't refused | Two for each of the tally's buckets, fifteen for each of the other's keys, and six more |
| `lower_all` | Four for each key that it returns, and four more |
| `halve` | Five for each key that the tally had, and four more |

`raise`, `lower`, `keys_at` and `size_at` search the index at most once, and not at all if they pass
32 buckets or fewer. The index's work isn't counted in looks, and has limits of its own. A search
reads at most 160 counts. Opening or closing a bucket passes at most 46 others to regroup them, and
makes at most eight repairs to the index's tree.

`remove` never allocates, so it never stops to grow a table.

### Where the proofs stop
The proofs are checked for Text keys, and most for Int keys too, though the code for buckets is the
same for every type of key. They assume that std's Map, List and sort are right, and that memory
doesn't run out.

It isn't proved that a search finds the right bucket. Its answer is checked on every call, and if it
were wrong, the call would walk instead. So a fault in the index could cost time, but couldn't
change an answer.

A limit on looks isn't a limit on time. Only the calls that src/work.stet lists count as looks. That
leaves out finding a key in the Map, sorting a batch, copying or freeing a key, growing a list, and
any loop that doesn't make those calls.

## What's only tested
Run the tests with `stet test --scripts`, and the proofs with `stet prove`.

### Answers
The position that a refused merge gives is only tested, and so is saving the standings to a file and
reading them back. The tests in src/ check that a search finds what a walk does, and that the index
stays shallow.

Beside the proofs, the tests compare every call with a plain list, on all short runs and on long
random ones. That list takes an amount one step at a time. They also compare a server's load with a
plain Map.

### Time
- **Calls take constant time.** test/speed.stet times steps, reads and lowering beside 3,000 buckets
  and 20,000 tied keys, after 3,000 other buckets have closed and 13,000 keys have left. It also
  times near and far raises and lowerings, finding a count below a far leader, and small batches and
  merges.
- **No step pauses in a tally that has stopped growing.** test/step_pauses.stet times each one while
  a million keys are replaced, and while smaller tallies drain and fill again. It finds no slow step
  that recurs from run to run.
- **A far raise or lowering is quick.** test/far_raise_loads.stet gives six loads of up to a million
  calls ten seconds each. test/far_raise_pauses.stet times single calls among 100,000 buckets that
  were filled in six orders, and then halved, lowered, restored, merged, drained and replaced.
- **A large batch or merge is quick.** test/batches.stet has ten seconds for a batch, a restore and
  a merge of a million keys.
- **A large halving is quick.** test/halving.stet halves a million keys once, and then halves
  another million from the largest counts down to nothing. Each has to take under ten seconds.

### Memory
A key's memory is really freed when it leaves. test/memory.stet fills and empties 15 tallies, each
with 40 MB of keys, and has to stay under 100 MB. It peaks at 60 MB.

### Importing the package
A program that imports the package can be released. test/importer.sh releases and runs the two
examples above, on a copy of the package without the `must` lines in src/. slow/importer.sh adds the
whole package, and also makes every call with a key type of its own. It takes over a minute, so
`stet test` leaves it out. Run `sh slow/importer.sh` after any change to the code or its claims.

# Reviews
The owner has settled all five questions below. NOTES.md and README.md have the outcome.

## 2027-01-08, at b08e774
No bug was found.

**What was tried,** through callers that aren't committed:
- 3.8 million random calls of every kind, each compared with a plain list. They had many ties,
  amounts near 2^62 and 2^63, refused batches and merges, merging a tally into itself, restoring in
  mid-run, and halving after lowering. The keys were of eight types, with empty and odd text.
- Saving odd text and the largest counts as JSON, and restoring from files that were empty, cut
  short, written twice or out of range. Each bad file was refused.
- A million keys, with counts that were sorted, reversed, tied and random, and with keys that differ
  only in their high bits. No batch, merge, halving or lowering took over 0.3 s.
- Changing a key that was just read from the tally's own leaders or standings, which stays quick.
- The panics that README.md lists, except the one at 2^32 - 1 keys, which needs too much memory.
- The demo, the five timed or measured programs in test/, and slow/importer.sh. All passed.

### For the owner to decide
1. **Counting bytes one response at a time is slow with many clients.** A million responses of 200
   bytes to 1 MB, each given to `raise`, with a halving after every 100,000, took 1.8 s for 10,000
   clients and 76 s for 100,000. As ten batches, the second load took 0.2 s, and left the same
   standings. For a shorter case, raise each key i from 0 to 99,999 by 1 + (7919 × i mod 1,000,000).
   That took 12 s, or 11 ms as a batch, and twice the keys take about five times as long. Small
   batches don't help: among a million buckets, a batch that raises the leader by one takes 2 ms.
   NOTES.md's rule 13 allows all of this, and you've ruled out an index of counts. But halving is
   meant for just this load. Is it still acceptable at that many clients?
2. **Code under `must not panic` can hardly use a tally at all.** You accepted that for `increment`,
   which is the only exception that NOTES.md gives to rule 8. In a program that adds the package,
   put this in a module that says `must not panic`, and call it from `main`:
   `pub fn fade(edit tally: Tally<Text>) { _ = tally.halve() }`. The release fails with "`halve` may
   panic", though the package proves that it never does. The same goes for `count`, `highest` and
   every other call on a tally that's passed in, except `size` and `is_empty`. Should the exception
   cover those too, or should such code be able to read and halve a tally?
3. **The proved limit on `keys_at` and `size_at` says little when counts are large.** It allows two
   looks for each whole number between their count and the nearer extreme, whether or not a key has
   it. With three keys at 1, 2^40 and 2^41, that's about 2^41 looks for the middle one. The code
   only walks the buckets, so nobody is hurt today. Should the limit be in buckets, as `raise`'s is?

## 2027-01-08, second review, at 4232792
No bug was found. This review looked where the first didn't, whose three questions are still open.

**What was tried,** through callers that aren't committed:
- Half a million keys at a time in 21 shapes, many chosen to collide in a weak hash: equal pairs,
  IPv6 addresses, long texts that differ in the middle, padded records, trees and nested lists. The
  counts were right, and no replacement took over 0.4 ms. Keys of `none` and `()` work too, and a
  key type with its own `equals` is refused when it's built.
- Tallies with a past. Three million replacements in a copied, a restored and a halved tally of a
  million keys had no pause over 0.6 ms. One that's drained from a million keys is quick to use.
- Callers that might copy a large tally unawares: one in a Map, a List or a record, an iterator
  used twice, and a change made while holding a bucket. All were quick.
- Four cores stepping one locked tally, and merging their own into it. No count was lost.
- JavaScript and Wasm builds, on tally.tests and on 60,000 random calls beside a plain list, with
  amounts near 2^53 and 2^63. They agree with the native build.
- Saving and restoring five million keys, and keys that are bytes, large u64s, optionals, records
  and times. A refused merge of a million keys gave the right position, and changed nothing.
- Importers that say `must only panic explicitly`, as README.md advises, with eight key types, and
  one with claims of its own about a tally. All were released, and `stet prove deps` passes.
- The server benchmark, now and from before amounts and before halving were added. Its answers are
  the same, and it's no slower.

Not tried: the panic at 2^32 - 1 keys, which needs too much memory.

### For the owner to decide
1. **Halving a tally that's in use takes several times as long as README.md says.** It gives 5 to
   15 ms for a million Int keys, and a tally just filled by one batch did take 5 to 10 ms. But give
   each key from 0 to 999,999 a random amount of 200 to a million in a batch, halve, and repeat. The
   second to sixth halvings took 40 to 77 ms each, though no key ran out. After ten million steps up
   on random keys below a million, the first four took 24 to 115 ms. Rule 16 allows this, but it
   comes at every halving, and you've had a recurring pause of 44 ms in a step removed. Is it
   acceptable here? If so, README.md should give this time.
2. **README.md doesn't say how long a growing tally pauses.** Stepping up new Text keys, one step
   took 14 to 16 ms at 2^20 keys, 30 to 34 ms at 2^21 and 76 to 81 ms at 2^22. A copy also pauses
   below its original's peak: step up a million Text keys, remove a thousand, copy the tally, and
   step up a new key in each. That took 0.002 ms in the original, and 1 to 2 ms in the copy. You've
   allowed pauses for growth, and each of these comes once. Should README.md give their length, and
   say that a copy starts with no spare room?

# Reviews

## 2027-01-08, at b08e774
No bug was found.

**What was tried,** through callers that aren't committed:
- 3.8 million random calls of every kind, each compared with a plain list. They had many ties,
  amounts near 2^62 and 2^63, refused batches and merges, merging a tally into itself, restoring in
  mid-run, and halving after lowering. The keys were of eight types, with empty and odd text.
- Saving odd text and the largest counts as JSON, and restoring from files that were empty, cut
  short, written twice or out of range. Each bad file was refused.
- A million keys, with counts that were sorted, reversed, tied and random, and with keys that differ
  only in their high bits. No batch, merge, halving or lowering took over 0.3 s.
- Changing a key that was just read from the tally's own leaders or standings, which stays quick.
- The panics that README.md lists, except the one at 2^32 - 1 keys, which needs too much memory.
- The demo, the five timed or measured programs in test/, and slow/importer.sh. All passed.

### For the owner to decide
1. **Counting bytes one response at a time is slow with many clients.** A million responses of 200
   bytes to 1 MB, each given to `raise`, with a halving after every 100,000, took 1.8 s for 10,000
   clients and 76 s for 100,000. As ten batches, the second load took 0.2 s, and left the same
   standings. For a shorter case, raise each key i from 0 to 99,999 by 1 + (7919 × i mod 1,000,000).
   That took 12 s, or 11 ms as a batch, and twice the keys take about five times as long. Small
   batches don't help: among a million buckets, a batch that raises the leader by one takes 2 ms.
   NOTES.md's rule 13 allows all of this, and you've ruled out an index of counts. But halving is
   meant for just this load. Is it still acceptable at that many clients?
2. **Code under `must not panic` can hardly use a tally at all.** You accepted that for `increment`,
   which is the only exception that NOTES.md gives to rule 8. In a program that adds the package,
   put this in a module that says `must not panic`, and call it from `main`:
   `pub fn fade(edit tally: Tally<Text>) { _ = tally.halve() }`. The release fails with "`halve` may
   panic", though the package proves that it never does. The same goes for `count`, `highest` and
   every other call on a tally that's passed in, except `size` and `is_empty`. Should the exception
   cover those too, or should such code be able to read and halve a tally?
3. **The proved limit on `keys_at` and `size_at` says little when counts are large.** It allows two
   looks for each whole number between their count and the nearer extreme, whether or not a key has
   it. With three keys at 1, 2^40 and 2^41, that's about 2^41 looks for the middle one. The code
   only walks the buckets, so nobody is hurt today. Should the limit be in buckets, as `raise`'s is?

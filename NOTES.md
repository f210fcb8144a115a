# Notes

## Open questions about the spec
None.

## Rules that must always hold
1. **Steps and amounts.** A step changes that key's count by exactly one, and nobody else's. Raising
   or lowering a key by an amount leaves the tally as that many steps would. A batch leaves it as
   raising each entry in the list's order would, and a merge is a batch of the other's standings.
2. **Keys.** A tally holds exactly the keys whose count is above zero, and each is in exactly one
   bucket. A key's own memory is freed by the call in which it leaves, though the tally's tables may
   keep their size.
3. **Buckets.** They are in count order, one for each count in use, and none is empty. So the
   highest and the lowest are the true extremes.
4. **Ties.** Among tied keys, the one that reached the count first comes first, whichever other keys
   have left. Keys that a halving brings to one count reach it together, and those that had more
   stay ahead, so halving never changes the order of the standings.
5. **Running out.** Lowering all counts and halving each return exactly the keys that ran out.
   Halving makes every count exactly half of what it was, rounded down.
6. **The largest count.** Any count up to 2^63 - 1 can be held, however much has been raised and
   lowered before. A step up panics on overflow only if that key's count is already 2^63 - 1.
7. **Refusals.** A raise, batch or merge happens exactly and in full, or is refused and changes
   nothing. It's refused only if a count would pass 2^63 - 1, or a batch has a negative amount.
   Halving is never refused and never panics.
8. **Restoring.** A tally restored from its standings answers every later call as the original
   would, ties included.
9. **Time.**
   - A step, a `remove`, and reading the highest or the lowest each take constant expected time, and
     none may visit every key, however rarely. The one exception is that storage may grow when the
     tally holds more keys or more buckets than it ever has. A copy counts as a new tally.
   - The time to raise or lower a key doesn't grow in proportion to the buckets that it passes,
     whatever order the keys came in and whatever has happened to the tally. One that passes few
     buckets takes only a few looks. A batch or a merge takes about as long as sorting its entries,
     plus one walk through the buckets. None of these visits a key that it doesn't name.
   - Lowering all counts visits only the keys that run out, and the standings take constant time for
     each key read.
   - Halving, and finding the keys at a count or their number, take no longer because the counts are
     large or far apart. Halving's time may grow with the number of keys.
10. **Importers.** A program that imports the package can be released. The exception is code under
    `must not panic`, which may be refused for any call on a tally that it's given, other than
    `size` and `is_empty`.

## Other rules
- A key that leaves and comes back starts from zero, and goes to the end of the line.
- Nobody is at a count of zero or below, so `keys_at` and `size_at` find no keys there.
- Lowering a key that isn't counted returns none even by zero, and a negative amount still panics.
- In a batch, a key's place among its ties comes from its last entry with an amount above zero.
- The position that a refused merge gives is in the other tally's standings.
- A tally can be merged into itself, which doubles every count.

# Notes

## Open questions about the spec
None.

## Rules that must always hold
1. A step changes that key's count by exactly one, and nobody else's.
2. Each key with a count above zero is in exactly one bucket, and no other key is in any.
3. Buckets are in count order, one for each count in use, and none is empty. So the highest and the
   lowest are the true extremes.
4. Among tied keys, the one that reached the count first comes first, whichever other keys
   have left.
5. Lowering all counts returns exactly the keys that ran out, without visiting the others.
6. Reading the highest or the lowest takes constant expected time, and so does each single step or
   `remove`. None may visit every key, however rarely. The one exception is that storage may grow
   when the tally holds more keys or more buckets than it ever has. A copy counts as a new tally.
7. A tally holds exactly the keys whose count is above zero. A key's own memory is freed by the call
   in which it leaves, though the tally's tables may keep their size.
8. A program that imports the package can be released. The exception is code under `must not panic`,
   which may be refused for any call on a tally that it's given, other than `size` and `is_empty`.
9. Raising or lowering a key by an amount leaves the tally as that many steps would. A batch leaves
   it as raising each entry in the list's order would, and a merge is a batch of the other's
   standings.
10. A raise, batch or merge happens exactly and in full, or is refused and changes nothing. It's
    refused only if a count would pass 2^63 - 1, or a batch has a negative amount.
11. A tally restored from its standings answers every later call as the original would, ties
    included.
12. Any count up to 2^63 - 1 can be held, however much has been raised and lowered before. A step up
    panics on overflow only if that key's count is already 2^63 - 1.
13. The time to raise or lower a key doesn't grow in proportion to the buckets that it passes,
    whatever order the keys came in and whatever has happened to the tally. One that passes few
    buckets takes only a few looks. A batch or a merge takes about as long as sorting its entries,
    plus one walk through the buckets. None visits a key that it doesn't name. The standings take
    constant time for each key read.
14. Halving makes every count exactly half of what it was, rounded down, and returns exactly the
    keys that ran out.
15. Halving never changes the order of the standings. Keys that it brings to one count reach that
    count together, so rule 4 puts none of them first, and those that had more stay ahead.
16. Halving is never refused and never panics. Its time may grow with the number of keys, but not
    with the size of their counts.
17. Finding the keys at a count, or their number, takes no longer because the counts are large or
    far apart.

## Other rules
- `lower_all` lowers by one unless it's given another amount, and a key whose count would pass zero
  has run out. The list that it returns is the caller's.
- A step down for a key that isn't counted changes nothing, and returns none.
- Lowering all counts isn't a step, so it doesn't change the order of tied keys. A key that steps
  to their count afterward goes behind them.
- A key that leaves and comes back starts from zero, and goes to the end of the line.
- Nobody is at a count of zero or below, so `keys_at` and `size_at` find no keys there.
- Lowering a key that isn't counted returns none, even by zero. A negative amount still panics.
- In a batch, a key's place among its ties comes from its last entry with an amount above zero.
- A refused merge gives a position too, which is in the other tally's standings.
- A tally can be merged into itself, which doubles every count.
- A raise, batch or merge that passes the limit of 2^32 - 1 keys panics, as a step up does, and
  isn't refused.

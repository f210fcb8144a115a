# Notes

## Open questions about the spec
- **How far does "lower every count at once" go?** The spec gives no amount. `lower_all` lowers by
  one unless it's given another amount, and a key whose count would pass zero has run out too.
- **What does a step down do to a key that isn't counted?** Counts are never negative, so it changes
  nothing and returns none. It isn't a failure, since `lower_all` may have dropped the key.
- **Must finding a given count take constant time?** The spec asks that only of steps and extremes.
  So `keys_at` walks the buckets, and steps don't pay to keep an index of counts. With one key far
  ahead, finding the runners-up walks nearly all of them, which takes about 8 us for 3,000.
- **May a step visit every key, if that's rare?** "Constant expected time" is taken to be amortized,
  as a Map's is. So a step up for a new key sometimes sweeps out the keys at zero. Lowering
  never does. That step pauses for tens of milliseconds with a million keys, again and again if keys
  keep being replaced. If no step may pause like that, keys have to be freed as they leave, which
  makes the average step slower.
- **Must a key's memory be freed when it leaves?** The spec doesn't say. Only a sweep frees it, so a
  tally that gets no new keys keeps them all. After 100,000 keys of 2 KB are removed, it's empty and
  still holds 200 MB. The alternatives are to free keys as they leave, or a call that sweeps.

## Rules that must always hold
1. A step changes that key's count by exactly one, and nobody else's.
2. Each key with a count above zero is in exactly one bucket, and no other key is in any.
3. Buckets are in count order, one for each count in use, and none is empty. So the highest and the
   lowest are the true extremes.
4. Among tied keys, the one that reached the count first comes first.
5. Lowering all counts returns exactly the keys that ran out, without visiting the others.
6. A step, and reading the highest or the lowest, take constant expected time.
7. A tally holds at most twice as many keys as it has ever counted at once, plus 16.

## Other rules
- Lowering all counts isn't a step, so it doesn't change the order of tied keys. A key that steps
  to their count afterward goes behind them.
- A key at zero is in no answer. If it comes back, it starts at one, at the end of the line.
- Nobody is at a count of zero or below, so `keys_at` and `size_at` find no keys there.

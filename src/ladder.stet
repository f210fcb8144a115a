// The counts that are in use, in a doubly linked ring from the lowest to the highest.
//
// Each count has a bucket number, which stays the same until the bucket is closed. The ladder
// doesn't know what's in the buckets. An index has the open buckets in the same order, so that a
// far count can be found without a long walk.

must only panic explicitly

import ./index { Index }
import ./work { searches, visits }

pub type BucketId = u32

// The bucket that stands for a count of zero. It's always open and joins the two ends of the ring,
// so no link is ever missing.
pub const ground: BucketId = 0

// A walk this long takes about as long as a search of the index.
const longest_walk = 32

type Level = Int where it >= 0

// A rung's count is its level less the ground's, so raising the ground lowers every count. The
// ground can rise without end, so levels wrap around at 2^63, which is above every count.
pub type Rung { level: Level, pub readonly lower: BucketId, pub readonly higher: BucketId }

// The closed buckets form a stack that takes no memory of its own. Each one's `higher` leads to the
// one that closed before it, or else to the ground, and its `lower` leads to itself. `closed` lists
// them, for the proofs.
pub type Ladder {
  rungs: List<Rung>,
  pub readonly index: Index = Index.new(),
  last_closed: BucketId = ground,
  closed: ProofOnly<List<BucketId>> = proof_only([]),
} where rungs.size > 0

// Where a walk stopped, and whether that's the bucket that it was looking for.
data WalkEnd { bucket: BucketId, has_arrived: Bool }

pub fn Ladder.new() -> Ladder {
  claim result.is_valid() and result.capacity() == 1

  Ladder { rungs: [Rung { level: 0, lower: ground, higher: ground }] }
}

pub fn Ladder.count(self, bucket: BucketId) -> Int {
  proved require @is_valid() and @is_open(bucket)
  claim result == @count_of(bucket)

  height(@rungs, bucket)
}

// Returns the next bucket up. After the highest comes the ground, and after that the lowest.
pub fn Ladder.next_higher(self, bucket: BucketId) -> BucketId {
  proved require bucket < @capacity()

  @rungs[bucket].higher
}

// Returns the next bucket down. After the lowest comes the ground, and after that the highest.
pub fn Ladder.next_lower(self, bucket: BucketId) -> BucketId {
  proved require bucket < @capacity()

  @rungs[bucket].lower
}

// These return the ground if it's the only bucket.
pub fn Ladder.lowest(self) -> BucketId { @rungs[ground].higher }

pub fn Ladder.highest(self) -> BucketId { @rungs[ground].lower }

// Returns the bucket with exactly this count, or the ground if there's none. It starts from the end
// whose count is nearer.
pub fn Ladder.find_exact(self, count: Int) -> BucketId {
  proved require @is_valid()
  claim @is_open(result) and (result == ground or @count_of(result) == count)
  claim every bucket in 0..@capacity() {
    if @is_open(bucket) and @count_of(bucket) == count { result == bucket }
  }

  claim visits() <= 2 * @number_from_nearer_end(count) + 7
  claim searches() <= Int(@number_from_nearer_end(count) > longest_walk)

  (lowest, highest) = (@lowest(), @highest())
  (low, high) = (@count(lowest), @count(highest))
  if not low <= count <= high { return ground }
  bucket = @walk_or_search(count, if count - low <= high - count { lowest } else { highest })
  if @count(bucket) == count { bucket } else { ground }
}

// Returns the highest bucket whose count is no more than this one, which may be the ground. It
// walks there from `start`.
pub fn Ladder.walk_to(self, count: Int, start: BucketId) -> BucketId {
  proved require @is_valid() and @is_open(start) and count >= 0
  claim @is_at_or_below(result, count)
  claim visits() <= 2 * @number_between(@count_of(start), count) + 3

  @walk(count, start, limit: none).bucket
}

// Returns the same bucket as `walk_to`, but searches the index if it isn't near `start`.
pub fn Ladder.walk_or_search(self, count: Int, start: BucketId) -> BucketId {
  proved require @is_valid() and @is_open(start) and count >= 0
  claim @is_at_or_below(result, count)
  claim visits() <= 2 * @number_between(@count_of(start), count) + 4
  claim searches() <= Int(@number_between(@count_of(start), count) > longest_walk)

  WalkEnd { bucket, has_arrived } = @walk(count, start, limit: longest_walk)
  if has_arrived { return bucket }
  @search_for(count) else @walk_to(count, bucket)
}

// Walks toward the highest bucket whose count is no more than this one, but stops short if that
// would pass more buckets than the limit. It's inline so that a walk with no limit doesn't count.
inline fn Ladder.walk(self, count: Int, start: BucketId, limit: Size?) -> WalkEnd {
  proved require @is_valid() and @is_open(start) and count >= 0

  spec distance = @number_between(@count_of(start), count)
  claim if result.has_arrived {
    @is_at_or_below(result.bucket, count) and visits() <= 2 * distance + 3
  } else {
    limit is some(most)
      and distance > most
      and @is_open(result.bucket)
      and visits() <= 2 * (distance - @number_between(@count_of(result.bucket), count)) + 1
  }

  spec above_start = @number_above(@count_of(start))
  var bucket = start, passed = 0
  if @count(start) > count {
    loop {
      invariant @is_open(bucket) and count < @count_of(bucket) <= @count_of(start)
      invariant 0 <= passed <= @number_above(@count_of(bucket)) - above_start
      invariant visits() <= 2 * (@number_above(@count_of(bucket)) - above_start) + 1
      decreases @count_of(bucket)

      proof more_are_above(self, count, @count_of(bucket))
      if limit is some(most) {
        if passed >= most { return WalkEnd { bucket, has_arrived: false } }
        passed += 1
      }

      proof more_are_above(self, max(@count_of(@next_lower(bucket)), count), @count_of(bucket))
      bucket = @next_lower(bucket)
      if @count(bucket) <= count { return WalkEnd { bucket, has_arrived: true } }
    }
  }

  // Going up, it only knows that it has arrived once it has looked at the bucket beyond. So this
  // loop tests the limit after its look, and takes one more turn to pass as many buckets.
  loop {
    invariant @is_open(bucket) and @count_of(start) <= @count_of(bucket) <= count
    invariant 0 <= passed <= above_start - @number_above(@count_of(bucket))
    invariant visits() <= 2 * (above_start - @number_above(@count_of(bucket))) + 1
    decreases count - @count_of(bucket)

    higher = @next_higher(bucket)
    proof more_are_above(self, @count_of(bucket), count)
    if higher == ground or @count(higher) > count { return WalkEnd { bucket, has_arrived: true } }
    proof more_are_above(self, @count_of(bucket), @count_of(higher))
    proof more_are_above(self, @count_of(higher), count)
    bucket = higher
    if limit is some(most) {
      if passed >= most { return WalkEnd { bucket, has_arrived: false } }
      passed += 1
    }
  }
}

// Asks the index for the highest bucket whose count is no more than this one. The index isn't
// proved right, so its answer is checked. A fault there could only cost time.
fn Ladder.search_for(self, count: Int) -> BucketId? {
  proved require @is_valid() and count >= 0
  claim if result is some(bucket) { @is_at_or_below(bucket, count) }

  found = @index.search(@rungs, count)
  Rung { lower, higher, .. } = @rungs[found]
  is_right = (found == ground or lower != found)
    and height(@rungs, found) <= count
    and (higher == ground or height(@rungs, higher) > count)
  if is_right { found } else { none }
}

// Opens a bucket just above another, for a count that fits there. It reuses a closed bucket's
// number if there is one, and otherwise takes the next new number.
pub fn Ladder.open_above(edit self, lower: BucketId, count: Int) -> BucketId {
  proved require @is_valid()
    and @is_open(lower)
    and @fits_between(lower, count, @next_higher(lower))
  claim @is_valid() and @is_open(result) and @count_of(result) == count
  claim not (old self).is_open(result) and @keeps_all_but(old self, result)
  claim @capacity() == max(old @capacity(), result + 1) and result <= old @capacity()
  claim @capacity() == old @capacity() or @is_all_open()
  claim before too_many_keys() { (old self).is_full() }

  higher = @rungs[lower].higher
  rung = Rung { level: @level_for(count), lower, higher }
  var bucket = @last_closed
  if bucket == ground {
    bucket = BucketId.of(@rungs.size) else too_many_keys()
    @rungs.push(rung)
    @index.grow()
  } else {
    @last_closed = @rungs[bucket].higher
    @closed = proof_only(@closed[..@closed.size - 1])
    @rungs[bucket] = rung
  }

  @rungs[lower].higher = bucket
  @rungs[higher].lower = bucket
  @index.add(@rungs, bucket, lower)
  bucket
}

pub fn Ladder.close(edit self, bucket: BucketId) {
  proved require @is_valid() and @is_open(bucket) and bucket != ground
  claim @is_valid() and not @is_open(bucket)
  claim @keeps_all_but(old self, bucket) and @capacity() == old @capacity()

  Rung { lower, higher, .. } = @rungs[bucket]
  @rungs[lower].higher = higher
  @rungs[higher].lower = lower
  @rungs[bucket].lower = bucket
  @rungs[bucket].higher = @last_closed
  @last_closed = bucket
  @closed = proof_only(@closed + [bucket])
  @index.remove(@rungs, bucket, higher)
}

// Gives a bucket another count, which has to be between its neighbors' too.
pub fn Ladder.relabel(edit self, bucket: BucketId, count: Int) {
  proved require @is_valid() and @is_open(bucket) and bucket != ground
  proved require @fits_between(@next_lower(bucket), count, @next_higher(bucket))
  claim @is_valid() and @is_open(bucket) and @count_of(bucket) == count
  claim @keeps_all_but(old self, bucket) and @capacity() == old @capacity()

  @rungs[bucket].level = @level_for(count)
}

// Gives a bucket any count that isn't in use. `below` is the bucket that the count fits above,
// which may be this one.
pub fn Ladder.move(edit self, bucket: BucketId, count: Int, below: BucketId) {
  proved require @is_valid() and @is_open(bucket) and bucket != ground
  proved require @is_open(below) and @fits_between(below, count, @next_higher(below))
  claim @is_valid() and @is_open(bucket) and @count_of(bucket) == count
  claim @keeps_all_but(old self, bucket) and @capacity() == old @capacity()

  lower = if below == bucket { @next_lower(bucket) } else { below }
  if lower == @rungs[bucket].lower { return @relabel(bucket, count) }
  @close(bucket)
  _ = @open_above(lower, count)  // It takes the number that was closed last.
}

// Lowers every count by an amount that's less than the lowest of them.
pub fn Ladder.lower_all(edit self, amount: Int) {
  proved require @is_valid() and amount >= 0
  proved require @lowest() == ground or amount < @count_of(@lowest())
  claim @is_valid() and @capacity() == old @capacity()
  claim every bucket in 1..@capacity() {
    @is_open(bucket) == (old self).is_open(bucket)
      and if @is_open(bucket) { @count_of(bucket) == (old self).count_of(bucket) - amount }
  }

  @rungs[ground].level = @level_for(amount)
}

// How far a bucket's level is above the ground's. If the bucket is open, that's its count.
pub fn height(rungs: [Rung], bucket: BucketId) -> Int {
  proved require bucket < rungs.size

  (rungs[bucket].level - rungs[ground].level) & Int.max_value()
}

fn Ladder.level_for(self, count: Int) -> Level { (@rungs[ground].level +% count) & Int.max_value() }

// Each bucket has a key, so the buckets' numbers last as long as there's room for keys.
pub fn too_many_keys() -> never { panic("a tally can't hold 2^32 keys") }

// The claims are written in these terms.

// Every bucket's number is below this, whether it's open or closed.
pub spec fn Ladder.capacity(self) -> Int { @rungs.size }

pub spec fn Ladder.is_open(self, bucket: Int) -> Bool {
  0 <= bucket < @rungs.size and every other in @closed { other != bucket }
}

// Every bucket number has been used.
pub spec fn Ladder.is_full(self) -> Bool { @capacity() == 1 << 32 }

pub spec fn Ladder.is_all_open(self) -> Bool { @closed.is_empty() }

pub spec fn Ladder.count_of(self, bucket: Int) -> Int {
  if 0 <= bucket < @rungs.size { wrapped(@rungs[bucket].level - @rungs[ground].level) } else { 0 }
}

// How far one level is above another, given their difference.
spec fn wrapped(difference: Int) -> Int {
  if difference < 0 { difference + (1 << 63) } else { difference }
}

// How many buckets have a count above this one.
pub spec fn Ladder.number_above(self, count: Int) -> Int {
  range_list(0, 1 << 32).count(bucket => @is_open(bucket) and @count_of(bucket) > count)
}

// How many buckets are above the lower of two counts, and no higher than the other.
pub spec fn Ladder.number_between(self, a: Int, b: Int) -> Int {
  (@number_above(a) - @number_above(b)).abs()
}

// How many buckets are between a count and the end whose count is nearer, or zero if it's past one.
pub spec fn Ladder.number_from_nearer_end(self, count: Int) -> Int {
  (low, high) = (@count_of(@lowest()), @count_of(@highest()))
  if not low <= count <= high { return 0 }
  @number_between(if count - low <= high - count { low } else { high }, count)
}

pub spec fn Ladder.fits_between(self, lower: Int, count: Int, higher: Int) -> Bool {
  @count_of(lower) < count and (higher == ground or count < @count_of(higher))
}

// The bucket is the highest whose count is no more than this one.
pub spec fn Ladder.is_at_or_below(self, bucket: BucketId, count: Int) -> Bool {
  @is_open(bucket)
    and (@count_of(bucket) == count or @fits_between(bucket, count, @rungs[bucket].higher))
}

pub spec fn Ladder.keeps_all_but(self, before: Ladder, changed: Int) -> Bool {
  every bucket in 0..@capacity() {
    if bucket != changed {
      @is_open(bucket) == before.is_open(bucket) and @count_of(bucket) == before.count_of(bucket)
    }
  }
}

// The same buckets are above a count as were before.
pub spec fn Ladder.keeps_above(self, before: Ladder, count: Int) -> Bool {
  every bucket in 0..1 << 32 {
    (@is_open(bucket) and @count_of(bucket) > count)
      == (before.is_open(bucket) and before.count_of(bucket) > count)
  }
}

pub spec fn Ladder.is_valid(self) -> Bool {
  @is_open(ground)
    and @rungs.size <= 1 << 32
    and @index.capacity() == @rungs.size
    and (every bucket in @closed { bucket < @rungs.size and @rungs[bucket].lower == bucket })
    and @last_closed == @closed_before(@closed.size)
    and (every at, bucket in @closed { @rungs[bucket].higher == @closed_before(at) })
    and (every j in 0..@closed.size {
      every i in 0..j { @closed[i] != @closed[j] }
    })
    and (every bucket in 0..@rungs.size {
      if @is_open(bucket) { @is_linked(bucket) }
    })
    and every a in 0..@rungs.size {
      every b in 0..@rungs.size {
        if @is_open(a) and @is_open(b) { @are_in_order(a, b) }
      }
    }
}

spec fn Ladder.closed_before(self, at: Int) -> Int { @closed.get(at - 1) else ground }

// The bucket's neighbors link back to it, and its count is between theirs.
spec fn Ladder.is_linked(self, bucket: Int) -> Bool {
  Rung { lower, higher, .. } = @rungs.get(bucket) else return false
  @is_open(lower)
    and @rungs[lower].higher == bucket
    and @is_open(higher)
    and @rungs[higher].lower == bucket
    and (bucket == ground
      or (@count_of(bucket) > 0 and @fits_between(lower, @count_of(bucket), higher)))
}

// No two buckets have the same count, and no link passes over a bucket.
spec fn Ladder.are_in_order(self, a: Int, b: Int) -> Bool {
  Rung { higher, .. } = @rungs.get(a) else return false
  if @count_of(a) == @count_of(b) { return a == b }
  @count_of(a) > @count_of(b) or (higher != ground and @count_of(higher) <= @count_of(b))
}

pub proof fn more_are_above(ladder: Ladder, low: Int, high: Int) {
  require low <= high
  claim ladder.number_above(low) >= ladder.number_above(high)
  claim every bucket in 0..1 << 32 {
    if ladder.is_open(bucket) and low < ladder.count_of(bucket) <= high {
      ladder.number_above(low) > ladder.number_above(high)
    }
  }
}

pub proof fn as_many_are_above(ladder: Ladder, before: Ladder, count: Int) {
  claim if ladder.keeps_above(before, count) {
    ladder.number_above(count) == before.number_above(count)
  }
}

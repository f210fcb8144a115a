// The counts that are in use, in a doubly linked ring from the lowest to the highest.
//
// Each count has a bucket number, which stays the same until the bucket is closed. The ladder
// doesn't know what's in the buckets.

pub type BucketId = u32

// The bucket that stands for a count of zero. It's always open and joins the two ends of the ring,
// so no link is ever missing.
pub const ground: BucketId = 0

// A rung's count is its level less the ground's, so raising the ground lowers every count.
type Rung { level: Int, lower: BucketId, higher: BucketId }

pub type Ladder { rungs: List<Rung>, closed: List<BucketId> }

pub fn Ladder.new() -> Ladder {
  Ladder { rungs: [Rung { level: 0, lower: ground, higher: ground }], closed: [] }
}

pub fn Ladder.count(self, bucket: BucketId) -> Int { @rungs[bucket].level - @rungs[ground].level }

// Returns the next bucket up. After the highest comes the ground, and after that the lowest.
pub fn Ladder.higher(self, bucket: BucketId) -> BucketId { @rungs[bucket].higher }

// Returns the next bucket down. After the lowest comes the ground, and after that the highest.
pub fn Ladder.lower(self, bucket: BucketId) -> BucketId { @rungs[bucket].lower }

// Returns the bucket for a count, or the ground if there's none. It walks from the end whose count
// is nearer.
pub fn Ladder.find(self, count: Int) -> BucketId {
  lowest = @higher(ground)
  highest = @lower(ground)
  if not @count(lowest) <= count <= @count(highest) { return ground }

  var bucket = lowest
  if count - @count(lowest) <= @count(highest) - count {
    while @count(bucket) < count { bucket = @higher(bucket) }
  } else {
    bucket = highest
    while @count(bucket) > count { bucket = @lower(bucket) }
  }

  if @count(bucket) == count { bucket } else { ground }
}

// Opens a bucket just above another, for a count that fits there. It reuses a closed bucket's
// number if there is one, and otherwise takes the next new number.
pub fn Ladder.open_above(edit self, lower: BucketId, count: Int) -> BucketId {
  higher = @rungs[lower].higher
  rung = Rung { level: @rungs[ground].level + count, lower, higher }
  bucket = @closed.pop() else u32(@rungs.size)
  if bucket == @rungs.size { @rungs.push(rung) } else { @rungs[bucket] = rung }
  @rungs[lower].higher = bucket
  @rungs[higher].lower = bucket
  bucket
}

pub fn Ladder.close(edit self, bucket: BucketId) {
  Rung { lower, higher, .. } = @rungs[bucket]
  @rungs[lower].higher = higher
  @rungs[higher].lower = lower
  @closed.push(bucket)
}

// Gives a bucket another count, which has to be between its neighbors' too.
pub fn Ladder.relabel(edit self, bucket: BucketId, count: Int) {
  @rungs[bucket].level = @rungs[ground].level + count
}

// Lowers every count by an amount that's less than the lowest of them.
pub fn Ladder.lower_all(edit self, amount: Int) {
  // The ground only rises while there's a rung above it, so no amount can make a level overflow.
  if @higher(ground) != ground { @rungs[ground].level += amount }
}

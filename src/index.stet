// Finds a count's place on the ladder without a long walk.
//
// It divides the ladder into short sections, and keeps those in a search tree. So most buckets open
// and close without touching the tree, and a count can change without touching the index at all.

must only panic explicitly

import ./ladder { BucketId, Rung, ground, height }
import ./tree { NodeId, Tree, left, most_depth, no_node, right }

// A section's number is that of its node in the tree.
type SectionId = NodeId

// This section begins with the ground. It comes before every node, and lasts however small it gets.
const bottom: SectionId = no_node

// How many buckets a section has. Half of the most is far from both, so regrouping is rare.
const fewest = 8
const most = 32

type SectionSize = Int where 1 <= it <= most
type Section { first: BucketId = ground, size: SectionSize = 1, next_spare: SectionId = bottom }

// It has as many sections as the buckets could ever need, so it only grows when the ladder does.
// The spare ones form a stack.
pub type Index {
  section_of: List<SectionId>,
  sections: List<Section>,
  tree: Tree,
  first_spare: SectionId = bottom,
}
  claim @section_of.size > 0 and @sections.size == @section_of.size / fewest + 1
  claim @tree.capacity() == @sections.size and @first_spare < @sections.size
  claim every section in @section_of { section < @sections.size }
  claim every section in @sections {
    section.first < @section_of.size and section.next_spare < @sections.size
  }

pub fn Index.new() -> Index {
  claim result.capacity() == 1

  Index { section_of: [bottom], sections: [Section {}], tree: Tree.new() }
}

// Makes room for a bucket with the next number.
pub fn Index.grow(edit self) {
  proved require @capacity() < 1 << 32
  claim @capacity() == old @capacity() + 1

  @section_of.push(bottom)
  if @section_of.size % fewest == 0 {
    @sections.push(Section { next_spare: @first_spare })
    @first_spare = SectionId(@sections.size - 1)
    @tree.grow()
  }
}

// Returns the highest bucket whose count is no more than this one.
pub fn Index.search(self, rungs: [Rung], count: Int) -> BucketId {
  proved require @covers(rungs)
  claim result < @capacity()

  // It reads a count at each of up to 128 levels of the tree, and at most 32 in one section.
  claim height.calls.size <= 160

  var section = bottom, node = @tree.root()
  for _ in 0..most_depth {
    if node == no_node { break }
    is_low_enough = height(rungs, @sections[node].first) <= count
    section = if is_low_enough { node } else { section }
    node = @tree.child(node, if is_low_enough { right } else { left })
  }

  var bucket = @sections[section].first
  for _ in 1..@sections[section].size {
    if height(rungs, rungs[bucket].higher) > count { break }
    bucket = rungs[bucket].higher
  }

  bucket
}

// Adds a bucket that has just joined the ring, above `lower`.
pub inline fn Index.add(edit self, rungs: [Rung], bucket: BucketId, lower: BucketId) {
  proved require @covers(rungs) and bucket < @capacity() and lower < @capacity()
  claim @capacity() == old @capacity()

  // A split passes each of a section's buckets once, which is 33 here. The limit is `remove`'s.
  claim above.calls.size <= 46 and Tree.add.calls.size <= 1

  section = @section_of[lower]
  @section_of[bucket] = section
  @enlarge(rungs, section, 1)
}

// Removes a bucket that has just left the ring, from below `higher`.
pub inline fn Index.remove(edit self, rungs: [Rung], bucket: BucketId, higher: BucketId) {
  proved require @covers(rungs) and bucket < @capacity() and higher < @capacity()
  claim @capacity() == old @capacity()

  // At worst, a section hands its last 7 buckets to a full one, which then splits its 32 + 7. Each
  // of those passes its buckets once, which makes 46.
  claim above.calls.size <= 46 and Tree.add.calls.size <= 1

  section = @section_of[bucket]
  Section { first, size, .. } = @sections[section]
  @sections[section].first = if first == bucket { higher } else { first }
  if size > (if section == bottom { 1 } else { fewest }) {
    @sections[section].size = size - 1
  } else {
    @dissolve(rungs, section, size - 1)
  }
}

// Counts the buckets that have just joined a section.
inline fn Index.enlarge(edit self, rungs: [Rung], section: SectionId, joined: Size) {
  proved require @covers(rungs) and section < @sections.size and joined < fewest
  claim @capacity() == old @capacity()

  size = @sections[section].size + joined
  if size <= most { @sections[section].size = size } else { @split(rungs, section, size) }
}

// Moves the upper half of a section's buckets to a spare one.
fn Index.split(edit self, rungs: [Rung], section: SectionId, size: Size) {
  proved require @covers(rungs) and section < @sections.size and most < size < most + fewest
  claim @capacity() == old @capacity()

  var middle = @sections[section].first
  for _ in 0..size / 2 {
    invariant middle < @capacity()

    middle = above(rungs, middle)
  }

  upper = @first_spare
  @first_spare = @sections[upper].next_spare
  @sections[section].size = size / 2
  @sections[upper] = Section { first: middle, size: size - size / 2 }
  after = @hand_over(rungs, middle, size - size / 2, upper)
  @tree.add(upper, section, after)
}

// Gives the buckets that a section has left to the one below, and makes it a spare.
fn Index.dissolve(edit self, rungs: [Rung], section: SectionId, size: Size) {
  proved require @covers(rungs) and section < @sections.size and size < fewest
  claim @capacity() == old @capacity()

  first = @sections[section].first
  below = @section_of[rungs[first].lower]
  after = @hand_over(rungs, first, size, below)
  @tree.remove(section, after)
  @sections[section].next_spare = @first_spare
  @first_spare = section
  @enlarge(rungs, below, size)
}

// Marks some buckets as a section's, from `first` up, and returns the section that follows them.
fn Index.hand_over(
  edit self,
  rungs: [Rung],
  first: BucketId,
  size: Size,
  to: SectionId,
) -> SectionId {
  proved require @covers(rungs) and first < @capacity() and to < @sections.size
  claim @capacity() == old @capacity() and result < @sections.size

  var bucket = first
  for _ in 0..size {
    invariant @capacity() == old @capacity() and bucket < @capacity()

    @section_of[bucket] = to
    bucket = above(rungs, bucket)
  }

  @section_of[bucket]
}

// Regrouping only moves along the ladder by this call, so that the claims can count it.
fn above(rungs: [Rung], bucket: BucketId) -> BucketId {
  proved require bucket < rungs.size

  rungs[bucket].higher
}

// The claims are written in these terms.

// Every bucket's number is below this, whether it's open or closed.
pub spec fn Index.capacity(self) -> Int { @section_of.size }

// It has room for each of the rungs, and their links lead to no others.
pub spec fn Index.covers(self, rungs: [Rung]) -> Bool {
  rungs.size == @capacity()
    and every rung in rungs { rung.lower < rungs.size and rung.higher < rungs.size }
}

// A search tree of nodes that its owner keeps in order. The owner names a node's neighbors when it
// adds or removes one, so that takes no search, and the tree holds no counts that could go stale.
//
// It's a red-black tree that isn't rebalanced on removal, after Sen and Tarjan. A node's rank is
// never above its parent's, and three in a line with one rank need a repair. Each repair lifts the
// middle one, so a rank has at most half as many arrivals as the rank below. That keeps the depth
// near twice the logarithm of the number of nodes ever added, with under one repair for each.
//
// One repair can call for another, all the way up. So that adding a node takes constant time, it
// makes only a few, and leaves the rest waiting for the next.

must only panic explicitly

pub type NodeId = u32

// Stands for a missing node. It also has the root as its left child, and so comes after the rest.
pub const no_node: NodeId = 0

const most_repairs = 8

// No rank reaches 64 before 2^64 nodes have been added, and a path has two nodes of each.
pub const most_depth = 128

pub type Side = Int where 0 <= it <= 1

pub const left: Side = 0
pub const right: Side = 1

// The nodes that wait for a repair form a queue, which starts from no_node. One that's removed
// stays in the queue, and needs nothing when its turn comes.
type Node {
  parent: NodeId = no_node,
  children: [NodeId; 2] = [no_node, no_node],
  next_waiting: NodeId = no_node,
  is_waiting: Bool = false,
  rank: u8 = 0,
}

pub type Tree { nodes: List<Node>, last_waiting: NodeId = no_node }
  claim @last_waiting < @nodes.size
  claim every node in @nodes { node.links_below(@nodes.size) }

pub fn Tree.new() -> Tree {
  claim result.capacity() == 1

  Tree { nodes: [Node { rank: 255 }] }
}

// Makes room for a node with the next number.
pub fn Tree.grow(edit self) {
  proved require @capacity() < 1 << 32
  claim @capacity() == old @capacity() + 1

  @nodes.push(Node {})
}

pub fn Tree.root(self) -> NodeId {
  claim result < @capacity()

  @child(no_node, left)
}

// The nodes on the left come before this one, and those on the right come after.
pub fn Tree.child(self, node: NodeId, side: Side) -> NodeId {
  proved require node < @capacity()
  claim result < @capacity()

  @nodes[node].children[side]
}

// Adds a node between two neighbors. At either end, the one that's missing is no_node.
pub fn Tree.add(edit self, node: NodeId, before: NodeId, after: NodeId) {
  proved require node < @capacity() and before < @capacity() and after < @capacity()
  claim @capacity() == old @capacity()
  claim Tree.repair.calls.size <= 8

  @add_leaf(node, before, after)
  @rebalance(node, most_repairs)
}

// Removes a node, given the one after it.
pub fn Tree.remove(edit self, node: NodeId, after: NodeId) {
  proved require node < @capacity() and after < @capacity()
  claim @capacity() == old @capacity()

  if @nodes[node].children[left] == no_node or @nodes[node].children[right] == no_node {
    @bypass(node)
  } else {
    // The next node has no left child. It takes over this one's place, rank and need for a repair.
    @bypass(after)
    @replace(node, after)
    @link(after, left, @nodes[node].children[left])
    @link(after, right, @nodes[node].children[right])
    @nodes[after].rank = @nodes[node].rank
    if @nodes[node].is_waiting { @put_off(after) }
  }

  @nodes[node].parent = no_node
}

// Of two neighbors, exactly one has no child on the side that faces the other.
fn Tree.add_leaf(edit self, node: NodeId, before: NodeId, after: NodeId) {
  proved require node < @capacity() and before < @capacity() and after < @capacity()
  claim @capacity() == old @capacity()

  @nodes[node].children = [no_node, no_node]
  @nodes[node].rank = 0
  if @nodes[after].children[left] == no_node {
    @link(after, left, node)
  } else {
    @link(before, right, node)
  }
}

// Makes a limited number of repairs, from a node upward and then wherever one is waiting. In that
// order only high ranks ever wait, so it takes hundreds of new nodes to add one to the queue.
fn Tree.rebalance(edit self, start: NodeId, repairs: Size) {
  proved require start < @capacity()
  claim @capacity() == old @capacity()

  var node = start
  for _ in 0..repairs {
    if node == no_node {
      if @last_waiting == no_node { return }
      node = @take_waiting()
    }

    node = @repair(node)
  }

  if node != no_node { @put_off(node) }
}

// Repairs a node if its parent and grandparent have its rank. Returns the node that may need a
// repair next, or no_node.
fn Tree.repair(edit self, node: NodeId) -> NodeId {
  proved require node < @capacity()
  claim @capacity() == old @capacity() and result < @capacity()

  Node { parent, rank, .. } = @nodes[node]
  grandparent = @nodes[parent].parent
  if @nodes[parent].rank != rank or @nodes[grandparent].rank != rank { return no_node }

  // A longer line has to be repaired from its top, which is waiting already.
  if @nodes[@nodes[grandparent].parent].rank <= rank {
    @put_off(node)
    return no_node
  }

  middle = if @side(node) == @side(parent) { parent } else { node }
  if middle == node { @rotate_up(node) }
  @rotate_up(middle)
  @nodes[middle].rank = rank + 1
  middle
}

fn Tree.put_off(edit self, node: NodeId) {
  proved require node < @capacity()
  claim @capacity() == old @capacity()

  if @nodes[node].is_waiting { return }
  @nodes[node].is_waiting = true
  @nodes[node].next_waiting = no_node
  @nodes[@last_waiting].next_waiting = node
  @last_waiting = node
}

// Takes the node that has waited longest, so that none waits for ever.
fn Tree.take_waiting(edit self) -> NodeId {
  claim @capacity() == old @capacity() and result < @capacity()

  node = @nodes[no_node].next_waiting
  @nodes[no_node].next_waiting = @nodes[node].next_waiting
  @nodes[node].is_waiting = false
  if node == @last_waiting { @last_waiting = no_node }
  node
}

// Makes a node the parent of its parent, and keeps the order.
fn Tree.rotate_up(edit self, node: NodeId) {
  proved require node < @capacity()
  claim @capacity() == old @capacity()

  (parent, side) = (@nodes[node].parent, @side(node))
  @replace(parent, node)
  @link(parent, side, @nodes[node].children[1 - side])
  @link(node, 1 - side, parent)
}

// Takes out a node that has at most one child.
fn Tree.bypass(edit self, node: NodeId) {
  proved require node < @capacity()
  claim @capacity() == old @capacity()

  [first, second] = @nodes[node].children
  @replace(node, if first == no_node { second } else { first })
}

// Hangs `heir` where `node` was.
fn Tree.replace(edit self, node: NodeId, heir: NodeId) {
  proved require node < @capacity() and heir < @capacity()
  claim @capacity() == old @capacity()

  @link(@nodes[node].parent, @side(node), heir)
}

// The child may be no_node, whose parent means nothing.
fn Tree.link(edit self, parent: NodeId, side: Side, child: NodeId) {
  proved require parent < @capacity() and child < @capacity()
  claim @capacity() == old @capacity()

  @nodes[parent].children[side] = child
  @nodes[child].parent = parent
}

// Which of its parent's children a node is.
fn Tree.side(self, node: NodeId) -> Side {
  proved require node < @capacity()

  if @nodes[@nodes[node].parent].children[left] == node { left } else { right }
}

// The claims are written in these terms.

// Every node's number is below this, whether it's in the tree or not.
pub spec fn Tree.capacity(self) -> Int { @nodes.size }

spec fn Node.links_below(self, end: Int) -> Bool {
  @parent < end and @children[left] < end and @children[right] < end and @next_waiting < end
}

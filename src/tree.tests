import random
import ./spots { Spot }

// A tree, and a plain list of the nodes that it should have, in order.
type Subject {
  tree: Tree = Tree.new(),
  order: List<NodeId> = [],
  removed: List<NodeId> = [],
  added: Int = 0,
}

fn Subject.at(self, position: Int) -> NodeId { @order.get(position) else no_node }

fn Subject.add(edit self, position: Int, repairs: Size = most_repairs) {
  if @removed.is_empty() {
    @removed.push(NodeId(@tree.nodes.size))
    @tree.grow()
  }

  node = @removed.remove(@removed.size - 1)
  if repairs == most_repairs {
    @tree.add(node, @at(position - 1), @at(position))
  } else {
    @tree.add_leaf(node, @at(position - 1), @at(position))
    @tree.rebalance(node, repairs)
  }

  @order.insert(position, node)
  @added += 1
}

fn Subject.remove(edit self, position: Int) {
  @tree.remove(@order[position], @at(position + 1))
  @removed.push(@order.remove(position))
}

// Lists the nodes under a parent in order, checks their links and ranks, and returns their depth.
fn Tree.survey(self, parent: NodeId, side: Side, edit listed: List<NodeId>) -> Int {
  id = @child(parent, side)
  if id == no_node { return 0 }
  (node, above) = (@nodes[id], @nodes[parent])
  expect node.parent == parent and node.rank <= above.rank
  expect node.is_waiting or node.rank < above.rank or node.rank < @nodes[above.parent].rank
  depth = @survey(id, left, edit listed)
  listed.push(id)
  1 + max(depth, @survey(id, right, edit listed))
}

// Returns the tree's depth.
fn Subject.check(self) -> Int {
  var listed = List<NodeId>(), queued = 0, last = no_node
  depth = @tree.survey(no_node, left, edit listed)
  expect listed == @order
  while @tree.nodes[last].next_waiting != no_node {
    (queued, last) = (queued + 1, @tree.nodes[last].next_waiting)
    expect @tree.nodes[last].is_waiting
  }

  expect last == @tree.last_waiting and queued == @tree.nodes.count(node => node.is_waiting)
  depth
}

fn Subject.is_shallow(self) -> Bool { 2.pow(@check() / 2) <= @added + 1 }

test "the tree stays shallow as it fills, turns over and drains, in any order" {
  var rng = random.new(1), subject = Subject {}
  (coming, going) = (each(Spot.all), each(Spot.all))
  for size in [3000, 20, 1000] {
    for turn in 1..=6000 {
      if subject.order.size <= size {
        subject.add(coming.among(subject.order.size + 1, edit rng))
      } else {
        subject.remove(going.among(subject.order.size, edit rng))
      }

      if turn % 500 == 0 { expect subject.is_shallow() }
    }
  }
}

// Adding makes few repairs here, or none, so that many wait while their nodes move and leave.
test "no repair is forgotten, however long it waits" (seed: u32, spot: Spot) {
  var rng = random.new(seed), subject = Subject {}
  for _ in 0..150 {
    if subject.order.is_empty() or rng.chance(0.7) {
      subject.add(spot.among(subject.order.size + 1, edit rng), rng.below(3))
    } else {
      subject.remove(rng.below(subject.order.size))
    }

    _ = subject.check()
  }

  // Each pass through the queue makes a repair, and there's under one for each node.
  for _ in 0..subject.added.pow(2) { subject.tree.rebalance(no_node, 1) }
  expect subject.tree.last_waiting == no_node and subject.is_shallow()
}

test "a long run of repairs is put off, and the next node finishes it" {
  var subject = Subject {}, put_off = 0
  for count in 0..20_000 {
    was_waiting = subject.tree.last_waiting != no_node
    subject.add(count)
    if subject.tree.last_waiting != no_node {
      expect not was_waiting
      put_off += 1
    }
  }

  expect put_off > 0 and subject.is_shallow()
}

import random
import ./ladder { Ladder }
import ./spots { Spot }

fn in_order(tree: Tree, node: NodeId) -> List<NodeId> {
  if node == no_node { return [] }
  in_order(tree, tree.child(node, left)) + [node] + in_order(tree, tree.child(node, right))
}

// The sections divide the ring in order, and none is too small. All the others are spare.
fn expect_true_sections(ladder: Ladder) {
  index = ladder.index
  var bucket = ground, used = List<SectionId>()
  while used.is_empty() or bucket != ground {
    id = index.section_of[bucket]
    section = index.sections[id]
    expect section.first == bucket and (id == bottom or section.size >= fewest)
    used.push(id)
    for _ in 0..section.size {
      expect index.section_of[bucket] == id
      bucket = ladder.next_higher(bucket)
    }
  }

  expect in_order(index.tree, index.tree.root()) == used[1..]
  var spare = index.first_spare
  while spare != bottom {
    expect not used.has(spare)
    used.push(spare)
    spare = index.sections[spare].next_spare
  }

  expect used.size == index.sections.size
}

test "sections split and dissolve as the ladder fills and drains, in any order" {
  var rng = random.new(1), ladder = Ladder.new(), open = List<BucketId>()
  (coming, going) = (each(Spot.all), each(Spot.all))
  for size in [250, 0, 90] {
    for turn in 1..=500 {
      if open.size > size {
        ladder.close(open.remove(going.among(open.size, edit rng)))
      } else {
        at = coming.among(open.size + 1, edit rng)

        // The counts are spread out first, so that there's a gap above each.
        for place, bucket in open { ladder.relabel(bucket, place + 1) }
        for place, bucket in reverse open { ladder.relabel(bucket, 2 * place + 2) }
        open.insert(at, ladder.open_above(open.get(at - 1) else ground, 2 * at + 1))
      }

      if turn % 5 == 0 { expect_true_sections(ladder) }
    }
  }
}

// What the tests of other modules may do with the insides of a tree.

// Returns how many nodes each level has, from the root down.
pub fn level_sizes<V: Owned>(tree: Tree<V>) -> List<Int> {
  var sizes = List<Int>()
  count_nodes(tree.root, 0, edit sizes)
  sizes
}

fn count_nodes<V: Owned>(node: Node<V>, level: Int, edit sizes: List<Int>) {
  sizes.grow_to(level + 1, 0)
  sizes[level] += 1
  if node is :branch(branch) {
    for child in branch.children { count_nodes(child.node, level + 1, edit sizes) }
  }
}

// Puts an empty leaf in place of each node that's more than `margin` nodes along its level from all
// the given ranks, where a key's rank is its position among all the keys.
pub fn hollow<V: Owned>(edit tree: Tree<V>, ranks: [Int], margin: Int) {
  var starts = List<List<Int>>()
  add_starts(tree.root, 0, 0, edit starts)
  kept = starts.map(level => {
    Set.of(ranks.flat_map(rank => {
      at = level.partition_point(start => start <= rank) - 1
      copy level[max(at - margin, 0)..min(at + margin + 1, level.size)]
    }))
  })

  hollow_node(edit tree.root, 0, kept)
}

// Notes the rank of each node's first key, level by level.
fn add_starts<V: Owned>(node: Node<V>, level: Int, rank: Int, edit starts: List<List<Int>>) {
  starts.grow_to(level + 1, [])
  starts[level].push(rank)
  :branch(branch) = node else return
  var next = rank
  for child in branch.children {
    add_starts(child.node, level + 1, next, edit starts)
    next += child.node.count_keys()
  }
}

fn hollow_node<V: Owned>(edit node: Node<V>, rank: Int, kept: [Set<Int>]) {
  if not kept[0].has(rank) {
    node = Node.empty()
  } else if edit node is :branch(branch) {
    var next = rank
    for edit child in branch.children {
      count = child.node.count_keys()
      hollow_node(edit child.node, next, kept[1..])
      next += count
    }
  }
}

// An ordered map from byte strings to values, kept as a B+ tree with lifted prefixes.
//
// A branch holds the first key of each child, and the child's *lift*: how many bytes at the start
// of that key are shared by every key under the child. The child leaves those bytes out. So a
// node's keys are relative to the way down to it, and a subtree doesn't know its own prefix.
//
// Between calls, these hold:
// - All leaves are at the same depth, and every node but the root is within the tree's Fill.
// - A branch's key for a child is exactly the first key under that child.
// - Every lift is as long as it can be.

part node, scan, surgery

import ./keys { Keys }

// How many entries a node may have. Half of an overfull node has to be full enough.
pub data Fill { least: Size, most: Size } where 2 <= least and 2 * least <= most

pub type Tree<V: Owned> { root: Node<V>, fill: Fill }

pub fn Tree.new(fill: Fill) -> Tree<V> { Tree { root: Node.empty(), fill } }

// Reads one node at each level, and never goes back.
pub fn Tree.get(self, key: [u8]) -> read V? {
  from self

  var node: read Node<V> = @root, rest = key
  loop {
    match node {
      :leaf(leaf) => return leaf.values[try leaf.keys.find(rest)]
      :branch(branch) => {
        at = branch.keys.floor(rest)
        rest = try rest.strip_prefix(branch.lifted(at))
        node = branch.children[at].node
      }
    }
  }
}

// Returns the value that the key had before, if any.
pub fn Tree.put(edit self, key: [u8], take value: V) -> V? {
  replaced = @root.put(key, value, @fill)
  @settle_root()
  replaced
}

pub fn Tree.remove(edit self, key: [u8]) -> V? {
  value = try @root.remove(key, @fill)
  @settle_root()
  value
}

// Adds levels while the root is overfull, and drops them while it has fewer than two children.
fn Tree.settle_root(edit self) {
  while @root.count() > @fill.most { @add_level() }
  while edit @root is :branch(branch) and branch.children.size < 2 {
    if branch.children.is_empty() {
      @root = Node.empty()
    } else {
      branch.lower(0, 0)
      @root = branch.disown(0)
    }
  }
}

fn Tree.add_level(edit self) {
  var branch = Branch<V> { keys: Keys.new(), children: [] }
  branch.adopt(0, "", replace(edit @root, Node.empty()))
  branch.settle(0, @fill)
  @root = :branch(branch)
}

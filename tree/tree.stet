// An ordered map from paths to values, kept as a B+ tree with lifted prefixes.
//
// A branch has a *bound* between each two of its children, which gives every node a range of keys.
// A child's *lift* is the folder that both ends of its range are in, up to its last slash. The
// child leaves those bytes out of all its keys and bounds, so a subtree doesn't know its own
// prefix. Any key in the range starts with them too, so a search can skip them without a look.
//
// Between calls, all leaves are at the same depth, and every node but the root is within its Fill.
//
// The keys that are stored hold neither a NUL nor the byte 0xff, as no path does.

part node, scan, surgery

import cpu/simd512
import ./bounds { Bounds }
import ./leaf { Leaf }
import ./window

// How many entries a node may have. Half of a full node has to be full enough.
pub data Fill { least: Size, most: Size } where 2 <= least and 2 * least <= most

pub data Shape { leaves: Fill, branches: Fill } where leaves.most <= leaf.capacity

pub type Tree<V: Owned> { root: Node<V>, shape: Shape }

pub fn Tree.new(shape: Shape) -> Tree<V> { Tree { root: Node.empty(), shape } }

// Reads one node at each level, and never goes back.
pub simd fn Tree.get(self, key: [u8]) -> read V? {
  from self

  simd512.enable()
  room = window.room_for(key)
  padded = window.pad(key, room)
  var node: read Node<V> = @root, lifted = padded.size - key.size
  loop {
    match node {
      :leaf(leaf) => return leaf.value_at(try leaf.find(padded, lifted))
      :branch(branch) => {
        child = branch.children[branch.bounds.search(padded, lifted)]
        lifted += child.lift
        node = child.node
      }
    }
  }
}

// Returns the value that the key had before, if any.
pub fn Tree.put(edit self, key: [u8], take value: V) -> V? {
  if @root is :leaf(leaf) and leaf.count() == @shape.leaves.most { @add_level() }
  replaced = @root.put(key, value, everything(), @shape)
  @settle_root()
  replaced
}

pub fn Tree.remove(edit self, key: [u8]) -> V? {
  value = try @root.remove(key, everything(), @shape)
  @settle_root()
  value
}

// Adds levels while the root is overfull, and drops them while it has just one child.
fn Tree.settle_root(edit self) {
  while @root.count() > @root.fill(@shape).most {
    @add_level()
    if edit @root is :branch(branch) { branch.settle(0, everything(), @shape) }
  }

  while edit @root is :branch(branch) and branch.children.size == 1 {
    Child { node, .. } = take branch.children.remove(0)
    @root = node
  }
}

fn Tree.add_level(edit self) {
  @root = :branch(Box.of(Branch.around(replace(edit @root, Node.empty()))))
}

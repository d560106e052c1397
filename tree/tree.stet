// An ordered map from paths to values, kept as a B+ tree with lifted prefixes.
//
// A branch has a *bound* between each two of its children, which gives every node a range of keys.
// A child's *lift* is the folder that both ends of its range are in, up to its last slash. The
// child leaves those bytes out of all its keys and bounds, so a subtree doesn't know its own
// prefix. Any key in the range starts with them too, so a search can skip them without a look.
//
// Between calls, all leaves are at the same depth, and every node but the root is within its Fill.
//
// The keys that are stored hold neither a NUL nor the byte 0xff, as no path does.

part node, scan, surgery

import cpu/simd512
import ./bounds { Bounds }
import ./leaf as leaves { Leaf, capacity }
import ./window

// How many entries a node may have. Half of a full node has to be full enough.
pub data Fill { least: Size, most: Size } where 2 <= least and 2 * least <= most

pub data Shape { leaves: Fill, branches: Fill }
  where leaves.most <= capacity and branches.most <= 256

pub type Tree<V: Owned> { root: Node<V>, shape: Shape }

pub fn Tree.new(shape: Shape) -> Tree<V> { Tree { root: Node.empty(), shape } }

// Reads one node at each level, and never goes back.
pub simd fn Tree.get(self, key: [u8]) -> read V? {
  from self

  simd512.enable()
  room = window.room_for(key)
  padded = window.pad(key, room)
  var node: read Node<V> = @root, lifted = padded.size - key.size
  loop {
    match node {
      :leaf(leaf) => return leaf.value_at(try leaf.find(padded, lifted))
      :branch(branch) => {
        child = branch.children[branch.bounds.search(padded, lifted)]
        lifted += child.lift
        node = child.node
      }
    }
  }
}

// Where a key is, or would go. It's good until the tree is next changed.
pub type Spot {
  route: [u8; most_levels],  // Which child to take at each level.
  at: Int,
  lifted: Size,  // How many of the key's bytes its leaf leaves out.
  leaf_count: Size,
  pub readonly is_found: Bool,

  // If this is true, a stored key starts with all of this one up to its last slash.
  pub readonly has_neighbor: Bool,
}

// A branch has at least two children, so no tree that fits in memory is this tall.
const most_levels = 64

// Finds a key's spot, in one descent.
pub simd fn Tree.seek(self, key: [u8]) -> Spot {
  simd512.enable()
  room = window.room_for(key)
  padded = window.pad(key, room)
  start = padded.size - key.size
  var node: read Node<V> = @root, lifted = start, route = [u8(0); most_levels], level = 0
  loop {
    match node {
      :leaf(leaf) => {
        found = leaf.find(padded, lifted)
        at = found else leaf.count_before(padded, lifted)
        return Spot {
          route,
          at,
          lifted: lifted - start,
          leaf_count: leaf.count(),
          is_found: found is not none,
          has_neighbor: found is not none or leaf.has_neighbor(at, key[lifted - start..]),
        }
      }
      :branch(branch) => {
        at = branch.bounds.search(padded, lifted)
        route[level] = u8(at)
        level += 1
        lifted += branch.children[at].lift
        node = branch.children[at].node
      }
    }
  }
}

pub fn Tree.value_at(self, spot: Spot) -> read V? {
  from self

  if not spot.is_found { return none }
  var node: read Node<V> = @root, level = 0
  loop {
    match node {
      :leaf(leaf) => return leaf.value_at(spot.at)
      :branch(branch) => node = branch.children[spot.route[level]].node
    }

    level += 1
  }
}

// Stores a value at its key's spot. Returns the value that the key had before, if any.
pub fn Tree.put_at(edit self, spot: Spot, key: [u8], take value: V) -> V? {
  if spot.is_found or spot.leaf_count < @shape.leaves.most { return @root.put(spot, 0, key, value) }

  if @root is :leaf(_) { @add_level() }
  @mend(key)
  @root.put(@seek(key), 0, key, value)
}

pub fn Tree.put(edit self, key: [u8], take value: V) -> V? { @put_at(@seek(key), key, value) }

// Removes the key that was found at a spot, and returns its value.
pub fn Tree.remove_at(edit self, spot: Spot, key: [u8]) -> V {
  require spot.is_found

  value = @root.remove(spot, 0)
  if spot.leaf_count <= @shape.leaves.least { @mend(key) }
  value
}

pub fn Tree.remove(edit self, key: [u8]) -> V? {
  spot = @seek(key)
  if spot.is_found { @remove_at(spot, key) } else { none }
}

// Splits a key's leaf if that's full, or merges it if it's underfull.
fn Tree.mend(edit self, key: [u8]) {
  if edit @root is :branch(branch) { branch.mend(key, everything(), @shape) }
  @settle_root()
}

// Adds levels while the root is overfull, and drops them while it has just one child.
fn Tree.settle_root(edit self) {
  while @root.count() > @root.fill(@shape).most {
    @add_level()
    if edit @root is :branch(branch) { branch.settle(0, everything(), @shape) }
  }

  while edit @root is :branch(branch) and branch.children.size == 1 {
    Child { node, .. } = take branch.children.remove(0)
    @root = node
  }
}

fn Tree.add_level(edit self) {
  @root = :branch(Box.of(Branch.around(replace(edit @root, Node.empty()))))
}

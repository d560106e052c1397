// Cutting out all the keys that have a prefix, and grafting them in under another.
//
// Both go down only to the edges of the range. A subtree that's wholly inside it changes parents
// without being read, since the prefix was lifted out of it.

part of tree

// Removes the keys that start with `prefix`, and returns them as a tree, without that prefix.
pub fn Tree.cut(edit self, prefix: [u8]) -> Tree<V> {
  require has_successor(prefix)

  var scion = Tree { root: @root.cut(prefix, first_past(prefix), @fill), fill: @fill }
  @settle_root()
  scion.settle_root()
  scion
}

// Adds all of another tree's keys, with `prefix` before each. No key here may start with it yet.
pub fn Tree.graft(edit self, prefix: [u8], take scion: Tree<V>) {
  require scion.fill == @fill
  require not (@first_from(prefix) is some(key) and key.starts_with(prefix))

  if scion.root.count() == 0 { return }
  if @root.count() == 0 {
    @root = take scion.root
    return @root.replace_prefix(0, prefix)
  }

  height = scion.root.height()
  while @root.height() < height { @add_level() }
  @root.graft(prefix, take scion.root, @root.height() - height, @fill)
  @settle_root()
}

// A folder's prefix ends in a slash, so it always has one.
pub fn has_successor(prefix: [u8]) -> Bool { prefix.last() is some(last) and last < 0xff }

// Returns the first key that's after all of those that start with `prefix`.
pub fn first_past(prefix: [u8]) -> List<u8> {
  require has_successor(prefix)

  // So a cut between the two takes the keys with that prefix, and no others.
  claim every key: List<u8> {
    key.starts_with(prefix) == (not key.less(prefix) and key.less(result))
  }

  var bound = copy prefix
  bound[bound.size - 1] += 1
  prove every key: List<u8> {
    key.starts_with(prefix) == (not key.less(prefix) and key.less(bound))
  } by {
    range_has_prefix(key, prefix, bound)
  }

  bound
}

// The two bounds differ only in their last byte, so the bytes before it decide most keys.
proof fn range_has_prefix(key: [u8], prefix: [u8], bound: [u8]) {
  require prefix.size > 0, bound.size == prefix.size
  require bound[..prefix.size - 1] == prefix[..prefix.size - 1]
  require bound[prefix.size - 1] == prefix[prefix.size - 1] + 1

  claim key.starts_with(prefix) == (not key.less(prefix) and key.less(bound))
}

fn Node.height(self) -> Size {
  if self is :branch(branch) { branch.children[0].node.height() + 1 } else { 0 }
}

// Returns the keys from `prefix` up to `past`, without the prefix, in a node that may be underfull.
fn Node.cut(edit self, prefix: [u8], past: [u8], fill: Fill) -> Node<V> {
  // Nothing is split above the lowest node that holds the whole range.
  if edit self is :branch(branch) {
    (first, inner_prefix) = branch.locate(prefix)
    (last, inner_past) = branch.locate(past)
    if first == last and not inner_prefix.is_empty() {
      scion = branch.children[first].node.cut(inner_prefix, inner_past, fill)
      branch.settle(first, fill)
      return scion
    }
  }

  after = @split_off(past, fill)
  var scion = @split_off(prefix, fill)
  @append(after, fill)
  scion.replace_prefix(prefix.size, "")
  scion
}

// `levels` is how much taller this node is than the scion.
fn Node.graft(edit self, prefix: [u8], take scion: Node<V>, levels: Size, fill: Fill) {
  if levels > 0 and edit self is :branch(branch) {
    (at, rest) = branch.make_way(prefix)

    // allow(may-not-terminate): each call is one level further down the tree
    branch.children[at].node.graft(rest, scion, levels - 1, fill)
    return branch.settle(at, fill)
  }

  after = @split_off(prefix, fill)
  scion.replace_prefix(0, prefix)
  @append(scion, fill)
  @append(after, fill)
}

// Removes the keys from `bound` on, and returns them as a node of the same height. Either node may
// be left underfull or empty.
fn Node.split_off(edit self, bound: [u8], fill: Fill) -> Node<V> {
  // allow(may-not-terminate): each call is one level further down the tree
  if @count() > 0 and edit self is :branch(branch) { return :branch(branch.split_off(bound, fill)) }
  @split_at(@keys().count_before(bound))
}

fn Branch.split_off(edit self, bound: [u8], fill: Fill) -> Branch<V> {
  (at, rest) = @locate(bound)
  if rest.is_empty() { return @split_at(at) }

  var after = @split_at(at + 1)
  part_after = @children[at].node.split_off(rest, fill)
  if part_after.count() > 0 {
    after.adopt(0, @lifted(at), part_after)
    after.settle(0, fill)
  }

  @settle(at, fill)
  after
}

// Cutting out all the keys that have a prefix, and grafting them in under another.
//
// Both go down only to the edges of the range. A subtree that's wholly inside it changes parents
// without being read, since the prefix was lifted out of it.

part of tree

// Removes the keys that start with `prefix`, and returns them as a tree, without that prefix.
pub fn Tree.cut(edit self, prefix: [u8]) -> Tree<V> {
  require prefix.ends_with("/")

  span = Range { low: prefix, high: past(prefix) }
  var scion = Tree { root: @root.cut(span, everything(), @shape), shape: @shape }
  @settle_root()
  scion.settle_root()
  scion
}

// Adds all of another tree's keys, with `prefix` before each. No key here may start with it yet.
pub fn Tree.graft(edit self, prefix: [u8], take scion: Tree<V>) {
  require prefix.ends_with("/"), scion.shape == @shape
  require not @seek(prefix).has_neighbor

  if scion.root.count() == 0 { return }
  height = scion.root.height()
  while @root.height() < max(height, 1) { @add_level() }
  levels = @root.height() - height
  :branch(root) = edit @root else panic("a level was just added")
  span = Range { low: prefix, high: past(prefix) }
  root.graft(span, take scion.root, levels, everything(), @shape)
  @settle_root()
}

// Returns a bound that's after all the keys that start with `prefix`. Unlike the first key after
// them, it starts with `prefix` itself, so a range that ends there can have all of that lifted.
fn past(prefix: [u8]) -> List<u8> {
  // So a cut between the two takes the keys with that prefix, and no others.
  claim every key: List<u8> {
    key.has(0xff) or key.starts_with(prefix) == (not key.less(prefix) and key.less(result))
  }

  var bound = List<u8>()
  bound.reserve_exact(prefix.size + 1)
  bound.extend(prefix)
  bound.push(0xff)
  prove every key: List<u8> {
    key.has(0xff) or key.starts_with(prefix) == (not key.less(prefix) and key.less(bound))
  } by {
    if not key.has(0xff) { range_has_prefix(key, prefix, bound) }
  }

  bound
}

// The two bounds differ only after the prefix, so the key's next byte decides the rest.
proof fn range_has_prefix(key: [u8], prefix: [u8], bound: [u8]) {
  require bound.size == prefix.size + 1, bound[..prefix.size] == prefix, bound[prefix.size] == 0xff
  require key.size <= prefix.size or key[prefix.size] < 0xff

  claim key.starts_with(prefix) == (not key.less(prefix) and key.less(bound))
}

fn Node.height(self) -> Size {
  if self is :branch(branch) { branch.children[0].node.height() + 1 } else { 0 }
}

// Returns the keys in `span`, without their prefix, in a node that may be underfull.
fn Node.cut(edit self, span: Range, range: Range, shape: Shape) -> Node<V> {
  match edit self {
    :leaf(leaf) => {
      var scion = leaf.take_range(leaf.count_before(span.low), leaf.count_before(span.high))
      scion.replace_prefix(span.low.size, "")
      :leaf(scion)
    }
    :branch(branch) => {
      // Nothing is split above the lowest node that holds more than the span.
      at = branch.child_around(span, range) else return branch.cut_children(span, range, shape)
      lift = branch.children[at].lift
      inner = range.part(branch.bounds, at).without(lift)
      scion = branch.children[at].node.cut(span.without(lift), inner, shape)
      branch.settle(at, range, shape)
      scion
    }
  }
}

// Returns the child whose range has all of `span` and more, if there is one.
fn Branch.child_around(self, span: Range, range: Range) -> Int? {
  at = @bounds.count_through(span.low)
  is_inside = not range.part(@bounds, at).high.less(span.high)
  if is_inside and @children[at].lift < span.low.size { at } else { none }
}

fn Branch.cut_children(edit self, span: Range, range: Range, shape: Shape) -> Node<V> {
  (first, end) = @isolate(span, range, shape)
  after = @children.split_off(end)
  var scion = Branch {
    bounds: @bounds.copy_range(first, end - 1),
    children: @children.split_off(first),
  }

  @children.append(after)

  // A neighbor takes over the span. Its other end doesn't have the prefix, so no lift changes.
  if end <= @bounds.count() {
    @bounds.remove_range(first, end)
  } else {
    @bounds.remove_range(first - 1, end - 1)
  }

  @settle_seam(first, range, shape)

  scion.replace_prefix(span.low.size, "")
  scion.settle_seam(scion.children.size, everything(), shape)
  scion.settle_seam(0, everything(), shape)
  :branch(Box.of(scion))
}

// `levels` is how much taller this branch is than the scion.
fn Branch.graft(
  edit self,
  span: Range,
  take scion: Node<V>,
  levels: Size,
  range: Range,
  shape: Shape,
) {
  if levels > 0 and @child_around(span, range) is some(at) {
    edit child = @children[at]
    inner_span = span.without(child.lift)
    match edit child.node {
      :branch(branch) => {
        inner = range.part(@bounds, at).without(child.lift)

        // allow(may-not-terminate): each call is one level further down the tree
        branch.graft(inner_span, scion, levels - 1, inner, shape)
        return @settle(at, range, shape)
      }
      :leaf(leaf) => if leaf.count() + scion.count() <= shape.leaves.most {
        var other = scion.into_leaf()
        other.replace_prefix(0, inner_span.low)
        return leaf.splice(leaf.count_before(inner_span.low), other)
      }
    }
  }

  for _ in 0..levels { scion = :branch(Box.of(Branch.around(scion))) }
  :branch(branch) = edit scion else panic("the scion is as tall as this branch")
  @graft_children(span, edit branch.value, range, shape)
}

fn Branch.graft_children(
  edit self,
  span: Range,
  edit scion: Branch<V>,
  range: Range,
  shape: Shape,
) {
  var end = @divide(span.high, range, shape), first = end
  if range.part(@bounds, end - 1).low.less(span.low) {
    // That child has no keys in the span, so its range can just end sooner.
    @bounds.insert(end - 1, span.low)
  } else {
    (first, end) = @isolate(span, range, shape)
    @bounds.remove_range(first, end - 1)
  }

  count = scion.children.size
  scion.replace_prefix(0, span.low)
  @bounds.splice(first, scion.bounds)
  @children.replace_range(first, end, scion.children.take())
  @settle_seam(first + count, range, shape)
  @settle_seam(first, range, shape)
}

// Splits children so that none is partly in `span`, and returns the positions of those that are in
// it. The pieces may be underfull or empty.
fn Branch.isolate(edit self, span: Range, range: Range, shape: Shape) -> (Int, Int) {
  end = @divide(span.high, range, shape)
  kept = @children.size - end
  first = @divide(span.low, range, shape)
  (first, @children.size - kept)
}

// Splits the child that `bound` falls in, and returns the position of the first child after it.
fn Branch.divide(edit self, bound: [u8], range: Range, shape: Shape) -> Int {
  if bound == range.high { return @children.size }
  at = @bounds.count_through(bound)
  part = range.part(@bounds, at)
  if bound == part.low { return at }

  lift = @children[at].lift

  // allow(may-not-terminate): each call is one level further down the tree
  after = @children[at].node.split_off(bound[lift..], part.without(lift), shape)
  @add_after(at, bound, after, range)
  at + 1
}

// Removes the keys from `bound` on, and returns them as a node of the same height.
fn Node.split_off(edit self, bound: [u8], range: Range, shape: Shape) -> Node<V> {
  match edit self {
    :leaf(leaf) => :leaf(leaves.split_off(edit leaf, leaf.count_before(bound)))
    :branch(branch) => {
      at = branch.divide(bound, range, shape)
      var after = Box.of(branch.split_at(at))
      branch.settle(at - 1, Range { ..range, high: bound }, shape)
      after.settle(0, Range { ..range, low: bound }, shape)
      :branch(after)
    }
  }
}

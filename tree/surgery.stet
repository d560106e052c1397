// Cutting out all the keys that have a prefix, and grafting them in under another.
//
// Both go down only to the edges of the range. A subtree that's wholly inside it changes parents
// without being read, since the prefix was lifted out of it.
//
// `contents` is always the range of the keys that have the prefix, and `range` is the node's own.

part of tree

// Removes the keys that start with `prefix`, and returns them as a tree, without that prefix.
internal fn Tree.cut(edit self, prefix: [u8]) -> Tree<V> {
  require prefix.ends_with("/")
  proved require is_storable(prefix)
  claim divides((old self).items(), prefix, result.items(), @items())

  proof @is_in_order()
  contents = Range { low: prefix, high: past(prefix) }
  var scion = Tree { root: @root.cut(contents, everything(), @shape), shape: @shape }
  @settle_root()
  scion.settle_root()
  proof lists.cut_divides((old self).items(), prefix, scion.items())
  scion
}

// Adds all of another tree's keys, with `prefix` before each. No key here may start with it yet.
internal fn Tree.graft(edit self, prefix: [u8], take scion: Tree<V>) {
  require prefix.ends_with("/"), scion.shape == @shape
  proved require is_storable(prefix) and has_nothing_with(@items(), prefix)
  claim divides(@items(), prefix, scion.items(), (old self).items())

  proof @is_in_order()
  proof lists.graft_divides(@items(), prefix, scion.items())
  if scion.root.count() == 0 { return }
  height = scion.root.height()
  while @root.height() < max(height, 1) { @add_level() }

  levels = @root.height() - height
  :branch(root) = edit @root else panic("a level was just added")
  contents = Range { low: prefix, high: past(prefix) }
  root.graft(contents, take scion.root, levels, everything(), @shape)
  @settle_root()
}

// Returns a bound that's after all the keys that start with `prefix`. Unlike the first key after
// them, it starts with `prefix` itself, so a range that ends there can have all of that lifted.
fn past(prefix: [u8]) -> List<u8> {
  claim result == beneath(prefix).high

  var bound = List<u8>()
  bound.reserve_exact(prefix.size + 1)
  bound.extend(prefix)
  bound.push(0xff)
  bound
}

// Whether a span is that of a folder's contents, and is within a node's.
spec fn is_cut(span: Span, outer: Span) -> Bool {
  span.high == span.low + [0xff]
    and is_folder(span.low)
    and is_storable(span.low)
    and outer.covers(span)
}

fn Node.height(self) -> Size {
  if self is :branch(branch) { branch.children[0].node.height() + 1 } else { 0 }
}

// Returns the keys in `contents`, without their prefix, in a node that may be underfull.
fn Node.cut(edit self, contents: Range, range: Range, shape: Shape) -> Node<V> {
  proved require @fits(range.span()) and is_cut(contents.span(), range.span())
  claim @fits(range.span()) and @items() == spliced((old self).items(), contents.span(), [])
  claim result.fits(all_keys())
    and prefixed(contents.low, result.items()) == inside((old self).items(), contents.span())

  match edit self {
    :leaf(leaf) => {
      (first, end) = (leaf.count_before(contents.low), leaf.count_before(contents.high))
      proof lists.positions_part(leaf.items(), contents.span(), first, end)
      proof lists.splice_keeps_order(leaf.items(), range.span(), contents.span(), [])
      var scion: Node<V> = :leaf(leaf.take_range(first, end))
      scion.replace_prefix(contents.low.size, "", proof_only(contents.span()))
      scion
    }
    :branch(branch) => {
      // Nothing is split above the lowest node that holds more than `contents`.
      at = branch.child_around(contents, range)
        else return branch.cut_children(contents, range, shape)
      lift = branch.children[at].lift
      inner = range.part(branch.bounds, at).without(lift)
      spec before = branch.value
      proof cut_goes_down(before, range.span(), at, contents.span(), [])
      scion = branch.children[at].node.cut(contents.without(lift), inner, shape)
      proof child_has_changed(before, branch.value, range.span(), at)
      proof lists.prefixes_add_up(before.children[at].prefix, contents.low[lift..], scion.items())
      branch.settle(at, range, shape)
      scion
    }
  }
}

// Returns the child whose range has all of `contents` and more, if there is one.
fn Branch.child_around(self, contents: Range, range: Range) -> Int? {
  proved require @fits(range.span()) and is_cut(contents.span(), range.span())
  claim if result is some(at) {
    0 <= at < @children.size and @part(range.span(), at).covers(contents.span())
  }

  proof bounds_are_in_order(self, range.span())
  at = @bounds.count_through(contents.low)
  is_inside = not range.part(@bounds, at).high.less(contents.high)
  if is_inside and @children[at].lift < contents.low.size { at } else { none }
}

fn Branch.cut_children(edit self, contents: Range, range: Range, shape: Shape) -> Node<V> {
  proved require @fits(range.span()) and is_cut(contents.span(), range.span())
  claim @fits(range.span()) and @items() == spliced((old self).items(), contents.span(), [])
  claim result.fits(all_keys())
    and prefixed(contents.low, result.items()) == inside((old self).items(), contents.span())

  (first, end) = @isolate(contents, range, shape)
  spec was = self
  proof children_are_inside(was, range.span(), first, end, contents.span())
  after = @children.split_off(end)
  var scion = Branch {
    bounds: @bounds.copy_range(first, end - 1),
    children: @children.split_off(first),
  }

  @children.append(after)
  prove scion.fits(contents.span()) and scion.items() == items_of(was.children[first..end])
  proof items_join(was.children[..first], was.children[end..])

  // A neighbor takes over the gap. Its other end doesn't have the prefix, so no lift changes.
  if end <= @bounds.count() {
    @bounds.remove_range(first, end)
    proof child_reaches_back(was.children[end], contents.low, was.edge(range.span(), end + 1))
    prove @children[first].fits(@part(range.span(), first))
    prove every at in first + 1..@children.size {
      @part(range.span(), at) == was.part(range.span(), at + end - first)
    }

    prove @fits(range.span())
  } else {
    @bounds.remove_range(first - 1, end - 1)
    proof child_reaches_on(was.children[first - 1], was.edge(range.span(), first - 1), contents.low)
    prove @children[first - 1].fits(@part(range.span(), first - 1))
    prove @fits(range.span())
  }

  @settle_seam(first, range, shape)

  proof edge_parts_items(scion, contents.span(), 0)
  proof lists.prefix_comes_off(contents.low, scion.items(), contents.span())
  scion.replace_prefix(contents.low.size, "", proof_only(contents.span()))
  scion.settle_seam(scion.children.size, everything(), shape)
  scion.settle_seam(0, everything(), shape)
  :branch(Box.of(scion))
}

// `levels` is how much taller this branch is than the scion.
fn Branch.graft(
  edit self,
  contents: Range,
  take scion: Node<V>,
  levels: Size,
  range: Range,
  shape: Shape,
) {
  proved require @fits(range.span()) and is_cut(contents.span(), range.span())
  proved require scion.fits(all_keys()) and inside(@items(), contents.span()) == []
  claim @fits(range.span())
  claim @items()
    == spliced((old self).items(), contents.span(), prefixed(contents.low, scion.items()))

  spec was = self
  spec moved = scion.items()
  if levels > 0 and @child_around(contents, range) is some(at) {
    edit child = @children[at]
    spec added = prefixed(skip(contents.low, child.lift), moved)
    proof cut_goes_down(was, range.span(), at, contents.span(), added)
    proof lists.prefixes_add_up(child.prefix, skip(contents.low, child.lift), moved)
    inner_contents = contents.without(child.lift)
    match edit child.node {
      :branch(branch) => {
        inner = range.part(@bounds, at).without(child.lift)

        // allow(may-not-terminate): each call is one level further down the tree
        branch.graft(inner_contents, scion, levels - 1, inner, shape)
        proof child_has_changed(was, self, range.span(), at)
        return @settle(at, range, shape)
      }
      :leaf(leaf) => if leaf.count() + scion.count() <= shape.leaves.most {
        spec inner = was.part(range.span(), at).without(was.children[at].lift)
        scion.replace_prefix(0, inner_contents.low, proof_only(all_keys()))
        proof items_are_in_order(scion, inner_contents.span())
        proof lists.span_is_empty(leaf.items(), inner_contents.span())
        proof lists.splice_keeps_order(leaf.items(), inner, inner_contents.span(), added)
        gap = leaf.count_before(inner_contents.low)
        proof lists.position_parts(leaf.items(), inner_contents.low, gap)
        leaf.splice(gap, scion.into_leaf())
        proof child_has_changed(was, self, range.span(), at)
        return
      }
    }
  }

  for _ in 0..levels { scion = :branch(Box.of(Branch.around(scion))) }

  :branch(branch) = edit scion else panic("the scion is as tall as this branch")
  @graft_children(contents, edit branch.value, range, shape)
}

fn Branch.graft_children(
  edit self,
  contents: Range,
  edit scion: Branch<V>,
  range: Range,
  shape: Shape,
) {
  proved require @fits(range.span()) and is_cut(contents.span(), range.span())
  proved require scion.fits(all_keys()) and inside(@items(), contents.span()) == []
  claim @fits(range.span())
  claim @items()
    == spliced((old self).items(), contents.span(), prefixed(contents.low, (old scion).items()))

  (first, end) = @make_room(contents, range, shape)
  count = scion.children.size
  scion.replace_prefix(0, contents.low, proof_only(all_keys()))
  spec (was, added) = (self, scion)
  @bounds.splice(first, scion.bounds)
  @children.replace_range(first, end, scion.children.take())
  proof gap_is_filled(was, added, self, range.span(), contents.span(), first, end)
  @settle_seam(first + count, range, shape)
  @settle_seam(first, range, shape)
}

// Gives `contents`, which has no keys yet, a range of its own. Returns the children that are to
// give way to it.
fn Branch.make_room(edit self, contents: Range, range: Range, shape: Shape) -> (Int, Int) {
  proved require @fits(range.span()) and is_cut(contents.span(), range.span())
  proved require inside(@items(), contents.span()) == []
  claim @has_gap(range.span(), contents.span(), result.0, result.1)
  claim items_of(@children[..result.0]) == up_to((old self).items(), contents.low)
  claim items_of(@children[result.1..]) == on_from((old self).items(), contents.high)

  gap = @divide(contents.high, range, shape)
  spec divided = self
  proof edge_parts_items(self, range.span(), gap)
  proof lists.span_is_empty(@items(), contents.span())
  proof items_around(@children, gap - 1)
  if @can_end_before(gap - 1, contents, range) {
    @bounds.insert(gap - 1, contents.low)
    prove every at in gap..@children.size {
      @part(range.span(), at + 1) == divided.part(range.span(), at)
    }

    return (gap, gap)
  }

  (first, end) = @isolate(contents, range, shape)
  spec isolated = self
  proof children_are_inside(self, range.span(), first, end, contents.span())
  @bounds.remove_range(first, end - 1)
  prove every at in end..@children.size {
    @part(range.span(), at - end + first + 1) == isolated.part(range.span(), at)
  }

  (first, end)
}

// Whether `gap` has one range to itself, in place of the children from `first` up to `end`.
spec fn Branch.has_gap(self, span: Span, gap: Span, first: Int, end: Int) -> Bool {
  0 <= first <= end <= @children.size
    and @bounds.count() == @children.size - (end - first)
    and @part(span, first) == gap
    and (every at in 0..first { @children[at].fits(@part(span, at)) })
    and every at in end..@children.size { @children[at].fits(@part(span, at - end + first + 1)) }
}

// Whether a child whose range ends with `contents` could end before it. It has no keys there, so
// that depends on its bounds.
fn Branch.can_end_before(self, at: Int, contents: Range, range: Range) -> Bool {
  proved require @fits(range.span()) and is_cut(contents.span(), contents.span())
  proved require 0 <= at < @children.size and @edge(range.span(), at + 1) == contents.high
  proved require every item in @children[at].items() { item.key.less(contents.low) }
  claim if result {
    @children[at].fits(Span { low: @edge(range.span(), at), high: contents.low })
  }

  (child, part) = (@children[at], range.part(@bounds, at))
  if not part.low.less(contents.low) { return false }
  proof child_may_end_sooner(child, part.low, contents.low)
  :branch(branch) = child.node else return true

  last = branch.children.size - 1
  proof items_around(branch.children, last)
  branch.can_end_before(last, contents.without(child.lift), part.without(child.lift))
}

// Splits children so that none is partly in `contents`, and returns the positions of those that are
// in it. The pieces may be underfull or empty.
fn Branch.isolate(edit self, contents: Range, range: Range, shape: Shape) -> (Int, Int) {
  proved require @fits(range.span()) and is_cut(contents.span(), range.span())
  claim @fits(range.span()) and @items() == (old self).items()
  claim 0 <= result.0 < result.1 <= @children.size
  claim @edge(range.span(), result.0) == contents.low
    and @edge(range.span(), result.1) == contents.high

  end = @divide(contents.high, range, shape)
  kept = @children.size - end
  first = @divide(contents.low, range, shape)
  (first, @children.size - kept)
}

// Splits the child that `bound` falls in, and returns the position of the first child after it.
fn Branch.divide(edit self, bound: [u8], range: Range, shape: Shape) -> Int {
  spec was = old self

  proved require @fits(range.span()) and is_bound(bound)
  proved require not bound.less(range.low) and not range.high.less(bound)
  claim @fits(range.span()) and @items() == was.items()
  claim 0 <= result <= @children.size and @edge(range.span(), result) == bound

  // The edges after the bound stay as far from the end as they were.
  claim every edge in 0..=was.children.size {
    moved = edge + @children.size - was.children.size
    if bound.less(was.edge(range.span(), edge)) {
      result < moved and @edge(range.span(), moved) == was.edge(range.span(), edge)
    }
  }

  proof bounds_are_in_order(self, range.span())
  prove every j in 0..=was.children.size {
    every i in 0..j { was.edge(range.span(), i).less(was.edge(range.span(), j)) }
  } by {
    edges_rise(was, range.span(), i, j)
  }

  if bound == range.high { return @children.size }
  at = @bounds.count_through(bound)
  part = range.part(@bounds, at)
  if bound == part.low { return at }

  lift = @children[at].lift
  prove @children[at].can_lift(part.span())
  proof order.span_shares_prefix(part.span(), @children[at].prefix, bound)

  // allow(may-not-terminate): each call is one level further down the tree
  after = @children[at].node.split_off(bound[lift..], part.without(lift), shape)
  proof child_has_changed(was, self, range.span(), at)
  proof lists.prefix_spreads(@children[at].prefix, @children[at].node.items(), after.items())
  @add_after(at, bound, after, range)
  at + 1
}

// Removes the keys from `bound` on, and returns them as a node of the same height.
fn Node.split_off(edit self, bound: [u8], range: Range, shape: Shape) -> Node<V> {
  proved require @fits(range.span()) and is_bound(bound)
  proved require range.low.less(bound) and bound.less(range.high)
  claim are_halves(self, result, range.span(), bound)
    and @items() + result.items() == (old self).items()

  match edit self {
    :leaf(leaf) => {
      at = leaf.count_before(bound)
      :leaf(leaves.split_off(edit leaf, at))
    }
    :branch(branch) => {
      at = branch.divide(bound, range, shape)
      var after = Box.of(branch.split_at(at, proof_only(range.span())))
      branch.settle(at - 1, Range { ..range, high: bound }, shape)
      after.settle(0, Range { ..range, low: bound }, shape)
      :branch(after)
    }
  }
}

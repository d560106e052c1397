// Nodes, and the changes to one key. A change may leave its node out of shape, and the parent then
// puts that right with `settle`.

part of tree

type Node<V: Owned> = leaf(Box<Leaf<V>>) | branch(Box<Branch<V>>)
type Branch<V: Owned> { bounds: Bounds, children: List<Child<V>> }

// `prefix` is the bytes that were lifted. The code finds them at the start of the child's range.
type Child<V: Owned> { lift: Size, node: Node<V>, prefix: ProofOnly<List<u8>> }

// The keys from `low` up to, but not including, `high`. A node doesn't store its own range, so
// that's passed down to it. Claims say the same with a Span, which owns its bytes.
type Range { low: [u8], high: [u8] }

const after_every_key: [u8] = [0xff]

fn everything() -> Range {
  claim result.span() == all_keys()

  Range { low: "", high: after_every_key }
}

// Returns the size of the folder that every key in the range is in, with its last slash.
fn Range.lift(self) -> Size {
  claim result <= @low.size and is_folder(@low[..result]) and @high.starts_with(@low[..result])

  if @low.common_prefix(@high).find_last('/') is some(slash) { slash + 1 } else { 0 }
}

fn Range.without(self, lift: Size) -> Range { Range { low: @low[lift..], high: @high[lift..] } }

// Returns the part of a branch's range that one of its children has.
fn Range.part(self, bounds: Bounds, at: Int) -> Range {
  Range {
    low: if at == 0 { @low } else { bounds.get(at - 1) },
    high: if at == bounds.count() { @high } else { bounds.get(at) },
  }
}

fn Node.empty() -> Node<V> {
  claim result.fits(all_keys()) and result.items() == []

  :leaf(Box.of(Leaf.new()))
}

fn Branch.around(take node: Node<V>) -> Branch<V> {
  proved require node.fits(all_keys())
  claim result.fits(all_keys()) and result.items() == node.items()

  branch = Branch {
    bounds: Bounds.new(),
    children: [Child { lift: 0, node, prefix: proof_only([]) }],
  }

  branch
}

fn Node.into_leaf(take self) -> Box<Leaf<V>> {
  :leaf(leaf) = take self else panic("only nodes of one height are joined")
  leaf
}

fn Node.fill(self, shape: Shape) -> Fill {
  if self is :leaf(_) { shape.leaves } else { shape.branches }
}

fn Node.count(self) -> Size {
  match self {
    :leaf(leaf) => leaf.count()
    :branch(branch) => branch.children.size
  }
}

// Replaces the first `size` bytes of every key under this node, which its range has to share. Only
// this node is rewritten, since those bytes were lifted out of its children.
fn Node.replace_prefix(edit self, size: Size, prefix: [u8], span: ProofOnly<Span>) {
  proved require @fits(span) and can_replace(span, size, prefix)
  claim @fits(span.without(size).under(prefix))
  claim if size == 0 { @items() == prefixed(prefix, (old self).items()) }
  claim if prefix.is_empty() { prefixed(span.low[..size], @items()) == (old self).items() }

  spec rest = stripped(size, @items())
  proof items_are_in_order(self, span)
  proof lists.prefix_comes_off(span.low[..size], @items(), span)
  proof lists.prefix_keeps_items(prefix, rest, span.without(size))
  if size == 0 and prefix.is_empty() { return }

  match edit self {
    :leaf(leaf) => leaf.replace_prefix(size, prefix)
    :branch(branch) => branch.replace_prefix(size, prefix, span)
  }
}

// A prefix is either added or removed, and it's always whole folders.
spec fn can_replace(span: Span, size: Int, prefix: [u8]) -> Bool {
  (size == 0 or prefix.size == 0)
    and is_folder(prefix)
    and is_storable(prefix)
    and 0 <= size <= span.low.size
    and is_folder(span.low[..size])
    and span.starts_with(span.low[..size])
}

fn Branch.replace_prefix(edit self, size: Size, prefix: [u8], span: ProofOnly<Span>) {
  proved require @fits(span) and can_replace(span, size, prefix)
  claim @fits(span.without(size).under(prefix))
  claim @items() == prefixed(prefix, stripped(size, (old self).items()))

  spec was = self
  prove every at in 0..@children.size { @children[at].lift == @children[at].prefix.size }
  @bounds.replace_prefix(size, prefix)
  for edit child in @children {
    child.lift += prefix.size - size
    child.prefix = proof_only(prefix + skip(child.prefix, size))
  }

  proof children_move(was.children, @children, size, prefix)
  prove every at in 0..@children.size {
    @children[at].fits(@part(span.without(size).under(prefix), at))
  } by {
    child_moves(was.children[at], @children[at], was.part(span, at), size, prefix)
  }
}

// A new key's leaf has to have room.
fn Node.put(
  edit self,
  spot: Spot,
  level: Int,
  key: [u8],
  take value: V,
  place: ProofOnly<Place>,
) -> V? {
  proved require @leads_to(spot, level, place) and place.key == key and is_storable(key)
  claim @fits(place.span) and result == lookup((old self).items(), place.rest())
  claim @items()
    == spliced((old self).items(), only(place.rest()), [Item { key: place.rest(), value }])

  spec was = self
  match edit self {
    :leaf(leaf) => {
      proof leaf_is_spliced(leaf.items(), place.span, place.rest(), spot.at, [
        Item { key: place.rest(), value },
      ])
      if spot.is_found { return leaf.replace(spot.at, value) }
      leaf.insert(spot.at, key, spot.lifted, value)
      none
    }
    :branch(branch) => {
      at = spot.route[level]
      spec before = branch.value
      spec next = was.place_in(place, at)
      proof search_goes_down(was, before, place, at, [Item { key: next.rest(), value }])

      // allow(may-not-terminate): each call is one level further down the tree
      replaced = branch.children[at].node.put(spot, level + 1, key, value, proof_only(next))
      proof child_has_changed(before, branch.value, place.span, at)
      replaced
    }
  }
}

fn Node.remove(edit self, spot: Spot, level: Int, place: ProofOnly<Place>) -> V {
  proved require @leads_to(spot, level, place) and spot.is_found
  claim @fits(place.span) and lookup((old self).items(), place.rest()) == some(result)
  claim @items() == spliced((old self).items(), only(place.rest()), [])

  spec was = self
  match edit self {
    :leaf(leaf) => {
      proof leaf_is_spliced(leaf.items(), place.span, place.rest(), spot.at, [])
      leaf.remove(spot.at)
    }
    :branch(branch) => {
      at = spot.route[level]
      spec before = branch.value
      proof search_goes_down(was, before, place, at, [])
      value = branch.children[at].node.remove(spot, level + 1, proof_only(was.place_in(place, at)))
      proof child_has_changed(before, branch.value, place.span, at)
      value
    }
  }
}

// Settles each node on the way down to a key's leaf, which is first split if it's full.
fn Branch.mend(edit self, key: [u8], range: Range, shape: Shape) {
  proved require @fits(range.span()) and is_searchable(key)
  claim @fits(range.span()) and @items() == (old self).items()

  spec was = self
  proof bounds_are_in_order(self, range.span())
  at = @bounds.count_through(key)
  edit child = @children[at]
  match edit child.node {
    :leaf(leaf) => if leaf.count() == shape.leaves.most { @halve(at, range, shape) }
    :branch(branch) => {
      branch.mend(key[child.lift..], range.part(@bounds, at).without(child.lift), shape)
      proof child_has_changed(was, self, range.span(), at)
    }
  }

  @settle(at, range, shape)
}

// Brings a child within the tree's Shape, whatever its size now is. An only child has nothing to
// merge with, so it may stay underfull. This branch is then underfull too, and `merge` mends the
// child when this branch is merged in its turn.
fn Branch.settle(edit self, changed: Int, range: Range, shape: Shape) {
  proved require @fits(range.span())
  claim @fits(range.span()) and @items() == (old self).items()

  var at = changed
  fill = @children[at].node.fill(shape)
  while @children[at].node.count() < fill.least and @children.size > 1 {
    at = max(at - 1, 0)

    // allow(may-not-terminate): mending a seam goes down one level of the tree each time
    @merge(at, range, shape)
  }

  if @children[at].node.count() > fill.most {
    @halve(at, range, shape)
    @settle(at + 1, range, shape)
    @settle(at, range, shape)
  }
}

// Settles the children on both sides of the gap before position `at`.
fn Branch.settle_seam(edit self, at: Int, range: Range, shape: Shape) {
  proved require @fits(range.span())
  claim @fits(range.span()) and @items() == (old self).items()

  if at < @children.size { @settle(at, range, shape) }
  if 0 < at <= @children.size { @settle(at - 1, range, shape) }
}

// Splits a child near its middle. A short bound there is quick to compare, and leaves long lifts on
// both sides of it.
fn Branch.halve(edit self, at: Int, range: Range, shape: Shape) {
  proved require @fits(range.span())
  claim @fits(range.span()) and @items() == (old self).items()

  spec was = self
  spec part = @part(range.span(), at)
  edit child = @children[at]
  var bound = copy range.part(@bounds, at).low[..child.lift]
  after = child.node.halve(edit bound, shape, proof_only(part.without(child.lift)))
  proof bound_comes_up(was.children[at], part, skip(bound, was.children[at].lift))
  proof child_has_changed(was, self, range.span(), at)
  @add_after(at, bound, after, range)
}

// Removes about the second half of a node and returns it, and adds the bound before it to `out`.
fn Node.halve(edit self, edit out: List<u8>, shape: Shape, span: ProofOnly<Span>) -> Node<V> {
  spec start = (old out).size

  proved require @fits(span)
  claim out.starts_with(old out) and is_bound(skip(out, start))
  claim span.low.less(skip(out, start)) and skip(out, start).less(span.high)
  claim are_halves(self, result, span, skip(out, start))
    and @items() + result.items() == (old self).items()

  margin = max(@count() / 3, @fill(shape).least)
  match edit self {
    :leaf(leaf) => {
      gap = leaf.widest_gap(margin)
      leaf.add_bound(gap, edit out)
      proof bound_parts_leaf(leaf.items(), span, skip(out, start), gap)
      :leaf(leaf.take_range(gap, leaf.count()))
    }
    :branch(branch) => {
      gap = branch.widest_gap(margin)
      out.extend(branch.bounds.get(gap - 1))
      prove skip(out, start) == branch.bounds.key(gap - 1)
      proof edges_rise(branch.value, span, 0, gap)
      proof edges_rise(branch.value, span, gap, branch.children.size)
      :branch(Box.of(branch.split_at(gap, span)))
    }
  }
}

// Whether two nodes fit the parts of a span that are on either side of a bound.
spec fn are_halves<V: Owned>(left: Node<V>, right: Node<V>, span: Span, bound: [u8]) -> Bool {
  left.fits(Span { low: span.low, high: bound })
    and right.fits(Span { low: bound, high: span.high })
}

// Returns the position after the shortest bound that has at least `margin` children on each side.
fn Branch.widest_gap(self, margin: Size) -> Int {
  var best = @children.size / 2
  for gap in margin..=@children.size - margin {
    if @bounds.get(gap - 1).size < @bounds.get(best - 1).size { best = gap }
  }

  best
}

// Removes the children from position `at` on, and returns them. The bound before them is dropped.
fn Branch.split_at(edit self, at: Int, span: ProofOnly<Span>) -> Branch<V> {
  spec bound = (old self).bounds.key(at - 1)

  proved require @fits(span)
  claim @fits(Span { low: span.low, high: bound })
    and result.fits(Span { low: bound, high: span.high })
  claim @items() + result.items() == (old self).items()

  proof {
    if 0 <= at <= @children.size { items_part(@children, at) }
  }

  bounds = @bounds.copy_range(at, @bounds.count())
  @bounds.remove_range(at - 1, @bounds.count())
  Branch { bounds, children: @children.split_off(at) }
}

// Adds a node that was split off from a child at `bound`.
fn Branch.add_after(edit self, at: Int, bound: [u8], take node: Node<V>, range: Range) {
  spec was = old self
  spec part = was.part(range.span(), at)

  proved require @fits_around(range.span(), at)
  proved require is_bound(bound) and part.low.less(bound) and bound.less(part.high)
  proved require @children.get(at) is some(child)
    and are_halves(child.node, node, part.without(child.lift), skip(bound, child.lift))
  claim @fits(range.span())
  claim @items()
    == items_of(was.children[..at])
      + was.children[at].items()
      + prefixed(was.children[at].prefix, node.items())
      + items_of(was.children[at + 1..])
  claim @bounds.count() == was.bounds.count() + 1 and @bounds.key(at) == bound
  claim every i in at + 1..@bounds.count() { @bounds.key(i) == was.bounds.key(i - 1) }

  proof order.span_shares_prefix(part, @children[at].prefix, bound)
  @bounds.insert(at, bound)
  @children.insert(at + 1, Child { lift: @children[at].lift, node, prefix: @children[at].prefix })
  prove @children[at].fits(@part(range.span(), at))
    and @children[at + 1].fits(@part(range.span(), at + 1))
  prove @fits(range.span())
  proof {
    items_around(@children, at)
    items_around(@children, at + 1)
  }

  @lift_more(at, range)
  @lift_more(at + 1, range)
}

// Lifts all that a child's range allows out of it.
fn Branch.lift_more(edit self, at: Int, range: Range) {
  proved require @fits(range.span())
  claim @fits(range.span()) and @items() == (old self).items() and @bounds == old @bounds

  spec was = self
  edit child = @children[at]
  inner = range.part(@bounds, at).without(child.lift)
  size = inner.lift()
  prove child.can_lift(was.part(range.span(), at))
  child.node.replace_prefix(size, "", proof_only(inner.span()))
  proof lists.prefixes_add_up(child.prefix, inner.low[..size], child.node.items())
  child.lift += size
  child.prefix = proof_only(child.prefix + inner.low[..size])
  prove child.fits(was.part(range.span(), at))
  proof {
    items_around(@children, at)
    items_around(was.children, at)
  }
}

// Puts all but the first `lift` bytes of a child's prefix back in it. `bound` is one of its ends.
fn Child.lift_less(edit self, lift: Size, bound: [u8], span: ProofOnly<Span>) {
  proved require @fits(span)
    and bound.starts_with(@prefix)
    and lift <= @lift
    and lift <= bound.size
    and is_folder(bound[..lift])
  claim @fits(span)
    and @items() == (old self).items()
    and @lift == lift
    and @prefix == bound[..lift]

  prove span.without(@lift).without(0).under(bound[lift..@lift]) == span.without(lift)
  @node.replace_prefix(0, bound[lift..@lift], proof_only(span.without(@lift)))
  @lift = lift
  @prefix = proof_only(bound[..lift])
}

// Joins the next child to this one. Two leaves that won't fit in one share their keys out instead.
fn Branch.merge(edit self, at: Int, range: Range, shape: Shape) {
  proved require @fits(range.span())
  claim @fits(range.span()) and @items() == (old self).items()

  spec was = self
  var next = @children.remove(at + 1)
  edit child = @children[at]
  spec (first, second) = (was.part(range.span(), at), was.part(range.span(), at + 1))
  lift = min(child.lift, next.lift)
  bound = @bounds.get(at)
  child.lift_less(lift, bound, proof_only(first))
  next.lift_less(lift, bound, proof_only(second))

  spec part = Span { low: first.low, high: second.high }
  spec (inner, prefix, middle) = (part.without(lift), child.prefix, first.high[lift..])
  spec both = child.node.items() + next.node.items()
  proof lists.prefix_spreads(child.prefix, child.node.items(), next.node.items())
  proof lift_is_storable(child, first)
  proof lift_is_storable(next, second)
  prove child.can_lift(part)
  match edit child.node {
    :leaf(leaf) => {
      var other = next.node.into_leaf()
      proof lists.joins_in_order(leaf.items(), other.items(), inner, middle)
      @bounds.remove_range(at, at + 1)
      if leaf.count() + other.count() <= shape.leaves.most {
        leaves.append(edit leaf, other)
        proof children_have_merged(was, self, range.span(), at)
        return
      }

      var new_bound = copy range.part(@bounds, at).low[..lift]
      leaf.share_with(edit other.value, edit new_bound)
      proof bound_parts_leaf(both, inner, new_bound[lift..], leaf.count())
      prove leaf.items() == both[..leaf.count()] and other.items() == both[leaf.count()..]
      proof lists.prefix_spreads(prefix, leaf.items(), other.items())
      proof children_have_merged(was, self, range.span(), at)
      proof bound_comes_up(@children[at], part, new_bound[lift..])
      @add_after(at, new_bound, :leaf(other), range)
    }
    :branch(branch) => {
      :branch(other) = edit next.node else panic("siblings have one height")
      seam = branch.children.size
      branch.append(bound[lift..], edit other.value, proof_only(inner))
      @bounds.remove_range(at, at + 1)
      branch.settle_seam(seam, range.part(@bounds, at).without(lift), shape)
      prove @children[at].node.fits(inner)
      proof children_have_merged(was, self, range.span(), at)
    }
  }
}

// Takes all the children of the next branch, which starts at `bound`.
fn Branch.append(edit self, bound: [u8], edit next: Branch<V>, span: ProofOnly<Span>) {
  proved require @fits(Span { low: span.low, high: bound })
    and next.fits(Span { low: bound, high: span.high })
  claim @fits(span) and @items() == (old self).items() + (old next).items()

  seam = @children.size
  @bounds.insert(seam - 1, bound)
  @bounds.splice(seam, next.bounds)
  @children.append(next.children.take())
}

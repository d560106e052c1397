// Nodes, and the changes to one key. A change may leave its node out of shape, and the parent then
// puts that right with `settle`.

part of tree

type Node<V: Owned> = leaf(Box<Leaf<V>>) | branch(Box<Branch<V>>)
type Branch<V: Owned> { bounds: Bounds, children: List<Child<V>> }
type Child<V: Owned> { lift: Size, node: Node<V> }

// The keys from `low` up to, but not including, `high`. A node doesn't store its own range, so
// that's passed down to it.
type Range { low: [u8], high: [u8] }

const after_every_key: [u8] = [0xff]

fn everything() -> Range { Range { low: "", high: after_every_key } }

// Returns the size of the folder that every key in the range is in, with its last slash.
fn Range.lift(self) -> Size {
  if @low.common_prefix(@high).find_last('/') is some(slash) { slash + 1 } else { 0 }
}

fn Range.without(self, lift: Size) -> Range { Range { low: @low[lift..], high: @high[lift..] } }

// Returns the part of a branch's range that one of its children has.
fn Range.part(self, bounds: Bounds, at: Int) -> Range {
  Range {
    low: if at == 0 { @low } else { bounds.get(at - 1) },
    high: if at == bounds.count() { @high } else { bounds.get(at) },
  }
}

fn Node.empty() -> Node<V> { :leaf(Box.of(Leaf.new())) }

fn Branch.around(take node: Node<V>) -> Branch<V> {
  Branch { bounds: Bounds.new(), children: [Child { lift: 0, node }] }
}

fn Node.into_leaf(take self) -> Box<Leaf<V>> {
  :leaf(leaf) = take self else panic("only nodes of one height are joined")
  leaf
}

fn Node.fill(self, shape: Shape) -> Fill {
  if self is :leaf(_) { shape.leaves } else { shape.branches }
}

fn Node.count(self) -> Size {
  match self {
    :leaf(leaf) => leaf.count()
    :branch(branch) => branch.children.size
  }
}

// Replaces the first `size` bytes of every key under this node, which its range has to share. Only
// this node is rewritten, since those bytes were lifted out of its children.
fn Node.replace_prefix(edit self, size: Size, prefix: [u8]) {
  if size == 0 and prefix.is_empty() { return }

  match edit self {
    :leaf(leaf) => leaf.replace_prefix(size, prefix)
    :branch(branch) => branch.replace_prefix(size, prefix)
  }
}

fn Branch.replace_prefix(edit self, size: Size, prefix: [u8]) {
  @bounds.replace_prefix(size, prefix)
  for edit child in @children { child.lift += prefix.size - size }
}

// A new key's leaf has to have room.
fn Node.put(edit self, spot: Spot, level: Int, key: [u8], take value: V) -> V? {
  match edit self {
    :leaf(leaf) => {
      if spot.is_found { return leaf.replace(spot.at, value) }
      leaf.insert(spot.at, key, spot.lifted, value)
      none
    }

    // allow(may-not-terminate): each call is one level further down the tree
    :branch(branch) => branch.children[spot.route[level]].node.put(spot, level + 1, key, value)
  }
}

fn Node.remove(edit self, spot: Spot, level: Int) -> V {
  match edit self {
    :leaf(leaf) => leaf.remove(spot.at)
    :branch(branch) => branch.children[spot.route[level]].node.remove(spot, level + 1)
  }
}

// Settles each node on the way down to a key's leaf, which is first split if it's full.
fn Branch.mend(edit self, key: [u8], range: Range, shape: Shape) {
  at = @bounds.count_through(key)
  edit child = @children[at]
  match edit child.node {
    :leaf(leaf) => if leaf.count() == shape.leaves.most { @halve(at, range, shape) }
    :branch(branch) =>
      branch.mend(key[child.lift..], range.part(@bounds, at).without(child.lift), shape)
  }

  @settle(at, range, shape)
}

// Brings a child within the tree's Shape, whatever its size now is. An only child has nothing to
// merge with, so it may stay underfull. This branch is then underfull too, and `merge` mends the
// child when this branch is merged in its turn.
fn Branch.settle(edit self, changed: Int, range: Range, shape: Shape) {
  var at = changed
  fill = @children[at].node.fill(shape)
  while @children[at].node.count() < fill.least and @children.size > 1 {
    at = max(at - 1, 0)

    // allow(may-not-terminate): mending a seam goes down one level of the tree each time
    @merge(at, range, shape)
  }

  if @children[at].node.count() > fill.most {
    @halve(at, range, shape)
    @settle(at + 1, range, shape)
    @settle(at, range, shape)
  }
}

// Settles the children on both sides of the gap before position `at`.
fn Branch.settle_seam(edit self, at: Int, range: Range, shape: Shape) {
  if at < @children.size { @settle(at, range, shape) }
  if 0 < at <= @children.size { @settle(at - 1, range, shape) }
}

// Splits a child near its middle. A short bound there is quick to compare, and leaves long lifts on
// both sides of it.
fn Branch.halve(edit self, at: Int, range: Range, shape: Shape) {
  edit child = @children[at]
  margin = max(child.node.count() / 3, child.node.fill(shape).least)
  var bound = copy range.part(@bounds, at).low[..child.lift]
  after: Node<V> = match edit child.node {
    :leaf(leaf) => {
      gap = leaf.widest_gap(margin)
      leaf.add_bound(gap, edit bound)
      :leaf(leaf.take_range(gap, leaf.count()))
    }
    :branch(branch) => {
      gap = branch.widest_gap(margin)
      bound.extend(branch.bounds.get(gap - 1))
      :branch(Box.of(branch.split_at(gap)))
    }
  }

  @add_after(at, bound, after, range)
}

// Returns the position after the shortest bound that has at least `margin` children on each side.
fn Branch.widest_gap(self, margin: Size) -> Int {
  var best = @children.size / 2
  for gap in margin..=@children.size - margin {
    if @bounds.get(gap - 1).size < @bounds.get(best - 1).size { best = gap }
  }

  best
}

// Removes the children from position `at` on, and returns them. The bound before them is dropped.
fn Branch.split_at(edit self, at: Int) -> Branch<V> {
  bounds = @bounds.copy_range(at, @bounds.count())
  @bounds.remove_range(at - 1, @bounds.count())
  Branch { bounds, children: @children.split_off(at) }
}

// Adds a node that was split off from a child at `bound`.
fn Branch.add_after(edit self, at: Int, bound: [u8], take node: Node<V>, range: Range) {
  @bounds.insert(at, bound)
  @children.insert(at + 1, Child { lift: @children[at].lift, node })
  for part in at..=at + 1 {
    edit child = @children[part]
    lift = child.lift + range.part(@bounds, part).without(child.lift).lift()
    child.node.replace_prefix(lift - child.lift, "")
    child.lift = lift
  }
}

// Joins the next child to this one. Two leaves that won't fit in one share their keys out instead.
fn Branch.merge(edit self, at: Int, range: Range, shape: Shape) {
  Child { lift: next_lift, node: taken } = take @children.remove(at + 1)
  var next = taken
  edit child = @children[at]
  lift = min(child.lift, next_lift)
  bound = @bounds.get(at)
  child.node.replace_prefix(0, bound[lift..child.lift])
  next.replace_prefix(0, bound[lift..next_lift])
  child.lift = lift

  match edit child.node {
    :leaf(leaf) => {
      var other = next.into_leaf()
      @bounds.remove_range(at, at + 1)
      if leaf.count() + other.count() <= shape.leaves.most {
        return leaves.append(edit leaf, other)
      }

      var new_bound = copy range.part(@bounds, at).low[..lift]
      leaf.share_with(edit other.value, edit new_bound)
      @add_after(at, new_bound, :leaf(other), range)
    }
    :branch(branch) => {
      :branch(other) = edit next else panic("siblings have one height")
      seam = branch.children.size
      branch.bounds.insert(seam - 1, bound[lift..])
      branch.bounds.splice(seam, other.bounds)
      branch.children.append(other.children.take())
      @bounds.remove_range(at, at + 1)
      branch.settle_seam(seam, range.part(@bounds, at).without(lift), shape)
    }
  }
}

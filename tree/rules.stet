// What claims mean by a node's items, and by a node that's in order. None of this is compiled.

part of tree

// The keys under a node, without what was lifted above it, and their values.
spec fn Node.items(self) -> [Item<V>] {
  opaque
  match self {
    :leaf(leaf) => leaf.items()
    :branch(branch) => branch.children.flat_map(child => prefixed(child.prefix, child.node.items()))
  }
}

spec fn items_of<V: Owned>(children: [Child<V>]) -> [Item<V>] {
  opaque
  children.flat_map(child => prefixed(child.prefix, child.node.items()))
}

spec fn Branch.items(self) -> [Item<V>] { items_of(@children) }

spec fn Child.items(self) -> [Item<V>] { prefixed(@prefix, @node.items()) }

spec fn Node.branch_levels(self) -> Int {
  claim result >= 0
  claim if self is :branch(branch) {
    every child in branch.children { child.node.branch_levels() < result }
  }

  :branch(branch) = self else return 0
  below = branch.children.map(child => child.node.branch_levels())
  prove every at in 0..below.size { branch.children[at].node.branch_levels() == below[at] }
  1 + greatest(below)
}

spec fn greatest(numbers: [Int]) -> Int {
  claim result >= 0 and every number in numbers { number <= result }

  last = numbers.last() else return 0
  max(greatest(numbers[..numbers.size - 1]), last)
}

// Whether all that's under a node is in order, for a node that has this span. Its balance isn't
// part of this, since no answer depends on that.
spec fn Node.fits(self, span: Span) -> Bool {
  opaque
  match self {
    :leaf(leaf) => leaf.is_valid() and lie_in(leaf.items(), span)
    :branch(branch) => branch.fits(span)
  }
}

spec fn Branch.fits(self, span: Span) -> Bool {
  @children.size == @bounds.count() + 1
    and every at in 0..@children.size { @children[at].fits(@part(span, at)) }
}

spec fn Child.fits(self, span: Span) -> Bool {
  opaque
  @can_lift(span) and @node.fits(span.without(@lift))
}

spec fn Child.can_lift(self, span: Span) -> Bool {
  span.is_proper() and @lift == @prefix.size and is_folder(@prefix) and span.starts_with(@prefix)
}

// Where the child at a position starts, which is where the one before it ends.
spec fn Branch.edge(self, span: Span, at: Int) -> [u8] {
  if at <= 0 { span.low } else if at > @bounds.count() { span.high } else { @bounds.key(at - 1) }
}

spec fn Branch.part(self, span: Span, at: Int) -> Span {
  Span { low: @edge(span, at), high: @edge(span, at + 1) }
}

// Whether all of a branch's children fit, but for one that's being changed.
spec fn Branch.fits_around(self, span: Span, changed: Int) -> Bool {
  @children.size == @bounds.count() + 1
    and 0 <= changed < @children.size
    and @children[changed].can_lift(@part(span, changed))
    and every at in 0..@children.size { at == changed or @children[at].fits(@part(span, at)) }
}

// Whether this has the same children as an earlier branch, but for the node of one.
spec fn Branch.differs_at(self, earlier: Branch<V>, at: Int) -> Bool {
  0 <= at < @children.size
    and @children.size == earlier.children.size
    and @bounds == earlier.bounds
    and @children[at].lift == earlier.children[at].lift
    and @children[at].prefix == earlier.children[at].prefix
    and every other in 0..@children.size {
      other == at or @children[other] == earlier.children[other]
    }
}

spec fn Range.span(self) -> Span { Span { low: @low, high: @high } }

// How far a search has got: its whole key, how much of that was lifted above a node, and the
// node's span.
spec data Place { key: List<u8>, lifted: Int, span: Span }

spec fn start_of(key: [u8]) -> Place { Place { key, lifted: 0, span: all_keys() } }

spec fn Place.rest(self) -> [u8] { skip(@key, @lifted) }

spec fn Node.place_in(self, place: Place, at: Int) -> Place {
  :branch(branch) = self else return place
  child = branch.children.get(at) else return place
  span = branch.part(place.span, at).without(child.lift)
  Place { key: place.key, lifted: place.lifted + child.lift, span }
}

// Whether a search for a key rightly comes to this node.
spec fn Node.is_at(self, place: Place) -> Bool {
  @fits(place.span)
    and place.span.has(place.rest())
    and not place.key.has(0xff)
    and 0 <= place.lifted <= place.key.size
    and is_folder(place.key[..place.lifted])
}

// Whether the rest of a spot's route leads from this node to its key's position.
spec fn Node.leads_to(self, spot: Spot, level: Int, place: Place) -> Bool {
  opaque
  @is_at(place) and match self {
    :leaf(leaf) => spot.describes(leaf.items(), place)
    :branch(branch) => 0 <= level < most_levels
      and spot.route[level] < branch.children.size
      and branch.part(place.span, spot.route[level]).has(place.rest())
      and branch.children[spot.route[level]].node.leads_to(
        spot,
        level + 1,
        @place_in(place, spot.route[level]),
      )
  }
}

spec fn Spot.describes<V: Owned>(self, items: [Item<V>], place: Place) -> Bool {
  @lifted == place.lifted
    and is_position(items, place.rest(), @at)
    and @is_found == (@at < items.size and items[@at].key == place.rest())
    and if @has_neighbor { has_key_with(items, folder_of(place.rest())) }
}

// Why a node that fits its span has its items in order, and stays so as its children change.

part of tree

proof fn branch_has_items<V: Owned>(node: Node<V>) {
  about node.items()
  claim if node is :branch(branch) { node.items() == branch.items() }
  claim if node is :leaf(leaf) { node.items() == leaf.items() }
}

proof fn items_part<V: Owned>(children: [Child<V>], at: Int) {
  require 0 <= at <= children.size
  claim items_of(children) == items_of(children[..at]) + items_of(children[at..])
}

proof fn items_join<V: Owned>(first: [Child<V>], second: [Child<V>]) {
  claim items_of(first + second) == items_of(first) + items_of(second)
  claim if first.size == 0 { items_of(first) == [] }
  claim if second.size == 0 { items_of(second) == [] }
}

proof fn items_around<V: Owned>(children: [Child<V>], at: Int) {
  require 0 <= at < children.size
  claim items_of(children[..at + 1]) == items_of(children[..at]) + children[at].items()
  claim items_of(children[at..]) == children[at].items() + items_of(children[at + 1..])
  claim items_of(children)
    == items_of(children[..at]) + children[at].items() + items_of(children[at + 1..])
}

proof fn lift_is_storable<V: Owned>(child: Child<V>, span: Span) {
  require child.can_lift(span)
  claim is_storable(child.prefix)
  claim span.without(child.lift).under(child.prefix) == span
    and span.without(child.lift).is_proper()
}

proof fn edges_rise<V: Owned>(branch: Branch<V>, span: Span, i: Int, j: Int) {
  require branch.fits(span), 0 <= i <= j <= branch.children.size
  decreases j
  claim if i < j { branch.edge(span, i).less(branch.edge(span, j)) }

  if i < j { edges_rise(branch, span, i, j - 1) }
}

proof fn bounds_are_in_order<V: Owned>(branch: Branch<V>, span: Span) {
  require branch.fits(span)
  claim branch.bounds.are_in_order() and span.is_proper()

  prove every at in 0..branch.bounds.count() {
    branch.bounds.key(at).less(branch.edge(span, at + 2)) and is_bound(branch.bounds.key(at))
  }

  edges_rise(branch, span, 0, branch.children.size)
}

proof fn items_are_in_order<V: Owned>(node: Node<V>, span: Span) {
  require node.fits(span)
  claim lie_in(node.items(), span) and is_sorted(node.items())

  if node is :branch(branch) {
    prove every at in 0..branch.children.size {
      lie_in(branch.children[at].items(), branch.part(span, at))
    } by {
      inner = branch.part(span, at).without(branch.children[at].lift)
      items_are_in_order(branch.children[at].node, inner)
      lift_is_storable(branch.children[at], branch.part(span, at))
      lists.prefix_keeps_items(branch.children[at].prefix, branch.children[at].node.items(), inner)
    }

    run_is_in_order(branch.value, span, 0, branch.children.size)
  }
}

proof fn run_is_in_order<V: Owned>(branch: Branch<V>, span: Span, first: Int, end: Int) {
  require branch.fits(span), 0 <= first <= end <= branch.children.size
  require every at in 0..branch.children.size {
    lie_in(branch.children[at].items(), branch.part(span, at))
  }

  decreases end
  claim lie_in(items_of(branch.children[first..end]), Span {
    low: branch.edge(span, first),
    high: branch.edge(span, end),
  })

  whole = Span { low: branch.edge(span, first), high: branch.edge(span, end) }
  if first == end {} else {
    run_is_in_order(branch, span, first, end - 1)
    edges_rise(branch, span, first, end - 1)
    lists.joins_in_order(
      items_of(branch.children[first..end - 1]),
      branch.children[end - 1].items(),
      whole,
      branch.edge(span, end - 1),
    )
  }
}

// An edge parts the items just as it parts the children.
proof fn edge_parts_items<V: Owned>(branch: Branch<V>, span: Span, at: Int) {
  require branch.fits(span), 0 <= at <= branch.children.size
  claim every item in items_of(branch.children[..at]) { item.key.less(branch.edge(span, at)) }
  claim every item in items_of(branch.children[at..]) { not item.key.less(branch.edge(span, at)) }
  claim up_to(branch.items(), branch.edge(span, at)) == items_of(branch.children[..at])
  claim on_from(branch.items(), branch.edge(span, at)) == items_of(branch.children[at..])
  claim lie_in(branch.items(), span) and is_sorted(branch.items())

  prove every i in 0..branch.children.size {
    lie_in(branch.children[i].items(), branch.part(span, i))
  } by {
    inner = branch.part(span, i).without(branch.children[i].lift)
    items_are_in_order(branch.children[i].node, inner)
    lift_is_storable(branch.children[i], branch.part(span, i))
  }

  (before, after) = (items_of(branch.children[..at]), items_of(branch.children[at..]))
  run_is_in_order(branch, span, 0, at)
  run_is_in_order(branch, span, at, branch.children.size)
  edges_rise(branch, span, 0, at)
  edges_rise(branch, span, at, branch.children.size)
  lists.joins_in_order(before, after, span, branch.edge(span, at))
  items_part(branch.children, at)
  lists.position_parts(before + after, branch.edge(span, at), before.size)
}

// What a branch has in a span that's within one child's is what that child has.
proof fn span_goes_down<V: Owned>(
  branch: Branch<V>,
  outer: Span,
  at: Int,
  span: Span,
  middle: [Item<V>],
) {
  require branch.fits(outer), 0 <= at < branch.children.size, branch.part(outer, at).covers(span)

  spec child = branch.children[at]
  spec inner = span.without(child.lift)

  claim child.can_lift(branch.part(outer, at))
    and child.node.fits(branch.part(outer, at).without(child.lift))
  claim span.starts_with(child.prefix) and inner.under(child.prefix) == span
  claim branch.part(outer, at).without(child.lift).covers(inner)
  claim inside(branch.items(), span) == prefixed(child.prefix, inside(child.node.items(), inner))
  claim spliced(branch.items(), span, prefixed(child.prefix, middle))
    == items_of(branch.children[..at])
      + prefixed(child.prefix, spliced(child.node.items(), inner, middle))
      + items_of(branch.children[at + 1..])

  part = branch.part(outer, at)
  prove child.can_lift(part)
  order.span_shares_prefix(part, child.prefix, span.low)
  order.span_shares_prefix(part, child.prefix, span.high)
  order.order_is_in_the_rest(child.prefix, span.high, span.low)
  items_are_in_order(child.node, part.without(child.lift))
  edge_parts_items(branch, outer, at)
  edge_parts_items(branch, outer, at + 1)
  items_around(branch.children, at)
  lists.splice_in_the_middle(
    items_of(branch.children[..at]),
    child.prefix,
    child.node.items(),
    items_of(branch.children[at + 1..]),
    inner,
    middle,
  )
}

// A branch still fits after a change to one child's node, if that node does.
proof fn child_has_changed<V: Owned>(before: Branch<V>, after: Branch<V>, span: Span, at: Int) {
  require before.fits(span), after.differs_at(before, at)
  claim after.fits_around(span, at)
  claim if after.children[at].node.fits(before.part(span, at).without(before.children[at].lift)) {
    after.fits(span)
  }

  claim after.children[..at] == before.children[..at]
    and after.children[at + 1..] == before.children[at + 1..]
  claim after.items()
    == items_of(before.children[..at])
      + after.children[at].items()
      + items_of(before.children[at + 1..])
  claim before.items()
    == items_of(before.children[..at])
      + before.children[at].items()
      + items_of(before.children[at + 1..])

  items_around(before.children, at)
  items_around(after.children, at)
}

// A search that goes into the child whose span has its key stays on the right way.
proof fn search_goes_down<V: Owned>(
  node: Node<V>,
  branch: Branch<V>,
  place: Place,
  at: Int,
  middle: [Item<V>],
) {
  require node is :branch(boxed) and boxed.value == branch, node.is_at(place)
  require 0 <= at < branch.children.size, branch.part(place.span, at).has(place.rest())

  spec child = branch.children[at]
  spec next = node.place_in(place, at)

  claim child.node.is_at(next)
    and place.rest() == child.prefix + next.rest()
    and is_folder(child.prefix)
  claim lookup(node.items(), place.rest()) == lookup(child.node.items(), next.rest())
  claim spliced(node.items(), only(place.rest()), prefixed(child.prefix, middle))
    == items_of(branch.children[..at])
      + prefixed(child.prefix, spliced(child.node.items(), only(next.rest()), middle))
      + items_of(branch.children[at + 1..])

  part = branch.part(place.span, at)
  order.only_has_its_key(place.rest(), part.high)
  span_goes_down(branch, place.span, at, only(place.rest()), middle)
  prove next.rest() == skip(place.rest(), child.lift)
  prove only(place.rest()).without(child.lift) == only(next.rest())
  items_are_in_order(child.node, next.span)
  lists.lookup_is_inside(node.items(), place.rest())
  lists.lookup_is_inside(child.node.items(), next.rest())
}

// These two restate other lemmas for the loops of the searches, whose steps can only name a node.
proof fn search_takes_a_step<V: Owned>(node: Node<V>, place: Place, at: Int) {
  require node.is_at(place)
  require node is :branch(branch)
    and 0 <= at < branch.children.size
    and branch.part(place.span, at).has(place.rest())

  spec next = node.place_in(place, at)

  claim node is :branch(branch)
    and branch.children[at].node.is_at(next)
    and lookup(node.items(), place.rest()) == lookup(branch.children[at].node.items(), next.rest())

  if node is :branch(branch) { search_goes_down(node, branch.value, place, at, []) }
}

proof fn node_can_be_searched<V: Owned>(node: Node<V>, span: Span) {
  require node.fits(span)
  claim is_sorted(node.items())
  claim if node is :branch(branch) { branch.bounds.are_in_order() }

  items_are_in_order(node, span)
  if node is :branch(branch) { bounds_are_in_order(branch.value, span) }
}

// What a spot says about its leaf is true of all that's under each node on its route.
proof fn spot_is_right<V: Owned>(node: Node<V>, spot: Spot, level: Int, place: Place) {
  require node.leads_to(spot, level, place)
  claim node.is_at(place) and spot.is_found == (lookup(node.items(), place.rest()) is not none)
  claim if spot.has_neighbor { has_key_with(node.items(), folder_of(place.rest())) }

  if node is :branch(branch) {
    at = Int(spot.route[level])
    next = node.place_in(place, at)
    search_goes_down(node, branch.value, place, at, [])
    spot_is_right(branch.children[at].node, spot, level + 1, next)
    items_around(branch.children, at)
    order.folder_adds_up(branch.children[at].prefix, next.rest())
    lists.key_keeps_prefix(
      items_of(branch.children[..at]),
      branch.children[at].prefix,
      branch.children[at].node.items(),
      items_of(branch.children[at + 1..]),
      folder_of(next.rest()),
    )
  }
}

// A leaf still fits after a splice within its span.
proof fn leaf_is_spliced<V: Owned>(
  items: [Item<V>],
  outer: Span,
  key: [u8],
  at: Int,
  middle: [Item<V>],
) {
  require lie_in(items, outer), outer.has(key), is_position(items, key, at)
  require middle.size == 0 or (middle.size == 1 and middle[0].key == key and is_storable(key))

  spec is_found = at < items.size and items[at].key == key

  claim lie_in(spliced(items, only(key), middle), outer)
  claim spliced(items, only(key), middle) == items[..at] + middle + items[at + Int(is_found)..]
  claim if is_found {
    lookup(items, key) == some(items[at].value)
  } else {
    lookup(items, key) is none
  }

  lists.key_is_at(items, key, at)
  lists.positions_part(items, only(key), at, at + Int(is_found))
}

// The items follow a change to the start of each child's prefix.
proof fn children_move<V: Owned>(before: [Child<V>], after: [Child<V>], size: Int, prefix: [u8]) {
  require before.size == after.size, size >= 0
  require every at in 0..before.size {
    size <= before[at].prefix.size
      and after[at].prefix == prefix + before[at].prefix[size..]
      and after[at].node == before[at].node
  }

  decreases before.size
  claim items_of(after) == prefixed(prefix, stripped(size, items_of(before)))

  if before.size == 0 {} else {
    last = before.size - 1
    children_move(before[..last], after[..last], size, prefix)
    items_around(before, last)
    items_around(after, last)
    prove after[last].items() == prefixed(prefix, stripped(size, before[last].items()))
  }
}

// A child has the same span inside, whatever is above its lift.
proof fn child_moves<V: Owned>(
  before: Child<V>,
  after: Child<V>,
  span: Span,
  size: Int,
  prefix: [u8],
) {
  require before.fits(span), 0 <= size <= before.prefix.size, is_folder(prefix), is_storable(prefix)
  require after.prefix == prefix + before.prefix[size..],
    after.lift == after.prefix.size,
    after.node == before.node
  claim after.fits(span.without(size).under(prefix))

  moved = span.without(size).under(prefix)
  order.order_is_in_the_rest(before.prefix[..size], span.low, span.high)
  prove after.can_lift(moved)
}

// Nothing is lifted out of a child that has every key.
proof fn only_child_will_do<V: Owned>(branch: Branch<V>) {
  require branch.children.size == 1

  spec child = branch.children[0]

  claim if branch.fits(all_keys()) {
    child.lift == 0 and child.prefix == [] and child.node.fits(all_keys())
  }

  claim if child.prefix == [] { branch.items() == child.node.items() }
}

// A leaf that's split at a bound has halves that fit on either side of it.
proof fn bound_parts_leaf<V: Owned>(items: [Item<V>], span: Span, bound: [u8], at: Int) {
  require lie_in(items, span), 0 < at < items.size
  require items[at - 1].key.less(bound), items[at].key.starts_with(bound)
  claim lie_in(items[..at], Span { low: span.low, high: bound })
  claim lie_in(items[at..], Span { low: bound, high: span.high })
  claim span.low.less(bound) and bound.less(span.high) and is_bound(bound)
}

// Puts a child's prefix back on a bound from inside it.
proof fn bound_comes_up<V: Owned>(child: Child<V>, span: Span, bound: [u8]) {
  require child.can_lift(span), is_bound(bound)
  require skip(span.low, child.lift).less(bound), bound.less(skip(span.high, child.lift))
  claim span.low.less(child.prefix + bound) and (child.prefix + bound).less(span.high)
  claim is_bound(child.prefix + bound)

  lift_is_storable(child, span)
}

// Two children have become one, which has both their spans.
proof fn children_have_merged<V: Owned>(before: Branch<V>, after: Branch<V>, span: Span, at: Int) {
  require before.fits(span),
    0 <= at < after.children.size,
    after.children.size == before.children.size - 1
  require after.bounds.count() == before.bounds.count() - 1
  require every i in 0..at {
    after.bounds.key(i) == before.bounds.key(i) and after.children[i] == before.children[i]
  }

  require every i in at..after.bounds.count() { after.bounds.key(i) == before.bounds.key(i + 1) }
  require every i in at + 1..after.children.size { after.children[i] == before.children[i + 1] }

  spec part = Span { low: before.edge(span, at), high: before.edge(span, at + 2) }
  spec (left, right) = (items_of(after.children[..at]), items_of(after.children[at + 1..]))

  claim after.part(span, at) == part
  claim if after.children[at].can_lift(part) { after.fits_around(span, at) }
  claim if after.children[at].fits(part) { after.fits(span) }
  claim before.items()
    == left + before.children[at].items() + before.children[at + 1].items() + right
  claim after.items() == left + after.children[at].items() + right

  prove every i in 0..at { after.part(span, i) == before.part(span, i) }
  prove every i in at + 1..after.children.size { after.part(span, i) == before.part(span, i + 1) }
  prove after.children[..at] == before.children[..at]
    and after.children[at + 1..] == before.children[at + 2..]
  items_around(before.children, at + 1)
  items_around(after.children, at)
}

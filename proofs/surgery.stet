// Why cuts and grafts leave each child fitting its span, though some of those spans change.

part of tree

proof fn cut_goes_down<V: Owned>(
  branch: Branch<V>,
  outer: Span,
  at: Int,
  span: Span,
  middle: [Item<V>],
) {
  require branch.fits(outer), 0 <= at < branch.children.size, is_cut(span, branch.part(outer, at))

  spec child = branch.children[at]
  spec inner = span.without(child.lift)

  claim child.node.fits(branch.part(outer, at).without(child.lift))
  claim is_cut(inner, branch.part(outer, at).without(child.lift))
    and child.prefix + inner.low == span.low
  claim inside(branch.items(), span) == prefixed(child.prefix, inside(child.node.items(), inner))
  claim spliced(branch.items(), span, prefixed(child.prefix, middle))
    == items_of(branch.children[..at])
      + prefixed(child.prefix, spliced(child.node.items(), inner, middle))
      + items_of(branch.children[at + 1..])

  span_goes_down(branch, outer, at, span, middle)
}

// The children between two edges have just the items between them.
proof fn children_are_inside<V: Owned>(
  branch: Branch<V>,
  outer: Span,
  first: Int,
  end: Int,
  span: Span,
) {
  require branch.fits(outer), 0 <= first < end <= branch.children.size
  require branch.edge(outer, first) == span.low, branch.edge(outer, end) == span.high
  claim up_to(branch.items(), span.low) == items_of(branch.children[..first])
  claim inside(branch.items(), span) == items_of(branch.children[first..end])
  claim on_from(branch.items(), span.high) == items_of(branch.children[end..])

  edge_parts_items(branch, outer, first)
  edge_parts_items(branch, outer, end)
  items_part(branch.children[first..], end - first)
  (middle, after) = (items_of(branch.children[first..end]), items_of(branch.children[end..]))

  lists.position_parts(middle + after, span.high, middle.size)
}

// A child that starts just after a folder's contents can start before them instead.
proof fn child_reaches_back<V: Owned>(child: Child<V>, folder: [u8], high: [u8]) {
  require is_folder(folder), is_storable(folder), child.fits(Span { low: folder + [0xff], high })
  claim child.fits(Span { low: folder, high })

  (rest, top) = (skip(folder, child.lift), skip(high, child.lift))
  (was, now) = (Span { low: rest + [0xff], high: top }, Span { low: rest, high: top })
  prove child.node.fits(was)
  if child.node is :branch(branch) {
    child_reaches_back(branch.children[0], rest, branch.edge(was, 1))
    prove every at in 1..branch.children.size { branch.part(now, at) == branch.part(was, at) }
  }

  prove child.node.fits(now)
}

// A child that ends just before a folder's contents can end after them instead.
proof fn child_reaches_on<V: Owned>(child: Child<V>, low: [u8], folder: [u8]) {
  require is_storable(folder), child.fits(Span { low, high: folder })
  claim child.fits(Span { low, high: folder + [0xff] })

  (bottom, rest) = (skip(low, child.lift), skip(folder, child.lift))
  (was, now) = (Span { low: bottom, high: rest }, Span { low: bottom, high: rest + [0xff] })
  prove child.node.fits(was)
  if child.node is :branch(branch) {
    last = branch.children.size - 1
    child_reaches_on(branch.children[last], branch.edge(was, last), rest)
    prove every at in 0..last { branch.part(now, at) == branch.part(was, at) }
  }

  prove child.node.fits(now) and now == Span { low, high: folder + [0xff] }.without(child.lift)
}

// It can end before them if it has no keys there, and its own last child can.
proof fn child_may_end_sooner<V: Owned>(child: Child<V>, low: [u8], folder: [u8]) {
  require is_folder(folder),
    is_storable(folder),
    low.less(folder),
    child.fits(Span { low, high: folder + [0xff] })
  require every item in child.items() { item.key.less(folder) }

  spec rest = skip(folder, child.lift)
  spec was = Span { low: skip(low, child.lift), high: rest + [0xff] }

  claim is_cut(beneath(rest), beneath(rest)) and skip(folder + [0xff], child.lift) == rest + [0xff]
  claim child.node.fits(was) and every item in child.node.items() { item.key.less(rest) }
  claim match child.node {
    :leaf(_) => child.fits(Span { low, high: folder })
    :branch(branch) => if branch.children.last() is some(last)
        and last.fits(Span { low: branch.edge(was, branch.children.size - 1), high: rest }) {
      child.fits(Span { low, high: folder })
    } else {
      true
    }
  }

  prove child.can_lift(Span { low, high: folder }) and child.node.fits(was)
  prove every at in 0..child.node.items().size { child.node.items()[at].key.less(rest) } by {
    order.prefix_keeps_order(child.prefix, child.node.items()[at].key, rest)
  }
}

proof fn gap_is_filled<V: Owned>(
  before: Branch<V>,
  added: Branch<V>,
  after: Branch<V>,
  span: Span,
  gap: Span,
  first: Int,
  end: Int,
) {
  require before.has_gap(span, gap, first, end), added.fits(gap)
  require after.children == before.children[..first] + added.children + before.children[end..]
  require after.bounds.count() == before.bounds.count() + added.bounds.count()
  require every at in 0..after.bounds.count() {
    after.bounds.key(at)
      == if at < first {
        before.bounds.key(at)
      } else if at < first + added.bounds.count() {
        added.bounds.key(at - first)
      } else {
        before.bounds.key(at - added.bounds.count())
      }
  }

  claim after.fits(span)
  claim after.items()
    == items_of(before.children[..first]) + added.items() + items_of(before.children[end..])

  stop = first + added.children.size
  prove every at in 0..first { after.children[at].fits(after.part(span, at)) }
  prove every at in first..stop { after.children[at].fits(after.part(span, at)) }

  prove every at in stop..after.children.size { after.children[at].fits(after.part(span, at)) }

  items_join(before.children[..first], added.children)
}

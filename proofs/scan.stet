// Why a scan can pass over the children that it does, and what it looks for in the others.

part of tree

proof fn none_is_wanted<V: Owned>(items: [Item<V>], prefix: [u8], reach: Reach) {
  require every item in items { not is_wanted(item.key, prefix, reach) }
  claim wanted(items, prefix, reach) == []
}

proof fn wanted_goes_down<V: Owned>(
  lifted: [u8],
  items: [Item<V>],
  prefix: [u8],
  rest: [u8],
  reach: Reach,
) {
  require every item in items {
    is_wanted(lifted + item.key, prefix, reach) == is_wanted(item.key, rest, reach)
  }

  decreases items.size
  claim wanted(prefixed(lifted, items), prefix, reach)
    == prefixed(lifted, wanted(items, rest, reach))

  if items.size == 0 {} else {
    (before, last) = (items[..items.size - 1], [items[items.size - 1]])
    wanted_goes_down(lifted, before, prefix, rest, reach)
    lists.prefix_spreads(lifted, before, last)
    prove prefixed(lifted, last) == [Item { key: lifted + last[0].key, value: last[0].value }]
  }
}

// In a leaf, the keys that have a prefix are those between two positions.
proof fn wanted_are_between<V: Owned>(
  items: [Item<V>],
  span: Span,
  prefix: [u8],
  reach: Reach,
  first: Int,
  end: Int,
) {
  require lie_in(items, span)
  require if prefix.size == 0 {
    first == 0 and end == items.size
  } else {
    is_position(items, prefix, first) and is_position(items, prefix + [0xff], end)
  }

  claim 0 <= first <= end <= items.size
  claim wanted(items, prefix, reach)
    == leaves.reached(items[first..end], if reach is :shallow { prefix.size } else { none })

  prove every at in 0..items.size { items[at].key.starts_with(prefix) == (first <= at < end) } by {
    order.beneath_has_prefix(prefix, items[at].key)
  }

  none_is_wanted(items[..first], prefix, reach)
  none_is_wanted(items[end..], prefix, reach)
  wanted_are_reached(items[first..end], prefix, reach)
}

proof fn wanted_are_reached<V: Owned>(items: [Item<V>], prefix: [u8], reach: Reach) {
  require every item in items { item.key.starts_with(prefix) }
  claim wanted(items, prefix, reach)
    == leaves.reached(items, if reach is :shallow { prefix.size } else { none })
}

// No child outside those that the bounds pick has a key with the prefix.
proof fn others_are_unwanted<V: Owned>(
  branch: Branch<V>,
  span: Span,
  prefix: [u8],
  reach: Reach,
  first: Int,
  end: Int,
) {
  require branch.fits(span), overlaps(span, prefix), branch.bounds.lead_to(prefix, first)
  require 0 < end <= branch.children.size
  require end == 1 or branch.bounds.key(end - 2).less(prefix + [0xff])
  require end == branch.children.size or not branch.bounds.key(end - 1).less(prefix + [0xff])
  claim first < end and every at in first..end { overlaps(branch.part(span, at), prefix) }
  claim wanted(items_of(branch.children[..first]), prefix, reach) == []
  claim wanted(branch.items(), prefix, reach)
    == wanted(items_of(branch.children[..end]), prefix, reach)

  order.beneath_has_prefix(prefix, prefix)
  if end <= first { edges_rise(branch, span, end, first) }
  prove every at in first..end { overlaps(branch.part(span, at), prefix) } by {
    edges_rise(branch, span, at, end - 1)
    edges_rise(branch, span, first + 1, at + 1)
  }

  (before, after) = (items_of(branch.children[..first]), items_of(branch.children[end..]))
  edge_parts_items(branch, span, first)
  edge_parts_items(branch, span, end)
  items_part(branch.children, end)
  items_join(branch.children[..first], branch.children[end..])
  prove every at in 0..before.size { not before[at].key.starts_with(prefix) } by {
    prove before[at] == branch.items()[at]
  }

  prove every at in 0..after.size { not after[at].key.starts_with(prefix) } by {
    prove is_storable(after[at].key)
    order.beneath_has_prefix(prefix, after[at].key)
  }

  none_is_wanted(before, prefix, reach)
  none_is_wanted(after, prefix, reach)
}

// A child in reach has either a part of the prefix lifted out of it, or all of it and more.
proof fn scan_goes_down<V: Owned>(child: Child<V>, span: Span, prefix: [u8], reach: Reach) {
  require child.fits(span), overlaps(span, prefix), is_folder(prefix), is_storable(prefix)

  spec rest = skip(prefix, child.lift)

  claim child.can_lift(span) and child.node.fits(span.without(child.lift))
  claim overlaps(span.without(child.lift), rest) and is_folder(rest) and is_storable(rest)
  claim wanted(child.items(), prefix, reach)
    == if reach is :shallow and child.lift > prefix.size {
      []
    } else {
      prefixed(child.prefix, wanted(child.node.items(), rest, reach))
    }

  shared = if span.low.less(prefix) { prefix } else { span.low }
  inner = span.without(child.lift)
  lift_is_storable(child, span)
  order.beneath_has_prefix(prefix, shared)
  order.span_shares_prefix(span, child.prefix, shared)
  prove shared.starts_with(prefix) and shared.starts_with(child.prefix)
  if child.lift <= prefix.size {
    prove prefix == child.prefix + rest
    order.prefix_keeps_order(child.prefix, inner.low, rest + [0xff])

    wanted_goes_down(child.prefix, child.node.items(), prefix, rest, reach)
  } else {
    prove child.prefix.starts_with(prefix)
    less_past(inner.low, [0xff], 0)
    less_past(inner.low, inner.high, order.shared_size(inner.low, inner.high))
    prove inner.low.less([0xff])
    if reach is :shallow {
      prove every item in child.items() { not is_wanted(item.key, prefix, reach) } by {
        prove skip(item.key, prefix.size)[child.lift - 1 - prefix.size] == '/'
      }

      none_is_wanted(child.items(), prefix, reach)
    } else {
      wanted_goes_down(child.prefix, child.node.items(), prefix, rest, reach)
    }
  }
}

// What a scan visits is in order, and is just the wanted keys, with their own values.
internal proof fn wanted_are_exact<V: Owned>(items: [Item<V>], prefix: [u8], reach: Reach) {
  require is_sorted(items)
  decreases items.size

  spec found = wanted(items, prefix, reach)

  claim is_sorted(found)
  claim every item in found {
    is_wanted(item.key, prefix, reach) and lookup(items, item.key) == some(item.value)
  }

  claim every item in items {
    if is_wanted(item.key, prefix, reach) { found.has(item) }
  }

  unfold wanted(items, prefix, reach)
}

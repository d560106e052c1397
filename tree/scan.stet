// Reading keys in order.

part of tree

// Whether a scan takes in what's in the folders beneath its own.
pub type Reach = shallow | deep

internal spec fn is_wanted(key: [u8], prefix: [u8], reach: Reach) -> Bool {
  key.starts_with(prefix) and (reach is :deep or not skip(key, prefix.size).has('/'))
}

internal spec fn wanted<V: Owned>(items: [Item<V>], prefix: [u8], reach: Reach) -> [Item<V>] {
  opaque
  items.filter(item => is_wanted(item.key, prefix, reach))
}

// Visits the keys that start with `prefix`, in order. A shallow scan leaves out those that have
// another slash after it.
internal fn Tree.scan<V: Owned, E>(
  self,
  prefix: [u8],
  reach: Reach,
  edit listing: Listing<V>,
  visit: fn([u8], V) fails E,
) fails E {
  require prefix.ends_with("/")
  proved require is_storable(prefix)
  claim if succeeds {
    listing.seen == old listing.seen + wanted(@items(), prefix, reach)
  }

  var key = List<u8>()
  span = Range { low: prefix, high: past(prefix) }
  @root.scan(span, reach, edit key, edit listing, visit, proof_only(all_keys()))
}

// Visits every node, so it takes time in proportion to the tree's size.
internal fn Tree.count_keys(self) -> Size {
  claim result == @items().size

  @root.count_keys()
}

fn Node.count_keys(self) -> Size {
  claim result == @items().size

  match self {
    :leaf(leaf) => leaf.count()
    :branch(branch) => {
      var count: Size = 0
      for at, child in branch.children {
        invariant count == items_of(branch.children[..at]).size

        count += child.node.count_keys()
      }

      count
    }
  }
}

// Whether a span could have keys that start with a prefix.
spec fn overlaps(span: Span, prefix: [u8]) -> Bool {
  span.low.less(prefix + [0xff]) and prefix.less(span.high)
}

// `key` begins as all that was lifted above this node, and each whole key is put together in it.
// `span` is `everything()` once the whole prefix has been lifted.
fn Node.scan<V: Owned, E>(
  self,
  span: Range,
  reach: Reach,
  edit key: List<u8>,
  edit listing: Listing<V>,
  visit: fn([u8], V) fails E,
  range: ProofOnly<Span>,
) fails E {
  proved require @fits(range) and overlaps(range, span.low)
  proved require span.span() == beneath(span.low) and is_folder(span.low) and is_storable(span.low)
  claim if succeeds { key.starts_with(old key) }
  claim if succeeds {
    listing.seen == old listing.seen + prefixed(old key, wanted(@items(), span.low, reach))
  }

  spec (lifted, seen) = (key, listing.seen)
  lifted_size = key.size
  proof node_can_be_searched(self, range)
  match self {
    :leaf(leaf) => {
      is_whole = span.low.is_empty()
      first = if is_whole { 0 } else { leaf.count_before(span.low) }
      end = if is_whole { leaf.count() } else { leaf.count_before(span.high) }
      proof wanted_are_between(leaf.items(), range, span.low, reach, first, end)
      no_slash_from = if reach is :shallow { span.low.size } else { none }
      leaf.scan(first, end, no_slash_from, edit key, edit listing, visit)
    }
    :branch(branch) => {
      first = branch.bounds.count_through(span.low)
      end = branch.bounds.count_before(span.high) + 1
      proof others_are_unwanted(branch.value, range, span.low, reach, first, end)
      for at in first..end {
        invariant key.starts_with(lifted)
        invariant listing.seen
          == seen + prefixed(lifted, wanted(items_of(branch.children[..at]), span.low, reach))

        child = branch.children[at]
        spec before = items_of(branch.children[..at])
        proof {
          scan_goes_down(child, branch.part(range, at), span.low, reach)
          items_around(branch.children, at)
          lists.prefix_spreads(
            lifted,
            wanted(before, span.low, reach),
            wanted(child.items(), span.low, reach),
          )
          lists.prefixes_add_up(
            lifted,
            child.prefix,
            wanted(child.node.items(), skip(span.low, child.lift), reach),
          )
        }

        if reach is :shallow and child.lift > span.low.size { continue }
        key.truncate(lifted_size)
        key.extend(branch.bounds.get(max(at - 1, 0))[..child.lift])
        prove key == lifted + child.prefix
        inner = span.without(min(child.lift, span.low.size))
        child.node.scan(
          inner,
          reach,
          edit key,
          edit listing,
          visit,
          proof_only(branch.part(range, at).without(child.lift)),
        )
      }
    }
  }
}

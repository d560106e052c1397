// Reading keys in order.

part of tree

// Whether a scan takes in what's in the folders beneath its own.
pub type Reach = shallow | deep

internal spec fn is_wanted(key: [u8], prefix: [u8], reach: Reach) -> Bool {
  key.starts_with(prefix) and (reach is :deep or not skip(key, prefix.size).has('/'))
}

internal spec fn wanted<V: Owned>(items: [Item<V>], prefix: [u8], reach: Reach) -> [Item<V>] {
  opaque
  items.filter(item => is_wanted(item.key, prefix, reach))
}

// Visits the keys that start with `prefix`, in order. A shallow scan leaves out those that have
// another slash after it.
internal fn Tree.scan<V: Owned, E>(
  self,
  prefix: [u8],
  reach: Reach,
  edit listing: Listing<V>,
  visit: fn([u8], V) fails E,
) fails E {
  require prefix.ends_with("/")
  proved require is_storable(prefix)
  claim if succeeds {
    listing.seen == old listing.seen + wanted(@items(), prefix, reach)
  }

  var key = List<u8>()
  contents = Range { low: prefix, high: past(prefix) }
  @root.scan(contents, reach, edit key, edit listing, visit, proof_only(all_keys()))
}

// Visits every node, so it takes time in proportion to the tree's size.
internal fn Tree.count_keys(self) -> Size {
  claim result == @items().size

  @root.count_keys()
}

fn Node.count_keys(self) -> Size {
  claim result == @items().size

  match self {
    :leaf(leaf) => leaf.count()
    :branch(branch) => {
      var count: Size = 0
      for at, child in branch.children {
        invariant count == items_of(branch.children[..at]).size

        count += child.node.count_keys()
      }

      count
    }
  }
}

// Whether a span could have keys that start with a prefix.
spec fn overlaps(span: Span, prefix: [u8]) -> Bool {
  span.low.less(prefix + [0xff]) and prefix.less(span.high)
}

// `key` begins as all that was lifted above this node, and each whole key is put together in it.
// `contents` is the range of the keys that have the prefix, so it's `everything()` once all of that
// has been lifted. `span` is the node's own range, which only the proof needs.
fn Node.scan<V: Owned, E>(
  self,
  contents: Range,
  reach: Reach,
  edit key: List<u8>,
  edit listing: Listing<V>,
  visit: fn([u8], V) fails E,
  span: ProofOnly<Span>,
) fails E {
  proved require @fits(span) and overlaps(span, contents.low)
  proved require contents.span() == beneath(contents.low)
    and is_folder(contents.low)
    and is_storable(contents.low)
  claim if succeeds { key.starts_with(old key) }
  claim if succeeds {
    listing.seen == old listing.seen + prefixed(old key, wanted(@items(), contents.low, reach))
  }

  spec (lifted, seen) = (key, listing.seen)
  lifted_size = key.size
  proof node_can_be_searched(self, span)
  match self {
    :leaf(leaf) => {
      is_whole = contents.low.is_empty()
      first = if is_whole { 0 } else { leaf.count_before(contents.low) }
      end = if is_whole { leaf.count() } else { leaf.count_before(contents.high) }
      proof wanted_are_between(leaf.items(), span, contents.low, reach, first, end)
      no_slash_from = if reach is :shallow { contents.low.size } else { none }
      leaf.scan(first, end, no_slash_from, edit key, edit listing, visit)
    }
    :branch(branch) => {
      first = branch.bounds.count_through(contents.low)
      end = branch.bounds.count_before(contents.high) + 1
      proof others_are_unwanted(branch.value, span, contents.low, reach, first, end)
      for at in first..end {
        invariant key.starts_with(lifted)
        invariant listing.seen
          == seen + prefixed(lifted, wanted(items_of(branch.children[..at]), contents.low, reach))

        child = branch.children[at]
        spec before = items_of(branch.children[..at])
        proof {
          scan_goes_down(child, branch.part(span, at), contents.low, reach)
          items_around(branch.children, at)
          lists.prefix_spreads(
            lifted,
            wanted(before, contents.low, reach),
            wanted(child.items(), contents.low, reach),
          )
          lists.prefixes_add_up(
            lifted,
            child.prefix,
            wanted(child.node.items(), skip(contents.low, child.lift), reach),
          )
        }

        if reach is :shallow and child.lift > contents.low.size { continue }
        key.truncate(lifted_size)
        key.extend(branch.bounds.get(max(at - 1, 0))[..child.lift])
        prove key == lifted + child.prefix
        inner = contents.without(min(child.lift, contents.low.size))
        child.node.scan(
          inner,
          reach,
          edit key,
          edit listing,
          visit,
          proof_only(branch.part(span, at).without(child.lift)),
        )
      }
    }
  }
}

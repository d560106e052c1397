// Reading keys in order.

part of tree

// Whether a scan takes in what's in the folders beneath its own.
pub type Reach = shallow | deep

// Visits the keys that start with `prefix`, in order. A shallow scan leaves out those that have
// another slash after it.
pub fn Tree.scan<V: Owned, E>(self, prefix: [u8], reach: Reach, visit: fn([u8], V) fails E)
    fails E {
  require prefix.ends_with("/")

  var key = List<u8>()
  @root.scan(Range { low: prefix, high: past(prefix) }, reach, edit key, visit)
}

// Visits every node, so it takes time in proportion to the tree's size.
pub fn Tree.count_keys(self) -> Size {
  claim result == @items().size

  @root.count_keys()
}

fn Node.count_keys(self) -> Size {
  claim result == @items().size

  match self {
    :leaf(leaf) => leaf.count()
    :branch(branch) => {
      var count: Size = 0
      proof items_join(branch.children[..0], [])
      for at, child in branch.children {
        invariant count == items_of(branch.children[..at]).size

        proof items_around(branch.children, at)
        count += child.node.count_keys()
      }

      count
    }
  }
}

// `key` begins as all that was lifted above this node, and each whole key is put together in it.
// `span` is `everything()` once the whole prefix has been lifted.
fn Node.scan<V: Owned, E>(
  self,
  span: Range,
  reach: Reach,
  edit key: List<u8>,
  visit: fn([u8], V) fails E,
) fails E {
  lifted_size = key.size
  match self {
    :leaf(leaf) => {
      is_whole = span.low.is_empty()
      first = if is_whole { 0 } else { leaf.count_before(span.low) }
      end = if is_whole { leaf.count() } else { leaf.count_before(span.high) }
      leaf.scan(first, end, if reach is :shallow { span.low.size } else { none }, edit key, visit)
    }
    :branch(branch) => {
      for at in branch.bounds.count_through(span.low)..=branch.bounds.count_before(span.high) {
        child = branch.children[at]
        if reach is :shallow and child.lift > span.low.size { continue }
        key.truncate(lifted_size)
        key.extend(branch.bounds.get(max(at - 1, 0))[..child.lift])
        child.node.scan(span.without(min(child.lift, span.low.size)), reach, edit key, visit)
      }
    }
  }
}

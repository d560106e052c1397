// Reading keys in order.

part of tree

// Visits the keys from `start` on, in order, for as long as `visit` returns true.
pub fn Tree.scan<V: Owned, E>(self, start: [u8], visit: fn([u8], V) -> Bool fails E) fails E {
  var key = List<u8>()
  _ = @root.scan(start, edit key, visit)
}

// Returns the first key that isn't before `start`.
pub fn Tree.first_from(self, start: [u8]) -> List<u8>? {
  var first: List<u8>? = none
  @scan(start, (key, _) => {
    first = copy key
    false
  })

  first
}

// Visits every node, so it takes time in proportion to the tree's size.
pub fn Tree.count_keys(self) -> Size { @root.count_keys() }

fn Node.count_keys(self) -> Size {
  match self {
    :leaf(leaf) => leaf.values.size
    :branch(branch) => branch.children.sum(child => child.node.count_keys())
  }
}

// `key` begins as all that was lifted above this node, and each whole key is put together in it.
// Returns false once `visit` has.
fn Node.scan<V: Owned, E>(
  self,
  start: [u8],
  edit key: List<u8>,
  visit: fn([u8], V) -> Bool fails E,
) -> Bool fails E {
  lifted_size = key.size
  match self {
    :leaf(leaf) => for at in leaf.keys.count_before(start)..leaf.values.size {
      key.truncate(lifted_size)
      key.extend(leaf.keys.get(at))
      if not visit(key, leaf.values[at]) { return false }
    }
    :branch(branch) => {
      (first, rest) = branch.locate(start)
      for at in first..branch.children.size {
        key.truncate(lifted_size)
        key.extend(branch.lifted(at))
        child_start = if at == first { rest } else { rest[..0] }
        if not branch.children[at].node.scan(child_start, edit key, visit) { return false }
      }
    }
  }

  true
}

// Finds the gap between the keys before `bound` and the rest. Returns the child that it falls in,
// and the bound as that child sees it. If that's empty, the gap is just before the child.
fn Branch.locate(self, bound: [u8]) -> (Int, [u8]) {
  from bound

  at = @keys.floor(bound)
  if bound.strip_prefix(@lifted(at)) is some(rest) { return (at, rest) }
  (if bound.less(@lifted(at)) { at } else { at + 1 }, bound[..0])
}

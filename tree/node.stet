// Nodes, and the changes to one key. A change may leave its node out of shape, and the parent then
// puts that right with `settle`.

part of tree

type Node<V: Owned> = leaf(Leaf<V>) | branch(Branch<V>)
type Leaf<V: Owned> { keys: Keys, values: List<V> }
type Branch<V: Owned> { keys: Keys, children: List<Child<V>> }
type Child<V: Owned> { lift: Size, node: Node<V> }

fn Node.empty() -> Node<V> { :leaf(Leaf { keys: Keys.new(), values: [] }) }

fn Node.keys(self) -> read Keys {
  match self {
    :leaf(leaf) => leaf.keys
    :branch(branch) => branch.keys
  }
}

fn Node.count(self) -> Size { @keys().count() }

// Returns the size of the prefix that all the keys under this node share. They're sorted, so the
// first entry and the last decide it.
fn Node.shared_size(self) -> Size {
  last = @count() - 1
  match self {
    :leaf(leaf) => leaf.keys.get(0).common_prefix(leaf.keys.get(last)).size
    :branch(branch) => branch.lifted(0).common_prefix(branch.lifted(last)).size
  }
}

// Replaces the first `size` bytes of every key under this node, which they have to share. Only this
// node is rewritten, since those bytes were lifted out of its children.
fn Node.replace_prefix(edit self, size: Size, prefix: [u8]) {
  if size == 0 and prefix.is_empty() { return }

  match edit self {
    :leaf(leaf) => leaf.keys.replace_prefix(size, prefix)
    :branch(branch) => {
      branch.keys.replace_prefix(size, prefix)
      for edit child in branch.children { child.lift += prefix.size - size }
    }
  }
}

// Removes the entries from position `at` on, and returns them as a node of the same height.
fn Node.split_at(edit self, at: Int) -> Node<V> {
  match edit self {
    :leaf(leaf) => :leaf(Leaf { keys: leaf.keys.split_off(at), values: leaf.values.split_off(at) })
    :branch(branch) => :branch(branch.split_at(at))
  }
}

// Adds the entries of a node of the same height, whose keys all come after this one's.
fn Node.append(edit self, take more: Node<V>, fill: Fill) {
  match edit self {
    :leaf(leaf) => {
      :leaf(other) = take more else panic("only nodes of one height are joined")
      leaf.keys.append(other.keys)
      leaf.values.append(take other.values)
    }
    :branch(branch) => {
      :branch(other) = take more else panic("only nodes of one height are joined")

      // allow(may-not-terminate): mending a seam goes down one level of the tree each time
      branch.append(other, fill)
    }
  }
}

fn Node.put(edit self, key: [u8], take value: V, fill: Fill) -> V? {
  match edit self {
    :leaf(leaf) => {
      if leaf.keys.find(key) is some(at) { return replace(edit leaf.values[at], value) }
      at = leaf.keys.count_before(key)
      leaf.keys.insert(at, key)
      leaf.values.insert(at, value)
      none
    }
    :branch(branch) => {
      (at, rest) = branch.make_way(key)

      // allow(may-not-terminate): each call is one level further down the tree
      replaced = branch.children[at].node.put(rest, value, fill)
      if replaced is none { branch.settle(at, fill) }
      replaced
    }
  }
}

fn Node.remove(edit self, key: [u8], fill: Fill) -> V? {
  match edit self {
    :leaf(leaf) => {
      at = try leaf.keys.find(key)
      leaf.keys.remove(at)
      leaf.values.remove(at)
    }
    :branch(branch) => {
      at = branch.keys.floor(key)
      rest = try key.strip_prefix(branch.lifted(at))
      value = try branch.children[at].node.remove(rest, fill)
      branch.settle(at, fill)
      value
    }
  }
}

// Returns the bytes that were lifted out of a child.
fn Branch.lifted(self, at: Int) -> [u8] { @keys.get(at)[..@children[at].lift] }

fn Branch.split_at(edit self, at: Int) -> Branch<V> {
  Branch { keys: @keys.split_off(at), children: @children.split_off(at) }
}

// An underfull child was the only child of its branch, so it ends up next to the seam.
fn Branch.append(edit self, take more: Branch<V>, fill: Fill) {
  seam = @children.size
  @keys.append(more.keys)
  @children.append(take more.children)
  for at in [seam, seam - 1] {
    if @children.get(at) is some(child) and child.node.count() < fill.least {
      return @settle(at, fill)
    }
  }
}

// Chooses the child that a new key belongs in, and gives it back any lifted bytes that the key
// doesn't share. Returns the child's position, and the key as that child sees it.
fn Branch.make_way(edit self, key: [u8]) -> (Int, [u8]) {
  from key

  at = @keys.floor(key)
  shared = @lifted(at).common_prefix(key).size
  @lower(at, shared)
  (at, key[shared..])
}

// Shortens a child's lift.
fn Branch.lower(edit self, at: Int, lift: Size) {
  edit child = @children[at]
  child.node.replace_prefix(0, @keys.get(at)[lift..child.lift])
  child.lift = lift
}

// Lifts all that a child's keys share, and brings this branch's key for it up to date.
fn Branch.relift(edit self, at: Int) {
  edit child = @children[at]
  first = child.node.keys().get(0)
  if @keys.get(at)[child.lift..] != first {
    key = concat([@keys.get(at)[..child.lift], first])
    @keys.remove(at)
    @keys.insert(at, key)
  }

  shared = child.node.shared_size()
  child.node.replace_prefix(shared, "")
  child.lift += shared
}

// Inserts a child whose keys all have `prefix` left out.
fn Branch.adopt(edit self, at: Int, prefix: [u8], take node: Node<V>) {
  @keys.insert(at, concat([prefix, node.keys().get(0)]))
  @children.insert(at, Child { lift: prefix.size, node })
  @relift(at)
}

// Removes a child from this branch, and returns it.
fn Branch.disown(edit self, at: Int) -> Node<V> {
  @keys.remove(at)
  Child { node, .. } = take @children.remove(at)
  node
}

// Joins the next child to this one.
fn Branch.merge(edit self, at: Int, fill: Fill) {
  shared = @lifted(at).common_prefix(@lifted(at + 1)).size
  @lower(at, shared)
  @lower(at + 1, shared)
  next = @disown(at + 1)
  @children[at].node.append(next, fill)
}

// Restores the tree's rules for a child that has changed, whatever its size now is. An only child
// has nothing to merge with, so it may stay underfull. This branch is then underfull too, and
// `append` mends the child when this branch is merged in its turn.
fn Branch.settle(edit self, changed: Int, fill: Fill) {
  if @children[changed].node.count() == 0 {
    _ = @disown(changed)
    return
  }

  var at = changed
  while @children[at].node.count() < fill.least and @children.size > 1 {
    at = max(at - 1, 0)
    @merge(at, fill)
  }

  while @children[at].node.count() > fill.most {
    count = @children[at].node.count()
    last_share = @children[at].node.split_at(count - count / count.ceil_div(fill.most))
    @adopt(at + 1, copy @lifted(at), last_share)
  }

  @relift(at)
}

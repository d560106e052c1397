// A leaf: some keys in order, with their values.

import ./keys { Keys }

pub type Leaf<V: Owned> { keys: Keys, values: List<V> }

pub fn Leaf.new() -> Leaf<V> { Leaf { keys: Keys.new(), values: [] } }

pub fn Leaf.count(self) -> Size { @values.size }

pub fn Leaf.value_at(self, at: Int) -> read V { @values[at] }

pub fn Leaf.add_key(self, at: Int, edit out: List<u8>) { out.extend(@keys.get(at)) }

pub fn Leaf.find(self, key: [u8]) -> Int? { @keys.find(key) }

// Returns how many keys sort before `key`, which is the position that it has or would have.
pub fn Leaf.count_before(self, key: [u8]) -> Int { @keys.count_before(key) }

pub fn Leaf.replace(edit self, at: Int, take value: V) -> V { replace(edit @values[at], value) }

pub fn Leaf.insert(edit self, at: Int, key: [u8], take value: V) {
  @keys.insert(at, key)
  @values.insert(at, value)
}

pub fn Leaf.remove(edit self, at: Int) -> V {
  @keys.remove(at)
  @values.remove(at)
}

// Removes the entries from `first` up to `end`, and returns them.
pub fn Leaf.take_range(edit self, first: Int, end: Int) -> Leaf<V> {
  after = @values.split_off(end)
  taken = Leaf { keys: @keys.take_range(first, end), values: @values.split_off(first) }
  @values.append(after)
  taken
}

// Inserts entries that all belong at one position.
pub fn Leaf.splice(edit self, at: Int, take more: Leaf<V>) {
  @keys.splice(at, more.keys)
  @values.replace_range(at, at, take more.values)
}

// Replaces the first `size` bytes of every key with `prefix`.
pub fn Leaf.replace_prefix(edit self, size: Size, prefix: [u8]) {
  @keys.replace_prefix(size, prefix)
}

// Returns the position whose key shares least with the one before it, among those that have at
// least `margin` keys on each side.
pub fn Leaf.widest_gap(self, margin: Size) -> Int {
  var best = @count() / 2
  for gap in margin..=@count() - margin {
    if @shared_size(gap) < @shared_size(best) { best = gap }
  }

  best
}

fn Leaf.shared_size(self, at: Int) -> Size { @keys.get(at - 1).common_prefix(@keys.get(at)).size }

// Evens out this leaf and the next, and adds the new bound between them to `out`.
pub fn Leaf.share_with(edit self, edit next: Leaf<V>, edit out: List<u8>) {
  half = (@count() + next.count()) / 2
  if @count() > half {
    next.splice(0, @take_range(half, @count()))
  } else {
    @splice(@count(), next.take_range(0, half - @count()))
  }

  add_bound_between(self, half - 1, next, 0, edit out)
}

// Adds the bound for a split just before position `at`.
pub fn Leaf.add_bound(self, at: Int, edit out: List<u8>) {
  add_bound_between(self, at - 1, self, at, edit out)
}

// Adds the shortest bound that's after one key, and not after another.
fn add_bound_between<V: Owned>(
  left: Leaf<V>,
  last: Int,
  right: Leaf<V>,
  first: Int,
  edit out: List<u8>,
) {
  start = out.size
  right.add_key(first, edit out)
  end = out.size
  left.add_key(last, edit out)
  out.truncate(start + out[start..end].common_prefix(out[end..]).size + 1)
}

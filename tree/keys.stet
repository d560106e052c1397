// Byte strings, packed end to end: a branch's bounds, or a leaf's stems.

// Key number `at` is from `starts[at]` up to the next start.
pub type Keys { bytes: List<u8>, starts: List<Int> }

pub fn Keys.new() -> Keys { Keys { bytes: [], starts: [0] } }

pub fn Keys.count(self) -> Size { @starts.size - 1 }

pub inline fn Keys.get(self, at: Int) -> [u8] { @bytes[@starts[at]..@starts[at + 1]] }

// Asks for the first few keys, which in most leaves is all of them.
pub inline fn Keys.prefetch(self) {
  @starts.prefetch(0)
  for at in 0..256 by 64 { @bytes.prefetch(at) }
}

// Returns how many keys sort before `key`, which is the position that it has or would have.
pub fn Keys.count_before(self, key: [u8]) -> Int { @count_where(other => is_before(other, key)) }

// Returns how many keys don't sort after `key`.
pub fn Keys.count_through(self, key: [u8]) -> Int {
  @count_where(other => not is_before(key, other))
}

// A binary search, for a test that's true of the keys up to some point.
inline fn Keys.count_where(self, is_early: fn([u8]) -> Bool) -> Int {
  prefetch_all(@starts, 8)
  prefetch_all(@bytes, 64)
  var low = 0, high = @count()
  while low < high {
    middle = (low + high) >> 1
    if is_early(@get(middle)) { low = middle + 1 } else { high = middle }
  }

  low
}

// Asks for up to 32 cache lines at once, so that a search doesn't wait for each in turn.
inline fn prefetch_all<T>(items: [T], per_line: Size) {
  for at in 0..min(items.size, 32 * per_line) by per_line { items.prefetch(at) }
}

// This is `a.less(b)`, eight bytes at a time and with no call, which suits short keys.
inline fn is_before(a: [u8], b: [u8]) -> Bool {
  tested claim result == a.less(b)

  size = min(a.size, b.size)
  var at = 0
  while at + 8 <= size {
    if a.load_le64(at) != b.load_le64(at) { return a.load_be64(at) < b.load_be64(at) }
    at += 8
  }

  x = a[at..size].load_le64_padded().swap_bytes()
  y = b[at..size].load_le64_padded().swap_bytes()
  if x != y { x < y } else { a.size < b.size }
}

pub fn Keys.insert(edit self, at: Int, key: [u8]) {
  start = @starts[at]
  @open_gap(start, key.size)
  @bytes[start..start + key.size].copy_from(key)
  @starts.insert(at, start)
  shift(edit @starts[at + 1..], key.size)
}

pub fn Keys.splice(edit self, at: Int, more: Keys) {
  (start, size) = (@starts[at], more.starts[more.count()])
  @open_gap(start, size)
  @bytes[start..start + size].copy_from(more.bytes[..size])
  moved = @starts.size - at
  @starts.grow_by(more.count(), 0)
  @starts.copy_items(at, at + more.count(), moved)
  for n in 0..more.count() { @starts[at + n] = start + more.starts[n] }
  shift(edit @starts[at + more.count()..], size)
}

fn Keys.open_gap(edit self, start: Int, size: Size) {
  moved = @bytes.size - start
  @bytes.grow_by(size, 0)
  @bytes.copy_items(start, start + size, moved)
}

pub fn Keys.remove_range(edit self, first: Int, end: Int) {
  (start, stop) = (@starts[first], @starts[end])
  @bytes.remove_range(start, stop)
  @starts.remove_range(first, end)
  shift(edit @starts[first..], start - stop)
}

pub fn Keys.copy_range(self, first: Int, end: Int) -> Keys {
  start = @starts[first]
  Keys {
    bytes: copy @bytes[start..@starts[end]],
    starts: @starts[first..=end].map(at => at - start),
  }
}

// Replaces the first `size` bytes of every key with `prefix`.
pub fn Keys.replace_prefix(edit self, size: Int, prefix: [u8]) {
  var bytes = List<u8>(), old_start = 0
  bytes.reserve_exact(@bytes.size + @count() * (prefix.size - size))
  for edit end in @starts[1..] {
    bytes.extend(prefix)
    bytes.extend(@bytes[old_start + size..end])
    old_start = end
    end = bytes.size
  }

  @bytes = bytes
}

fn shift(edit starts: [Int], distance: Int) {
  for edit start in starts { start += distance }
}

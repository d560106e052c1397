// Byte strings, packed end to end: a branch's bounds, or a leaf's stems.

import ./window { Mirror, Window }

// Key number `at` is from `starts[at]` up to the next start. The bytes end with a window's worth of
// padding, so that a whole window can be read from anywhere in a key.
pub type Keys { bytes: List<u8>, starts: List<Int> }

pub fn Keys.new() -> Keys { Keys { bytes: List.filled(window.width, 0), starts: [0] } }

pub fn Keys.count(self) -> Size { @starts.size - 1 }

pub inline fn Keys.get(self, at: Int) -> [u8] { @bytes[@starts[at]..@starts[at + 1]] }

pub inline fn Keys.prefetch(self) { @starts.prefetch(0) }

// Whether a key, without its last `spare` bytes, is the `size` bytes at `other[from]`, which
// has to be padded.
pub inline fn Keys.is_cut_to(
  self,
  at: Int,
  spare: Size,
  other: [u8],
  from: Size,
  size: Size,
) -> Bool {
  start = @starts[at]
  if @starts[at + 1] - spare - start != size { return false }
  if size > window.width {
    return @bytes[start..start + size] == other[from..from + size]
  }

  Window.of(other, from).count_same(@bytes, start) >= size
}

pub inline fn Keys.mirror(self, at: Int) -> Mirror {
  Mirror.of_stored(@bytes, @starts[at], @starts[at + 1] - @starts[at])
}

pub fn Keys.insert(edit self, at: Int, key: [u8]) {
  start = @starts[at]
  @open_gap(start, key.size)
  @bytes[start..start + key.size].copy_from(key)
  @starts.insert(at, start)
  shift(edit @starts[at + 1..], key.size)
}

pub fn Keys.splice(edit self, at: Int, more: Keys) {
  (start, size) = (@starts[at], more.starts[more.count()])
  @open_gap(start, size)
  @bytes[start..start + size].copy_from(more.bytes[..size])
  moved = @starts.size - at
  @starts.grow_by(more.count(), 0)
  @starts.copy_items(at, at + more.count(), moved)
  for n in 0..more.count() { @starts[at + n] = start + more.starts[n] }
  shift(edit @starts[at + more.count()..], size)
}

fn Keys.open_gap(edit self, start: Int, size: Size) {
  moved = @bytes.size - start
  @bytes.grow_by(size, 0)
  @bytes.copy_items(start, start + size, moved)
}

pub fn Keys.remove_range(edit self, first: Int, end: Int) {
  (start, stop) = (@starts[first], @starts[end])
  @bytes.remove_range(start, stop)
  @starts.remove_range(first, end)
  shift(edit @starts[first..], start - stop)
}

pub fn Keys.shrink_to_fit(edit self) {
  @bytes.shrink_to_fit()
  @starts.shrink_to_fit()
}

pub fn Keys.copy_range(self, first: Int, end: Int) -> Keys {
  start = @starts[first]
  Keys {
    bytes: copy @bytes[start..@starts[end] + window.width],
    starts: @starts[first..=end].map(at => at - start),
  }
}

// Replaces the first `size` bytes of every key with `prefix`.
pub fn Keys.replace_prefix(edit self, size: Int, prefix: [u8]) {
  var bytes = List<u8>(), old_start = 0
  bytes.reserve_exact(@bytes.size + @count() * (prefix.size - size))
  for edit end in @starts[1..] {
    bytes.extend(prefix)
    bytes.extend(@bytes[old_start + size..end])
    old_start = end
    end = bytes.size
  }

  bytes.grow_by(window.width, 0)
  @bytes = bytes
}

fn shift(edit starts: [Int], distance: Int) {
  for edit start in starts { start += distance }
}

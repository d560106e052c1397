// Byte strings, packed end to end: a branch's bounds, or a leaf's stems.

import ./window { Mirror, Window }

// Key number `at` is from `starts[at]` up to the next start. The bytes end with a window's worth of
// padding, so that a whole window can be read from anywhere in a key.
pub type Keys { bytes: List<u8>, starts: List<Int> }
  claim @starts.size > 0 and @starts[0] == 0
  claim @starts.size > 0 and @starts[@starts.size - 1] + window.width == @bytes.size
  claim every j in 0..@starts.size {
    every i in 0..j { @starts[i] <= @starts[j] }
  }

pub spec fn Keys.key(self, at: Int) -> [u8] {
  if 0 <= at < @starts.size - 1 { @bytes[@starts[at]..@starts[at + 1]] } else { [] }
}

pub fn Keys.new() -> Keys {
  claim result.count() == 0

  Keys { bytes: List.filled(window.width, 0), starts: [0] }
}

pub fn Keys.count(self) -> Size { @starts.size - 1 }

pub inline fn Keys.get(self, at: Int) -> [u8] {
  claim 0 <= at < @count() and result == @key(at)

  @bytes[@starts[at]..@starts[at + 1]]
}

pub inline fn Keys.prefetch(self) { @starts.prefetch(0) }

// Whether a key, without its last `spare` bytes, is the `size` bytes at `other[from]`, which
// has to be padded.
pub inline fn Keys.is_cut_to(
  self,
  at: Int,
  spare: Size,
  other: [u8],
  from: Size,
  size: Size,
) -> Bool {
  claim if from + size <= other.size {
    result == (@key(at).size == size + spare and @key(at)[..size] == other[from..from + size])
  }

  start = @starts[at]
  if @starts[at + 1] - spare - start != size { return false }
  if size > window.width {
    return @bytes[start..start + size] == other[from..from + size]
  }

  Window.of(other, from).count_same(@bytes, start) >= size
}

pub inline fn Keys.mirror(self, at: Int) -> Mirror {
  claim result.text() == window.start_of(@key(at))

  Mirror.of_stored(@bytes, @starts[at], @starts[at + 1] - @starts[at])
}

pub fn Keys.insert(edit self, at: Int, key: [u8]) {
  claim @count() == (old self).count() + 1 and 0 <= at < @count() and @key(at) == key
  claim every i in 0..at { @key(i) == (old self).key(i) }
  claim every i in at + 1..@count() { @key(i) == (old self).key(i - 1) }

  start = @starts[at]
  open_gap(edit @bytes, start, key.size)
  @bytes[start..start + key.size].copy_from(key)
  @starts.insert(at, start)
  shift(edit @starts[at + 1..], key.size)
}

pub fn Keys.splice(edit self, at: Int, more: Keys) {
  spec end = at + more.count()

  claim 0 <= at and end <= @count() and @count() == (old self).count() + more.count()
  claim every i in 0..at { @key(i) == (old self).key(i) }
  claim every i in at..end { @key(i) == more.key(i - at) }
  claim every i in end..@count() { @key(i) == (old self).key(i - more.count()) }

  (start, size) = (@starts[at], more.starts[more.count()])
  open_gap(edit @bytes, start, size)
  @bytes[start..start + size].copy_from(more.bytes[..size])
  moved = @starts.size - at
  @starts.grow_by(more.count(), 0)
  @starts.copy_items(at, at + more.count(), moved)
  for n in 0..more.count() { @starts[at + n] = start + more.starts[n] }
  shift(edit @starts[at + more.count()..], size)
}

fn open_gap(edit bytes: List<u8>, start: Int, size: Size) {
  moved = bytes.size - start
  bytes.grow_by(size, 0)
  bytes.copy_items(start, start + size, moved)
}

pub fn Keys.remove_range(edit self, first: Int, end: Int) {
  claim 0 <= first <= end <= (old self).count() and @count() == (old self).count() - (end - first)
  claim every i in 0..first { @key(i) == (old self).key(i) }
  claim every i in first..@count() { @key(i) == (old self).key(i + end - first) }

  (start, stop) = (@starts[first], @starts[end])
  @bytes.remove_range(start, stop)
  @starts.remove_range(first, end)
  shift(edit @starts[first..], start - stop)
}

pub fn Keys.shrink_to_fit(edit self) {
  claim identical(self, old self)

  @bytes.shrink_to_fit()
  @starts.shrink_to_fit()
}

pub fn Keys.copy_range(self, first: Int, end: Int) -> Keys {
  require first <= end
  claim 0 <= first and end <= @count() and result.count() == end - first
  claim every i in 0..end - first { result.key(i) == @key(first + i) }

  start = @starts[first]
  Keys {
    bytes: copy @bytes[start..@starts[end] + window.width],
    starts: @starts[first..=end].map(at => at - start),
  }
}

// Replaces the first `size` bytes of every key with `prefix`.
pub fn Keys.replace_prefix(edit self, size: Size, prefix: [u8]) {
  claim @count() == (old self).count()
  claim every i in 0..@count() {
    size <= (old self).key(i).size and @key(i) == prefix + (old self).key(i)[size..]
  }

  spec was = self
  var bytes = List<u8>(), old_start = 0
  bytes.reserve_exact(@bytes.size + @count() * (prefix.size - size))
  for at in 1..@starts.size {
    invariant old_start == was.starts[at - 1] and bytes.size == @starts[at - 1]

    invariant every i in 0..at - 1 {
      size <= was.key(i).size and bytes[@starts[i]..@starts[i + 1]] == prefix + was.key(i)[size..]
    }

    end = @starts[at]
    bytes.extend(prefix)
    bytes.extend(@bytes[old_start + size..end])
    old_start = end
    @starts[at] = bytes.size
  }

  bytes.grow_by(window.width, 0)
  @bytes = bytes
}

fn shift(edit starts: [Int], distance: Int) {
  claim every i in 0..starts.size { starts[i] == (old starts)[i] + distance }

  for edit start in starts { start += distance }
}

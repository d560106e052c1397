// A branch's bounds, in order. None may hold a NUL, and no key may start with 64 bytes of 0xff.

import cpu/simd512
import ./keys { Keys }
import ./window { Mirror }

pub type Bounds {
  // The start of each bound, which is all that most searches read. If there are too few to fill
  // the smallest block that holds them, `Mirror.last()` makes up the rest.
  mirrors: List<Mirror>,
  keys: Keys,
}

// A search ends in a block of one of these sizes, which takes two or three rounds.
const small_block = 15
const large_block = 63

pub fn Bounds.new() -> Bounds {
  Bounds { mirrors: List.filled(small_block, Mirror.last()), keys: Keys.new() }
}

pub fn Bounds.count(self) -> Size { @keys.count() }

pub inline fn Bounds.get(self, at: Int) -> [u8] { @keys.get(at) }

// Returns how many bounds don't sort after `key[from..]`. The key has to be padded.
pub inline fn Bounds.search(self, key: [u8], from: Size) -> Int {
  sought = Mirror.of(key, from)
  var found = 0
  if @mirrors.size == small_block {
    found = narrow(@mirrors, narrow(@mirrors, 0, 4, sought), 1, sought)
  } else {
    var start = 0, size = @mirrors.size
    while size > large_block {
      half = size >> 1
      start = if sought.is_before(@mirrors[start + half]) { start } else { start + size - half }
      size = half
    }

    start = min(start, @mirrors.size - large_block)
    block = @mirrors[start..start + large_block]
    found = start + narrow(block, narrow(block, narrow(block, 0, 16, sought), 4, sought), 1, sought)
  }

  if found > 0 and sought.ties_with(@mirrors[found - 1]) {
    @break_tie(key[from..], found)
  } else {
    found
  }
}

// Picks one of the four parts that begin at `start`. The comparisons don't wait for each other.
inline fn narrow(block: [Mirror], start: Size, part: Size, sought: Mirror) -> Size {
  first = Int(not sought.is_before(block[start + part - 1]))
  second = Int(not sought.is_before(block[start + 2 * part - 1]))
  third = Int(not sought.is_before(block[start + 3 * part - 1]))
  start + (first + second + third) * part
}

// Compares whole bounds, when the first `most` of them might not be after `key`.
fn Bounds.break_tie(self, key: [u8], most: Int) -> Int {
  var low = 0, high = most, step = 1
  while low < high {
    // Ties seldom go back far, so this starts near the end.
    probe = max(high - step, (low + high) >> 1)
    if key.less(@get(probe)) { high = probe } else { low = probe + 1 }
    step *= 2
  }

  low
}

// The same as `search`, for a caller that isn't `simd` itself.
pub simd fn Bounds.count_through(self, key: [u8]) -> Int {
  simd512.enable()
  room = window.room_for(key)
  padded = window.pad(key, room)
  @search(padded, padded.size - key.size)
}

// Returns how many bounds sort before `key`.
pub fn Bounds.count_before(self, key: [u8]) -> Int {
  count = @count_through(key)
  if count > 0 and @get(count - 1) == key { count - 1 } else { count }
}

pub fn Bounds.insert(edit self, at: Int, bound: [u8]) {
  @keys.insert(at, bound)
  @mirrors.insert(at, Mirror.last())
  @reflect(at, at + 1)
  @pad()
}

pub fn Bounds.splice(edit self, at: Int, more: Bounds) {
  @keys.splice(at, more.keys)
  @mirrors.replace_range(at, at, copy more.mirrors[..more.count()])
  @pad()
}

pub fn Bounds.remove_range(edit self, first: Int, end: Int) {
  @keys.remove_range(first, end)
  @mirrors.remove_range(first, end)
  @pad()
}

pub fn Bounds.copy_range(self, first: Int, end: Int) -> Bounds {
  var taken = Bounds { mirrors: copy @mirrors[first..end], keys: @keys.copy_range(first, end) }
  taken.pad()
  taken
}

fn Bounds.pad(edit self) {
  size = if @count() <= small_block { small_block } else { max(@count(), large_block) }
  @mirrors.truncate(size)
  @mirrors.grow_to(size, Mirror.last())
}

// Replaces the first `size` bytes of every bound with `prefix`.
pub fn Bounds.replace_prefix(edit self, size: Int, prefix: [u8]) {
  @keys.replace_prefix(size, prefix)
  @reflect(0, @count())
}

simd fn Bounds.reflect(edit self, first: Int, end: Int) {
  simd512.enable()
  for at in first..end { @mirrors[at] = @keys.mirror(at) }
}

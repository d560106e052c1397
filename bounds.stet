// A branch's bounds, in order. None may hold a NUL, and a key that's searched for may have 0xff
// only as its last byte.

part proofs/bounds

import cpu/simd512
import ./keys { Keys }
import ./proofs/order { is_searchable }
import ./window { Mirror }

pub type Bounds {
  // The start of each bound, which is all that most searches read. If there are too few to fill
  // the smallest block that holds them, `Mirror.last()` makes up the rest.
  mirrors: List<Mirror>,
  keys: Keys,
}
  claim @mirrors.size == padded_count(@keys.count())
  claim mirrors_match(@mirrors, @keys)

spec fn mirrors_match(mirrors: [Mirror], keys: Keys) -> Bool {
  every at in 0..mirrors.size {
    if at < keys.count() {
      mirrors[at].text() == window.start_of(keys.key(at))
    } else {
      mirrors[at] == Mirror.last()
    }
  }
}

internal spec fn Bounds.key(self, at: Int) -> [u8] { @keys.key(at) }

// What a search needs of the bounds, and of its key.
internal spec fn Bounds.are_in_order(self) -> Bool {
  (every at in 0..@count() { not @key(at).has(0) })
    and (every at in 1..@count() { @key(at - 1).less(@key(at)) })
}

// Whether a key is in the range after the first `count` bounds, and before the rest.
internal spec fn Bounds.lead_to(self, key: [u8], count: Int) -> Bool {
  0 <= count <= @count()
    and (count == 0 or not key.less(@key(count - 1)))
    and (count == @count() or key.less(@key(count)))
}

// A search ends in a block of one of these sizes, which takes two or three rounds.
const small_block = 15
const large_block = 63

internal fn Bounds.new() -> Bounds {
  claim result.count() == 0

  Bounds { mirrors: List.filled(small_block, Mirror.last()), keys: Keys.new() }
}

internal fn Bounds.count(self) -> Size { @keys.count() }

internal inline fn Bounds.get(self, at: Int) -> [u8] {
  claim 0 <= at < @count() and result == @key(at)

  @keys.get(at)
}

// Returns how many bounds don't sort after `key[from..]`. The key has to be padded.
internal inline fn Bounds.search(self, key: [u8], from: Size) -> Int {
  proved require from <= key.size and @are_in_order() and is_searchable(key[from..])
  claim @lead_to(key[from..], result)

  sought = Mirror.of(key, from)
  proof mirrors_are_in_order(self)
  found = count_mirrors(@mirrors, sought)
  proof mirrors_lead_near(self, key[from..], sought, found)
  if found > 0 and sought.ties_with(@mirrors[found - 1]) {
    @break_tie(key[from..], found)
  } else {
    found
  }
}

// Returns how many mirrors don't sort after `sought`.
inline fn count_mirrors(mirrors: [Mirror], sought: Mirror) -> Int {
  proved require is_rising(mirrors) and mirrors.size >= small_block
  claim 0 <= result <= mirrors.size and is_between(mirrors, sought, result, result)

  if mirrors.size == small_block {
    return narrow(mirrors, narrow(mirrors, 0, 4, sought), 1, sought)
  }

  var start = 0, size = mirrors.size
  while size > large_block {
    invariant start + size <= mirrors.size and is_between(mirrors, sought, start, start + size)

    half = size >> 1
    start = if sought.is_before(mirrors[start + half]) { start } else { start + size - half }
    size = half
  }

  start = min(start, mirrors.size - large_block)
  block = mirrors[start..start + large_block]
  start + narrow(block, narrow(block, narrow(block, 0, 16, sought), 4, sought), 1, sought)
}

spec fn is_rising(mirrors: [Mirror]) -> Bool {
  every j in 0..mirrors.size {
    every i in 0..j { not mirrors[j].text().less(mirrors[i].text()) }
  }
}

// Whether `sought` comes before none of the mirrors up to `first`, and before all from `end` on.
spec fn is_between(mirrors: [Mirror], sought: Mirror, first: Int, end: Int) -> Bool {
  every at in 0..mirrors.size {
    (at >= first or not sought.text().less(mirrors[at].text()))
      and (at < end or sought.text().less(mirrors[at].text()))
  }
}

// Picks one of the four parts that begin at `start`. The comparisons don't wait for each other.
inline fn narrow(block: [Mirror], start: Size, part: Size, sought: Mirror) -> Size {
  proved require part > 0 and is_rising(block)
  proved require is_between(block, sought, start, start + 4 * part - 1)
  claim start <= result <= start + 3 * part
  claim is_between(block, sought, result, result + part - 1)

  first = Int(not sought.is_before(block[start + part - 1]))
  second = Int(not sought.is_before(block[start + 2 * part - 1]))
  third = Int(not sought.is_before(block[start + 3 * part - 1]))
  start + (first + second + third) * part
}

// Compares whole bounds, when the first `most` of them might not be after `key`.
fn Bounds.break_tie(self, key: [u8], most: Int) -> Int {
  proved require 0 <= most <= @count() and (most == @count() or key.less(@key(most)))
  claim @lead_to(key, result)

  var low = 0, high = most, step = 1
  while low < high {
    // Ties seldom go back far, so this starts near the end.
    probe = max(high - step, (low + high) >> 1)
    if key.less(@get(probe)) { high = probe } else { low = probe + 1 }
    step *= 2
  }

  low
}

// The same as `search`, for a caller that isn't `simd` itself.
internal simd fn Bounds.count_through(self, key: [u8]) -> Int {
  proved require @are_in_order() and is_searchable(key)
  claim @lead_to(key, result)

  simd512.enable()
  room = window.room_for(key)
  padded = window.pad(key, room)
  @search(padded, padded.size - key.size)
}

// Returns how many bounds sort before `key`.
internal fn Bounds.count_before(self, key: [u8]) -> Int {
  proved require @are_in_order() and is_searchable(key)
  claim 0 <= result <= @count() and (result == 0 or @key(result - 1).less(key))
  claim result == @count() or not @key(result).less(key)

  count = @count_through(key)
  if count > 0 and @get(count - 1) == key { count - 1 } else { count }
}

internal fn Bounds.insert(edit self, at: Int, bound: [u8]) {
  claim @count() == (old self).count() + 1 and 0 <= at < @count() and @key(at) == bound
  claim every i in 0..at { @key(i) == (old self).key(i) }
  claim every i in at + 1..@count() { @key(i) == (old self).key(i - 1) }

  @keys.insert(at, bound)
  @mirrors.insert(at, Mirror.last())
  reflect(edit @mirrors, @keys, at, at + 1)
  pad(edit @mirrors, @keys)
}

internal fn Bounds.splice(edit self, at: Int, more: Bounds) {
  spec end = at + more.count()

  claim 0 <= at and end <= @count() and @count() == (old self).count() + more.count()
  claim every i in 0..at { @key(i) == (old self).key(i) }
  claim every i in at..end { @key(i) == more.key(i - at) }
  claim every i in end..@count() { @key(i) == (old self).key(i - more.count()) }

  @keys.splice(at, more.keys)
  @mirrors.replace_range(at, at, copy more.mirrors[..more.count()])
  pad(edit @mirrors, @keys)
}

internal fn Bounds.remove_range(edit self, first: Int, end: Int) {
  claim 0 <= first <= end <= (old self).count() and @count() == (old self).count() - (end - first)
  claim every i in 0..first { @key(i) == (old self).key(i) }
  claim every i in first..@count() { @key(i) == (old self).key(i + end - first) }

  @keys.remove_range(first, end)
  @mirrors.remove_range(first, end)
  pad(edit @mirrors, @keys)
}

internal fn Bounds.copy_range(self, first: Int, end: Int) -> Bounds {
  claim 0 <= first <= end <= @count() and result.count() == end - first
  claim every i in 0..end - first { result.key(i) == @key(first + i) }

  var mirrors = copy @mirrors[first..end]
  keys = @keys.copy_range(first, end)
  pad(edit mirrors, keys)
  Bounds { mirrors, keys }
}

fn pad(edit mirrors: List<Mirror>, keys: Keys) {
  proved require mirrors.size >= keys.count() and mirrors_match(mirrors, keys)
  claim mirrors.size == padded_count(keys.count()) and mirrors_match(mirrors, keys)

  size = padded_count(keys.count())
  mirrors.truncate(size)
  mirrors.grow_to(size, Mirror.last())
}

fn padded_count(count: Size) -> Size {
  if count <= small_block { small_block } else { max(count, large_block) }
}

// Replaces the first `size` bytes of every bound with `prefix`.
internal fn Bounds.replace_prefix(edit self, size: Size, prefix: [u8]) {
  claim @count() == (old self).count()
  claim every i in 0..@count() {
    size <= (old self).key(i).size and @key(i) == prefix + (old self).key(i)[size..]
  }

  @keys.replace_prefix(size, prefix)
  reflect(edit @mirrors, @keys, 0, @keys.count())
}

simd fn reflect(edit mirrors: [Mirror], keys: Keys, first: Int, end: Int) {
  claim every at in 0..mirrors.size {
    if first <= at < end {
      mirrors[at].text() == window.start_of(keys.key(at))
    } else {
      mirrors[at] == (old mirrors)[at]
    }
  }

  simd512.enable()
  for at in first..end { mirrors[at] = keys.mirror(at) }
}

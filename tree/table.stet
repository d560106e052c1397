// A leaf's hash table, which says what positions a key might be at.

import masks
import cpu/simd512

const position_bits = 9
pub const capacity = 1 << position_bits

// A bucket is half of a cache line. There are two cells for each position, so few buckets overflow.
const bucket_size = 16
const bucket_count = 2 * capacity / bucket_size

// A cell is 0 if it's empty. Otherwise it has a tag, which isn't 0, above a position.
pub type Table {
  cells: [u16; bucket_count * bucket_size],
  overflowed: u64,  // A bit for each bucket that has ever had to leave a position out.
}

const position_mask: u16 = capacity - 1

inline fn bucket_of(hash: u64) -> Int { Int(hash >> 58) % bucket_count }

inline fn tag_of(hash: u64) -> u16 { max(u16.wrap(hash >> 42) & ~position_mask, capacity) }

pub fn Table.new() -> Table {
  Table { cells: [0; bucket_count * bucket_size], overflowed: 0 }
}

// Returns a bit for each cell of a hash's bucket that has its tag.
inline fn Table.matches(self, hash: u64) -> u16 {
  (start, tag) = (bucket_of(hash) * bucket_size, tag_of(hash))
  masks.bitmask_x16(at => (@cells[start + at] & ~position_mask) == tag)
}

// Returns a position that was added with this hash and passes a test. A few others may be tested.
pub inline fn Table.find(self, hash: u64, is_wanted: fn(Int) -> Bool) -> Int? {
  start = bucket_of(hash) * bucket_size
  var matches = @matches(hash)
  while matches != 0 {
    position = Int(@cells[start + matches.trailing_zeros()] & position_mask)
    if is_wanted(position) { return position }
    matches &= matches - 1
  }

  none
}

// Returns the first position that `find` would try.
pub inline fn Table.first(self, hash: u64) -> Int? { @find(hash, _ => true) }

// Whether `find` tries every position that was added with this hash.
pub inline fn Table.is_complete(self, hash: u64) -> Bool {
  ((@overflowed >> bucket_of(hash)) & 1) == 0
}

pub fn Table.has_overflowed(self) -> Bool { @overflowed != 0 }

// Returns false, and leaves the position out, if its bucket is full or has two with its tag. Each
// of those would cost a search for it another wait for memory.
pub inline fn Table.add(edit self, hash: u64, position: Int) -> Bool {
  require 0 <= position < capacity

  start = bucket_of(hash) * bucket_size
  empty = masks.bitmask_x16(at => @cells[start + at] == 0)
  if empty == 0 or @matches(hash).count_ones() >= 2 {
    @overflowed |= u64(1) << bucket_of(hash)
    return false
  }

  @cells[start + empty.trailing_zeros()] = tag_of(hash) | u16(position)
  true
}

// Forgets the positions from `first` up to `end`, and moves the later ones to start at `new_end`.
pub simd fn Table.shift(edit self, first: Int, end: Int, new_end: Int) {
  simd512.enable()
  (low, high, distance) = (u16(first), u16(end), u16.wrap(new_end - end))
  for edit cell in @cells {
    position = cell & position_mask
    moved = if position >= high and cell != 0 { cell +% distance } else { 0 }
    cell = if position < low { cell } else { moved }
  }
}

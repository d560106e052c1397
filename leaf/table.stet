// A leaf's hash table, which says what positions a key might be at.

import masks
import cpu/simd512

const position_bits = 9
pub const capacity = 1 << position_bits

// A bucket is half of a cache line. There are two cells for each position, so few buckets overflow.
const bucket_size = 16
const bucket_count = 2 * capacity / bucket_size

// A cell is 0 if it's empty. Otherwise it has a tag, which isn't 0, above a position.
pub type Table {
  cells: [u16; bucket_count * bucket_size],
  overflowed: u64,  // A bit for each bucket that has ever had to leave a position out.
}

const position_mask: u16 = capacity - 1

inline fn bucket_of(hash: u64) -> Int { Int(hash >> 58) % bucket_count }

inline fn tag_of(hash: u64) -> u16 { max(u16.wrap(hash >> 42) & ~position_mask, capacity) }

// Whether a position is in a hash's bucket, with its tag.
pub spec fn Table.has(self, hash: u64, position: Int) -> Bool {
  opaque
  start = bucket_of(hash) * bucket_size
  any at in 0..bucket_size { is_cell(@cells[start + at], hash, position) }
}

spec fn is_cell(cell: u16, hash: u64, position: Int) -> Bool {
  0 <= position < capacity and cell == tag_of(hash) + position
}

// Whether a search for a hash comes to a position, or else is told to look elsewhere.
pub spec fn Table.answers_for(self, hash: u64, position: Int) -> Bool {
  @has(hash, position) or not @is_complete(hash)
}

// Whether this has all the positions and marks of overflow that an earlier table had.
pub spec fn Table.extends(self, earlier: Table) -> Bool {
  (every hash: u64 { earlier.is_complete(hash) or not @is_complete(hash) }) and every hash: u64 {
    every at in 0..capacity { not earlier.has(hash, at) or @has(hash, at) }
  }
}

pub fn Table.new() -> Table {
  Table { cells: [0; bucket_count * bucket_size], overflowed: 0 }
}

// Returns a bit for each cell of a hash's bucket that has its tag.
inline fn Table.matches(self, hash: u64) -> u16 {
  claim every at in 0..bucket_size {
    ((result >> at) & 1 == 1)
      == (@cells[bucket_of(hash) * bucket_size + at] & ~position_mask == tag_of(hash))
  }

  (start, tag) = (bucket_of(hash) * bucket_size, tag_of(hash))
  masks.bitmask_x16(at => (@cells[start + at] & ~position_mask) == tag)
}

// The cells of a bucket that a search has yet to try.
pub type Search { start: Int, matches: u16 }

pub spec fn Table.is_ahead(self, search: Search, position: Int) -> Bool {
  any at in 0..bucket_size {
    (search.matches >> at) & 1 == 1
      and @cells.get(search.start + at) is some(cell)
      and cell & position_mask == position
  }
}

// Starts a search for the positions that were added with this hash. It may yield a few others.
pub inline fn Table.search(self, hash: u64) -> Search {
  claim every position in 0..capacity { not @has(hash, position) or @is_ahead(result, position) }

  Search { start: bucket_of(hash) * bucket_size, matches: @matches(hash) }
}

pub inline fn Table.next(self, edit search: Search) -> Int? {
  claim every position in 0..capacity {
    if @is_ahead(old search, position) {
      result is some(found) and (found == position or @is_ahead(search, position))
    }
  }

  if search.matches == 0 { return none }
  cell = @cells[search.start + search.matches.trailing_zeros()]
  search.matches &= search.matches - 1
  Int(cell & position_mask)
}

// Whether a search yields every position that was added with this hash.
pub inline fn Table.is_complete(self, hash: u64) -> Bool {
  ((@overflowed >> bucket_of(hash)) & 1) == 0
}

pub fn Table.has_overflowed(self) -> Bool {
  claim result or every hash: u64 { @is_complete(hash) }

  @overflowed != 0
}

// Returns false, and leaves the position out, if its bucket is full or has two with its tag. Each
// of those would cost a search for it another wait for memory.
pub inline fn Table.add(edit self, hash: u64, position: Int) -> Bool {
  require 0 <= position < capacity
  claim if result { @has(hash, position) } else { not @is_complete(hash) }
  claim @extends(old self)

  start = bucket_of(hash) * bucket_size
  empty = masks.bitmask_x16(at => @cells[start + at] == 0)
  if empty == 0 or @matches(hash).count_ones() >= 2 {
    @overflowed |= u64(1) << bucket_of(hash)
    return false
  }

  @cells[start + empty.trailing_zeros()] = tag_of(hash) | u16(position)
  true
}

// Forgets the positions from `first` up to `end`, and moves the later ones to start at `new_end`.
pub simd fn Table.shift(edit self, first: Int, end: Int, new_end: Int) {
  claim every hash: u64 { @is_complete(hash) == (old self).is_complete(hash) }
  claim every hash: u64 {
    every at in 0..capacity {
      if (old self).has(hash, at) {
        if at < first {
          @has(hash, at)
        } else if at >= end and 0 <= at + new_end - end < capacity {
          @has(hash, at + new_end - end)
        }
      }
    }
  }

  simd512.enable()
  (low, high, distance) = (u16(first), u16(end), u16.wrap(new_end - end))
  for edit cell in @cells {
    position = cell & position_mask
    moved = if position >= high and cell != 0 { cell +% distance } else { 0 }
    cell = if position < low { cell } else { moved }
  }
}

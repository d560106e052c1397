// The end of a key, held in three words so that it's compared and hashed without a loop.

import masks

// A key's tail is its last name, or the end of that if it's longer than this. It never has a slash,
// so it stays the same whatever is lifted or renamed above it. The rest of the key is its *head*.
const most_bytes = 23

// The bytes are big-endian and padded with zeros, and the very last one is the size.
pub type Tail { first: u64, second: u64, third: u64 }

// A tail as it's stored. It needs no alignment, so a slot that holds one has no padding.
pub type Packed = [u8; packed_size]
pub const packed_size = most_bytes + 1

pub inline fn Tail.of(key: [u8]) -> Tail { Tail.starting(key, key.size - size_of(key)) }

inline fn size_of(key: [u8]) -> Size {
  if key.size < 32 {
    ending = key.last_items(most_bytes)
    return if ending.find_last('/') is some(slash) { ending.size - slash - 1 } else { ending.size }
  }

  ending = key[key.size - 32..]
  slashes = masks.bitmask_x32(at => ending[at] == '/')
  (slashes | (1 << (31 - most_bytes))).leading_zeros()
}

// Returns a value that real tails sort against just as they do against `key[start..]`.
pub inline fn Tail.starting(key: [u8], start: Size) -> Tail {
  size = u64(min(key.size - start, most_bytes + 1))
  if key.size < 8 {
    return Tail { first: key[start..].load_le64_padded().swap_bytes(), second: 0, third: size }
  }

  Tail {
    first: word_at(key, start),
    second: word_at(key, start + 8),
    third: (word_at(key, start + 16) & ~0xff) | size,
  }
}

// Returns eight bytes, with zeros for any that are past the end. It takes no branch.
inline fn word_at(key: [u8], at: Int) -> u64 {
  start = min(at, key.size - 8)
  missing = at - start
  shifted = key.load_be64(start) <<% ((8 * missing) & 63)
  if missing < 8 { shifted } else { 0 }
}

pub inline fn Tail.packed(self) -> Packed {
  var bytes: Packed = [0; packed_size]
  bytes.store_be64(0, @first)
  bytes.store_be64(8, @second)
  bytes.store_be64(16, @third)
  bytes
}

pub inline fn Tail.unpack(bytes: Packed) -> Tail {
  Tail { first: bytes.load_be64(0), second: bytes.load_be64(8), third: bytes.load_be64(16) }
}

pub fn bytes_of(packed: Packed) -> [u8] { packed[..packed[most_bytes]] }

pub fn Tail.size(self) -> Size { Int(@third & 0xff) }

pub inline fn Tail.equals(self, other: Tail) -> Bool {
  ((@first ^ other.first) | (@second ^ other.second) | (@third ^ other.third)) == 0
}

// Whether this tail's bytes sort before another's.
pub inline fn Tail.is_before(self, other: Tail) -> Bool {
  by_second = (@second < other.second) | ((@second == other.second) & (@third < other.third))
  (@first < other.first) | ((@first == other.first) & by_second)
}

// Its high bits are the good ones.
pub inline fn Tail.hash(self) -> u64 {
  mixed = @first ^ (@second ^ @third.rotate_left(23)).rotate_left(13)
  (mixed ^ (mixed >> 32)) *% 0x9e37_79b9_7f4a_7c15
}

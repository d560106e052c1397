// The end of a key, held in three words so that it's compared and hashed without a loop.

part proofs/tail

import masks
import ../proofs/order { is_folder, padded_to }

// A key's tail is its last name, or the end of that if it's longer than this. It never has a slash,
// so it stays the same whatever is lifted or renamed above it. The rest of the key is its *head*.
const most_bytes = 23

// The bytes are big-endian and padded with zeros, and the very last one is the size.
pub type Tail { first: u64, second: u64, third: u64 }

// A tail as it's stored. It needs no alignment, so a slot that holds one has no padding.
pub type Packed = [u8; packed_size]
pub const packed_size = most_bytes + 1

// How many bytes a key's head has.
pub spec fn head_size(key: [u8]) -> Int {
  opaque

  claim is_head_size(key, result)

  max(key.size - most_bytes, (key.find_last('/') else -1) + 1)
}

pub spec fn is_head_size(key: [u8], size: Int) -> Bool {
  0 <= size <= key.size <= size + most_bytes
    and (every at in size..key.size { key[at] != '/' })
    and (size == 0 or key[size - 1] == '/' or key.size == size + most_bytes)
}

pub spec fn head_of(key: [u8]) -> [u8] { key[..head_size(key)] }

pub spec fn tail_of(key: [u8]) -> [u8] { key[head_size(key)..] }

// How some bytes are stored as a tail.
pub spec fn pack(bytes: [u8]) -> [u8] {
  opaque

  claim result.size == packed_size and result[most_bytes] == min(bytes.size, packed_size)
  claim every at in 0..most_bytes {
    result[at] == if at < bytes.size { bytes[at] } else { 0 }
  }

  padded_to(bytes, most_bytes) + [u8(min(bytes.size, packed_size))]
}

// The words that stand for some bytes.
pub spec fn words_of(bytes: [u8]) -> Tail {
  opaque

  claim result.spells(pack(bytes))

  packed = pack(bytes)
  Tail { first: packed.load_be64(0), second: packed.load_be64(8), third: packed.load_be64(16) }
}

pub spec fn Tail.spells(self, packed: [u8]) -> Bool {
  packed.size == packed_size
    and @first == packed.load_be64(0)
    and @second == packed.load_be64(8)
    and @third == packed.load_be64(16)
}

pub inline fn Tail.of(key: [u8]) -> Tail {
  claim result == words_of(tail_of(key)) and result.size() == tail_of(key).size

  Tail.starting(key, key.size - size_of(key))
}

inline fn size_of(key: [u8]) -> Size {
  claim result == key.size - head_size(key)

  if key.size < 32 {
    ending = key.last_items(most_bytes)
    return if ending.find_last('/') is some(slash) { ending.size - slash - 1 } else { ending.size }
  }

  ending = key[key.size - 32..]
  slashes = masks.bitmask_x32(at => ending[at] == '/')
  (slashes | (1 << (31 - most_bytes))).leading_zeros()
}

// Returns a value that real tails sort against just as they do against `key[start..]`.
pub inline fn Tail.starting(key: [u8], start: Size) -> Tail {
  claim start <= key.size and result == words_of(key[start..])

  size = u64(min(key.size - start, most_bytes + 1))
  if key.size < 8 {
    return Tail { first: key[start..].load_le64_padded().swap_bytes(), second: 0, third: size }
  }

  Tail {
    first: word_at(key, start),
    second: word_at(key, start + 8),
    third: (word_at(key, start + 16) & ~0xff) | size,
  }
}

// Returns eight bytes, with zeros for any that are past the end. It takes no branch.
inline fn word_at(key: [u8], at: Int) -> u64 {
  proved require at >= 0
  claim result == padded_word(key, at)

  start = min(at, key.size - 8)
  missing = at - start
  shifted = key.load_be64(start) <<% ((8 * missing) & 63)
  if missing < 8 { shifted } else { 0 }
}

pub inline fn Tail.packed(self) -> Packed {
  claim @spells(result)

  var bytes: Packed = [0; packed_size]
  bytes.store_be64(0, @first)
  bytes.store_be64(8, @second)
  bytes.store_be64(16, @third)
  bytes
}

pub inline fn Tail.unpack(bytes: Packed) -> Tail {
  claim result.spells(bytes)

  Tail { first: bytes.load_be64(0), second: bytes.load_be64(8), third: bytes.load_be64(16) }
}

pub fn bytes_of(packed: Packed) -> [u8] { packed[..packed[most_bytes]] }

pub fn Tail.size(self) -> Size { Int(@third & 0xff) }

pub inline fn Tail.equals(self, other: Tail) -> Bool {
  claim result == (self == other)

  ((@first ^ other.first) | (@second ^ other.second) | (@third ^ other.third)) == 0
}

// Whether this tail's bytes sort before another's.
pub inline fn Tail.is_before(self, other: Tail) -> Bool {
  claim result == @sorts_before(other)

  by_second = (@second < other.second) | ((@second == other.second) & (@third < other.third))
  (@first < other.first) | ((@first == other.first) & by_second)
}

pub spec fn Tail.sorts_before(self, other: Tail) -> Bool {
  if @first != other.first { return @first < other.first }
  if @second != other.second { @second < other.second } else { @third < other.third }
}

// Its high bits are the good ones.
pub inline fn Tail.hash(self) -> u64 {
  mixed = @first ^ (@second ^ @third.rotate_left(23)).rotate_left(13)
  (mixed ^ (mixed >> 32)) *% 0x9e37_79b9_7f4a_7c15
}

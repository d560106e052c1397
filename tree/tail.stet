// The end of a key, held in three words so that it's compared and hashed without a loop.

import masks

// A key's tail is its last name, or the end of that if it's longer than this. It never has a slash,
// so it stays the same whatever is lifted or renamed above it. The rest of the key is its *head*.
const most_bytes = 23

// The bytes are big-endian and padded with zeros, and the very last one is the size.
pub type Tail { first: u64, second: u64, third: u64 }

// How many bytes `write` needs.
pub const room = 24

pub inline fn Tail.of(key: [u8]) -> Tail {
  tested claim same as plain_tail

  if key.size < 32 { return plain_tail(key) }
  ending = key[key.size - 32..]
  slashes = masks.bitmask_x32(at => ending[at] == '/')
  size = (slashes | (1 << (31 - most_bytes))).leading_zeros()
  start = key.size - size
  Tail {
    first: word_at(key, start),
    second: word_at(key, start + 8),
    third: word_at(key, start + 16) | u64(size),
  }
}

// Returns eight bytes, with zeros for any that are past the end. It takes no branch.
inline fn word_at(key: [u8], at: Int) -> u64 {
  start = min(at, key.size - 8)
  missing = at - start
  shifted = key.load_be64(start) <<% ((8 * missing) & 63)
  if missing < 8 { shifted } else { 0 }
}

fn plain_tail(key: [u8]) -> Tail {
  ending = key.last_items(most_bytes)
  name = if ending.find_last('/') is some(slash) { ending[slash + 1..] } else { ending }
  Tail {
    first: name.load_le64_padded().swap_bytes(),
    second: name[min(8, name.size)..].load_le64_padded().swap_bytes(),
    third: name[min(16, name.size)..].load_le64_padded().swap_bytes() | u64(name.size),
  }
}

pub fn Tail.size(self) -> Size { Int(@third & 0xff) }

pub inline fn Tail.equals(self, other: Tail) -> Bool {
  ((@first ^ other.first) | (@second ^ other.second) | (@third ^ other.third)) == 0
}

// Whether this tail's bytes sort before another's.
pub inline fn Tail.is_before(self, other: Tail) -> Bool {
  if @first != other.first { return @first < other.first }
  if @second != other.second { @second < other.second } else { @third < other.third }
}

// Returns a hash that's never 0.
pub inline fn Tail.tag(self) -> u16 {
  mixed = @first ^ (@second ^ @third.rotate_left(23)).rotate_left(13)
  u16(((mixed ^ (mixed >> 32)) *% 0x9e37_79b9_7f4a_7c15) >> 48) | 1
}

// Writes the tail's bytes at `at`, and may overwrite the rest of its room.
pub inline fn Tail.write(self, edit out: [u8], at: Int) {
  out.store_be64(at, @first)
  out.store_be64(at + 8, @second)
  out.store_be64(at + 16, @third)
}

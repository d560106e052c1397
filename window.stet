// Up to 64 bytes of a key, which are compared at once, in vector registers and with no branch.

import masks
import ./proofs/order { padded_to, shared_size }

pub const width = 64

// Some bytes, and then zeros.
pub type Window { bytes: [u8; width] }

// A window with its first byte last. The masks that come from comparing two of these are then
// numbers that say which sorts first.
pub type Mirror { bytes: [u8; width] }

// What a window on a key holds.
pub spec fn start_of(key: [u8]) -> [u8] { padded_to(key, width) }

// A mirror's bytes, in the key's own order.
pub spec fn Mirror.text(self) -> [u8] {
  opaque

  claim result.size == width
  claim every at in 0..width { result[at] == @bytes[width - 1 - at] }

  range_list(0, width).map(at => @bytes[width - 1 - at])
}

// Returns what `pad` needs: a copy of a short key, after enough slashes to fill a window.
pub inline fn room_for(key: [u8]) -> [u8; width] {
  claim if key.size < width {
    result[width - key.size..] == key and result[width - key.size - 1] == '/'
  }

  var room = [u8('/'); width]
  if key.size < width { room[width - key.size..].copy_from(key) }
  room
}

// Returns bytes that end with `key`, and fill at least a window.
pub inline fn pad(key: [u8], room: [u8]) -> [u8] {
  if key.size < width { room } else { key }
}

pub inline fn Window.of(padded: [u8], from: Size) -> Window {
  claim from <= padded.size and result.bytes == start_of(padded[from..])

  Window { bytes: gather(padded, from, :forward) }
}

pub inline fn Mirror.of(padded: [u8], from: Size) -> Mirror {
  claim from <= padded.size and result.text() == start_of(padded[from..])

  Mirror { bytes: gather(padded, from, :backward) }
}

// A position xor `flip` is where its byte comes from. A window's width is a power of two, so
// flipping all of a position's bits counts it from the other end, with no branch.
table Direction | flip: u8 {
  forward       | 0
  backward      | width - 1
}

// Returns a window's worth of bytes from `padded[from]` on, in either direction. They can't be read
// past the key's end, so they're read from further back and then shifted.
inline fn gather(padded: [u8], from: Size, direction: Direction) -> [u8; width] {
  require padded.size >= width, from <= padded.size
  claim if direction is :forward {
    every at in 0..width { result[at] == (padded.get(from + at) else 0) }
  }

  claim if direction is :backward {
    every at in 0..width { result[at] == (padded.get(from + width - 1 - at) else 0) }
  }

  start = min(from, padded.size - width)
  var source = [u8(0); width], bytes = [u8(0); width]
  for at in 0..width { source[at] = padded[start + at] }
  for at in 0..width {
    position = (u8(at) ^ direction.flip) +% u8.wrap(from - start)

    // Each lane reads some byte, even past the end, so that the loop can be one shuffle.
    byte = source[Int(position & (width - 1))]
    bytes[at] = if position < width { byte } else { 0 }
  }

  bytes
}

// Returns the mirror of the `size` bytes at `stored[start]`, which has a whole window after it.
pub inline fn Mirror.of_stored(stored: [u8], start: Int, size: Size) -> Mirror {
  claim if start + size <= stored.size { result.text() == start_of(stored[start..start + size]) }

  (other, kept) = (stored[start..start + width], u8(min(size, width)))
  var source = [u8(0); width], bytes = [u8(0); width]
  for at in 0..width {
    source[at] = if u8(at) < kept { other[at] } else { 0 }
  }

  for at in 0..width { bytes[at] = source[width - 1 - at] }
  Mirror { bytes }
}

// Returns how many bytes at the start of this window are the same as those at `stored[start]`.
pub inline fn Window.count_same(self, stored: [u8], start: Int) -> Size {
  claim result <= width and stored[start..start + result] == @bytes[..result]
  claim result == width or stored[start + result] != @bytes[result]

  other = stored[start..start + width]
  masks.bitmask_x64(at => @bytes[at] != other[at]).trailing_zeros()
}

// No key's mirror sorts as late as this.
pub fn Mirror.last() -> Mirror {
  claim result.text() == repeated_byte(0xff, width)

  Mirror { bytes: [0xff; width] }
}

pub inline fn Mirror.is_before(self, other: Mirror) -> Bool {
  claim result == @text().less(other.text())

  lower = masks.bitmask_x64(at => @bytes[at] < other.bytes[at])
  higher = masks.bitmask_x64(at => @bytes[at] > other.bytes[at])
  spec same = shared_size(@text(), other.text())

  proof top_bit_decides(lower, higher, width - same)
  lower > higher
}

// If two masks have no bits from `end` on, and differ just below that, that bit decides.
proof fn top_bit_decides(a: u64, b: u64, end: Int) {
  require 0 <= end <= 64, every k in end..64 { (a >> k) & 1 != 1 and (b >> k) & 1 != 1 }
  claim if end == 0 { a == b }
  claim if end > 0 and ((a >> (end - 1)) & 1 == 1) != ((b >> (end - 1)) & 1 == 1) {
    (a > b) == ((a >> (end - 1)) & 1 == 1)
  }

  prove end == 64 or (a >> end == 0 and b >> end == 0) by bits
}

// Whether they're the same and both full, so that only later bytes could tell their keys apart.
pub inline fn Mirror.ties_with(self, other: Mirror) -> Bool {
  claim result == (@text() == other.text() and not other.text().has(0))

  masks.bitmask_x64(at => (@bytes[at] != other.bytes[at]) | (other.bytes[at] == 0)) == 0
}

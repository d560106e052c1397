// Up to 64 bytes of a key, which are compared at once, in vector registers and with no branch.

import masks

pub const width = 64

// Some bytes, and then zeros.
pub type Window { bytes: [u8; width] }

// A window with its first byte last. The masks that come from comparing two of these are then
// numbers that say which sorts first.
pub type Mirror { bytes: [u8; width] }

// Returns what `pad` needs: a copy of a short key, after enough slashes to fill a window.
pub inline fn room_for(key: [u8]) -> [u8; width] {
  var room = [u8('/'); width]
  if key.size < width { room[width - key.size..].copy_from(key) }
  room
}

// Returns bytes that end with `key`, and fill at least a window.
pub inline fn pad(key: [u8], room: [u8]) -> [u8] {
  if key.size < width { room } else { key }
}

pub inline fn Window.of(padded: [u8], from: Size) -> Window {
  Window { bytes: gather(padded, from, 0) }
}

pub inline fn Mirror.of(padded: [u8], from: Size) -> Mirror {
  Mirror { bytes: gather(padded, from, 63) }
}

// Returns the bytes from `padded[from]` on, each at its position xor `flip`. They can't be read
// past the key's end, so they're read from further back and then shifted.
inline fn gather(padded: [u8], from: Size, flip: u8) -> [u8; width] {
  require padded.size >= width, from <= padded.size

  start = min(from, padded.size - width)
  var source = [u8(0); width], bytes = [u8(0); width]
  for at in 0..width { source[at] = padded[start + at] }
  for at in 0..width {
    position = (u8(at) ^ flip) +% u8.wrap(from - start)
    byte = source[Int(position & 63)]
    bytes[at] = if position < width { byte } else { 0 }
  }

  bytes
}

// Returns the mirror of the `size` bytes at `stored[start]`, which has a whole window after it.
pub inline fn Mirror.of_stored(stored: [u8], start: Int, size: Size) -> Mirror {
  (other, kept) = (stored[start..start + width], u8(min(size, width)))
  var source = [u8(0); width], bytes = [u8(0); width]
  for at in 0..width {
    source[at] = if u8(at) < kept { other[at] } else { 0 }
  }

  for at in 0..width { bytes[at] = source[width - 1 - at] }
  Mirror { bytes }
}

// Returns how many bytes at the start of this window are the same as those at `stored[start]`.
pub inline fn Window.count_same(self, stored: [u8], start: Int) -> Size {
  other = stored[start..start + width]
  masks.bitmask_x64(at => @bytes[at] != other[at]).trailing_zeros()
}

// No key's mirror sorts as late as this.
pub fn Mirror.last() -> Mirror { Mirror { bytes: [0xff; width] } }

pub inline fn Mirror.is_before(self, other: Mirror) -> Bool {
  masks.bitmask_x64(at => @bytes[at] < other.bytes[at])
    > masks.bitmask_x64(at => @bytes[at] > other.bytes[at])
}

// Whether they're the same and both full, so that only later bytes could tell their keys apart.
pub inline fn Mirror.ties_with(self, other: Mirror) -> Bool {
  masks.bitmask_x64(at => (@bytes[at] != other.bytes[at]) | (other.bytes[at] == 0)) == 0
}

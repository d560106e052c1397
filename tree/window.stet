// Compares 64 bytes of a key at once, in vector registers and with no branch.

import masks

pub const width = 64

// A stretch of a key. If the key ends inside it, a NUL comes next and then 0xff. So it doesn't sort
// before a stored key that's equal to it, whatever is stored after that key's NUL.
pub type Window { bytes: [u8; width] }

// Returns the window that starts at `key[from]`.
pub inline fn Window.of(key: [u8], from: Size) -> Window {
  require from <= key.size

  // A window can't be read past the key's end, so it's read from further back and then shifted.
  var source = [u8(0); width], skipped = from
  if key.size >= width {
    start = min(from, key.size - width)
    for at in 0..width { source[at] = key[start + at] }
    skipped -= start
  } else {
    source[width - key.size..].copy_from(key)
    skipped += width - key.size
  }

  var bytes = [u8(0); width]
  for at in 0..width {
    position = u8(at) +% u8.wrap(skipped)
    byte = source[Int(position & 63)]
    padding: u8 = if position == width { 0 } else { 0xff }
    bytes[at] = if position < width { byte } else { padding }
  }

  Window { bytes }
}

// Returns how many bytes at the start of this window are the same as those at `stored[start]`.
pub inline fn Window.count_same(self, stored: [u8], start: Int) -> Size {
  other = stored[start..start + width]
  masks.bitmask_x64(at => @bytes[at] != other[at]).trailing_zeros()
}

// Each has a bit for every byte of a window, which is set if the window's byte is lower or higher.
pub type Order { lower: u64, higher: u64 }

// Compares this window with the one at `stored[start]`.
pub inline fn Window.compare(self, stored: [u8], start: Int) -> Order {
  other = stored[start..start + width]
  Order {
    lower: masks.bitmask_x64(at => @bytes[at] < other[at]),
    higher: masks.bitmask_x64(at => @bytes[at] > other[at]),
  }
}

pub inline fn Order.is_tied(self) -> Bool { (@lower | @higher) == 0 }

// Whether the first byte that differs is lower.
pub inline fn Order.is_before(self) -> Bool { (@lower & (@higher ^ (@higher -% 1))) != 0 }

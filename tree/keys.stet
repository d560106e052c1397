// The keys of one node: a sorted run of byte strings, packed end to end.

pub type Keys { bytes: List<u8>, slots: List<Slot> }

// The high bits say where a key ends, and the low ones are a hash of it. `find` goes by the hashes,
// so it nearly always reads just the one key that it's after.
type Slot = Int
const hash_bits = 16
const hash_mask = (1 << hash_bits) - 1

fn slot_for(key: [u8], end: Int) -> Slot { (end << hash_bits) | hash(key) }

pub fn Keys.new() -> Keys { Keys { bytes: [], slots: [] } }

pub fn Keys.count(self) -> Size { @slots.size }

fn Keys.end(self, at: Int) -> Int { @slots[at] >> hash_bits }

fn Keys.start(self, at: Int) -> Int {
  if at == 0 { 0 } else { @end(at - 1) }
}

pub fn Keys.get(self, at: Int) -> [u8] { @bytes[@start(at)..@end(at)] }

pub fn Keys.find(self, key: [u8]) -> Int? {
  prefetch_all(@slots, 8)
  wanted = hash(key)
  for at, slot in @slots {
    if (slot & hash_mask) == wanted and @get(at) == key { return at }
  }

  none
}

// Returns how many keys sort before `key`, which is the position that it has or would have.
pub fn Keys.count_before(self, key: [u8]) -> Int { @count_where(other => is_before(other, key)) }

// Returns how many keys don't sort after `key`.
pub fn Keys.count_through(self, key: [u8]) -> Int {
  @count_where(other => not is_before(key, other))
}

// A binary search, for a test that's true of the keys up to some point.
inline fn Keys.count_where(self, is_early: fn([u8]) -> Bool) -> Int {
  prefetch_all(@slots, 8)
  prefetch_all(@bytes, 64)
  var low = 0, high = @count()
  while low < high {
    middle = (low + high) >> 1
    if is_early(@get(middle)) { low = middle + 1 } else { high = middle }
  }

  low
}

// Asks for up to 32 cache lines at once, so that a search doesn't wait for each in turn.
inline fn prefetch_all<T>(items: [T], per_line: Size) {
  for at in 0..min(items.size, 32 * per_line) by per_line { items.prefetch(at) }
}

// This is `a.less(b)`, eight bytes at a time and with no call, which suits short keys.
inline fn is_before(a: [u8], b: [u8]) -> Bool {
  tested claim result == a.less(b)

  size = min(a.size, b.size)
  var at = 0
  while at + 8 <= size {
    if a.load_le64(at) != b.load_le64(at) { return a.load_be64(at) < b.load_be64(at) }
    at += 8
  }

  x = a[at..size].load_le64_padded().swap_bytes()
  y = b[at..size].load_le64_padded().swap_bytes()
  if x != y { x < y } else { a.size < b.size }
}

fn hash(key: [u8]) -> Int {
  var state = u64(key.size), at = 0
  while at + 8 < key.size {
    state = mix(state, key.load_le64(at))
    at += 8
  }

  Int(mix(state, key.last_items(8).load_le64_padded()) >> (64 - hash_bits))
}

fn mix(state: u64, word: u64) -> u64 { (state.rotate_left(29) ^ word) *% 0x9e37_79b9_7f4a_7c15 }

pub fn Keys.insert(edit self, at: Int, key: [u8]) {
  start = @start(at)
  moved = @bytes.size - start
  @bytes.grow_by(key.size, 0)
  @bytes.copy_items(start, start + key.size, moved)
  @bytes[start..start + key.size].copy_from(key)
  @slots.insert(at, slot_for(key, start))
  shift_ends(edit @slots[at..], key.size)
}

pub fn Keys.remove(edit self, at: Int) {
  (start, end) = (@start(at), @end(at))
  @bytes.remove_range(start, end)
  @slots.remove(at)
  shift_ends(edit @slots[at..], start - end)
}

// Removes the keys from `first` up to `end`, and returns them.
pub fn Keys.take_range(edit self, first: Int, end: Int) -> Keys {
  after = @split_off(end)
  taken = @split_off(first)
  @append(after)
  taken
}

// Inserts keys that all belong at one position.
pub fn Keys.splice(edit self, at: Int, more: Keys) {
  after = @split_off(at)
  @append(more)
  @append(after)
}

fn Keys.split_off(edit self, at: Int) -> Keys {
  start = @start(at)
  var rest = Keys { bytes: @bytes.split_off(start), slots: @slots.split_off(at) }
  shift_ends(edit rest.slots, -start)
  rest
}

fn Keys.append(edit self, more: Keys) {
  seam = @count()
  @slots.extend(more.slots)
  shift_ends(edit @slots[seam..], @bytes.size)
  @bytes.extend(more.bytes)
}

// Replaces the first `size` bytes of every key with `prefix`.
pub fn Keys.replace_prefix(edit self, size: Int, prefix: [u8]) {
  var bytes = List<u8>(), old_start = 0
  bytes.reserve_exact(@bytes.size + @count() * (prefix.size - size))
  for edit slot in @slots {
    (start, old_end) = (bytes.size, slot >> hash_bits)
    bytes.extend(prefix)
    bytes.extend(@bytes[old_start + size..old_end])
    slot = slot_for(bytes[start..], bytes.size)
    old_start = old_end
  }

  @bytes = bytes
}

fn shift_ends(edit slots: [Slot], distance: Int) {
  step = distance * (1 << hash_bits)
  for edit slot in slots { slot += step }
}

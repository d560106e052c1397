// The keys of one node: a sorted run of byte strings, packed end to end.

pub type Keys { bytes: List<u8>, ends: List<Size> }

pub fn Keys.new() -> Keys { Keys { bytes: [], ends: [] } }

pub fn Keys.count(self) -> Size { @ends.size }

fn Keys.start(self, at: Int) -> Size {
  if at == 0 { 0 } else { @ends[at - 1] }
}

pub fn Keys.get(self, at: Int) -> [u8] { @bytes[@start(at)..@ends[at]] }

// Returns how many keys sort before `key`, which is the position that it has or would have.
pub fn Keys.count_before(self, key: [u8]) -> Int {
  var low = 0, high = @count()
  while low < high {
    middle = (low + high) / 2
    if @get(middle).less(key) { low = middle + 1 } else { high = middle }
  }

  low
}

pub fn Keys.find(self, key: [u8]) -> Int? {
  at = @count_before(key)
  if at < @count() and @get(at) == key { at } else { none }
}

// Returns the position of the last key that isn't after `key`, or 0 if they all are.
pub fn Keys.floor(self, key: [u8]) -> Int { @find(key) else max(@count_before(key) - 1, 0) }

pub fn Keys.insert(edit self, at: Int, key: [u8]) {
  start = @start(at)
  @bytes.replace_range(start, start, copy key)
  @ends.insert(at, start)
  for edit end in @ends[at..] { end += key.size }
}

pub fn Keys.remove(edit self, at: Int) {
  start = @start(at)
  size = @ends.remove(at) - start
  @bytes.remove_range(start, start + size)
  for edit end in @ends[at..] { end -= size }
}

// Removes the keys from position `at` on, and returns them.
pub fn Keys.split_off(edit self, at: Int) -> Keys {
  start = @start(at)
  var rest = Keys { bytes: @bytes.split_off(start), ends: @ends.split_off(at) }
  for edit end in rest.ends { end -= start }
  rest
}

pub fn Keys.append(edit self, more: Keys) {
  for end in more.ends { @ends.push(@bytes.size + end) }
  @bytes.extend(more.bytes)
}

// Replaces the first `size` bytes of every key with `prefix`.
pub fn Keys.replace_prefix(edit self, size: Int, prefix: [u8]) {
  var bytes = List<u8>(), start = 0
  for edit end in @ends {
    bytes.extend(prefix)
    bytes.extend(@bytes[start + size..end])
    start = end
    end = bytes.size
  }

  @bytes = bytes
}

// Words for claims about keys, and facts about how they sort. None of this is compiled.

// The first `size` bytes of a key, with zeros for any that it lacks.
pub spec fn padded_to(key: [u8], size: Int) -> [u8] {
  opaque

  claim result.size == max(size, 0)
  claim every at in 0..size {
    result[at] == if at < key.size { key[at] } else { 0 }
  }

  range_list(0, size).map(at => if at < key.size { key[at] } else { 0 })
}

// How many bytes two keys start with in common.
pub spec fn shared_size(a: [u8], b: [u8]) -> Int {
  opaque

  decreases a.size
  claim 0 <= result <= min(a.size, b.size) and a[..result] == b[..result]
  claim result == min(a.size, b.size) or a[result] != b[result]

  if a.size > 0 and b.size > 0 and a[0] == b[0] { 1 + shared_size(a[1..], b[1..]) } else { 0 }
}

// Keys sort as their padded starts do, unless those are the same.
pub proof fn padding_keeps_order(a: [u8], b: [u8], size: Int) {
  require size >= 0
  claim if padded_to(a, size).less(padded_to(b, size)) { a.less(b) }
  claim if padded_to(a, size) == padded_to(b, size) and min(a.size, b.size) <= size {
    a.less(b) == (a.size < b.size)
  }

  same = shared_size(padded_to(a, size), padded_to(b, size))
  less_past(padded_to(a, size), padded_to(b, size), same)
  less_past(a, b, min(same, min(a.size, b.size)))
}

// Whether some bytes are whole names, each with its slash.
pub spec fn is_folder(prefix: [u8]) -> Bool { prefix.size == 0 or prefix[prefix.size - 1] == '/' }

// All of a key up to its last slash.
pub spec fn folder_of(key: [u8]) -> [u8] { key[..(key.find_last('/') else -1) + 1] }

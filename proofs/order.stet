// Words for claims about keys, and facts about how they sort. None of this is compiled.

// Lets a claim speak of every key, however long.
pub spec data Key { bytes: List<u8> }

// The first `size` bytes of a key, with zeros for any that it lacks.
pub spec fn padded_to(key: [u8], size: Int) -> [u8] {
  opaque

  claim result.size == max(size, 0)
  claim every at in 0..size {
    result[at] == if at < key.size { key[at] } else { 0 }
  }

  range_list(0, size).map(at => if at < key.size { key[at] } else { 0 })
}

// How many bytes two keys start with in common.
pub spec fn shared_size(a: [u8], b: [u8]) -> Int {
  opaque

  decreases a.size
  claim 0 <= result <= min(a.size, b.size) and a[..result] == b[..result]
  claim result == min(a.size, b.size) or a[result] != b[result]

  if a.size > 0 and b.size > 0 and a[0] == b[0] { 1 + shared_size(a[1..], b[1..]) } else { 0 }
}

// Keys sort as their padded starts do, unless those are the same.
pub proof fn padding_keeps_order(a: [u8], b: [u8], size: Int) {
  require size >= 0
  claim if padded_to(a, size).less(padded_to(b, size)) { a.less(b) }
  claim if padded_to(a, size) == padded_to(b, size) and min(a.size, b.size) <= size {
    a.less(b) == (a.size < b.size)
  }

  same = shared_size(padded_to(a, size), padded_to(b, size))
  less_past(a, b, min(same, min(a.size, b.size)))
}

// Whether some bytes are whole names, each with its slash.
pub spec fn is_folder(prefix: [u8]) -> Bool { prefix.size == 0 or prefix[prefix.size - 1] == '/' }

// All of a key up to its last slash.
pub spec fn folder_of(key: [u8]) -> [u8] { key[..(key.find_last('/') else -1) + 1] }

// Whether a key may be stored, as any path may.
pub spec fn is_storable(key: [u8]) -> Bool {
  every at in 0..key.size { key[at] != 0 and key[at] != 0xff }
}

// Whether a key may be looked for. It can only have 0xff at its end.
pub spec fn is_searchable(key: [u8]) -> Bool {
  every at in 0..key.size - 1 { key[at] != 0xff }
}

pub spec fn is_bound(key: [u8]) -> Bool {
  is_searchable(key) and every at in 0..key.size { key[at] != 0 }
}

// The keys from `low` up to, but not including, `high`.
pub spec data Span { low: List<u8>, high: List<u8> }

// The span of every key that can be stored.
pub spec fn all_keys() -> Span { beneath([]) }

// The span of the keys that start with a prefix.
pub spec fn beneath(prefix: [u8]) -> Span { Span { low: prefix, high: prefix + [0xff] } }

// The span of just one key.
pub spec fn only(key: [u8]) -> Span { Span { low: key, high: key + [0] } }

pub spec fn Span.has(self, key: [u8]) -> Bool { not key.less(@low) and key.less(@high) }

// Whether another span is within this one.
pub spec fn Span.covers(self, inner: Span) -> Bool {
  not inner.low.less(@low) and not inner.high.less(inner.low) and not @high.less(inner.high)
}

// Whether a node could have this span.
pub spec fn Span.is_proper(self) -> Bool { @low.less(@high) and is_bound(@low) and is_bound(@high) }

pub spec fn Span.starts_with(self, prefix: [u8]) -> Bool {
  @low.starts_with(prefix) and @high.starts_with(prefix)
}

pub spec fn Span.without(self, size: Int) -> Span {
  Span { low: skip(@low, size), high: skip(@high, size) }
}

pub spec fn Span.under(self, prefix: [u8]) -> Span {
  Span { low: prefix + @low, high: prefix + @high }
}

// What's left of a key after its first `size` bytes.
pub spec fn skip(key: [u8], size: Int) -> [u8] { key[max(0, min(size, key.size))..] }

pub proof fn prefix_keeps_order(prefix: [u8], a: [u8], b: [u8]) {
  claim (prefix + a).less(prefix + b) == a.less(b)
}

pub proof fn order_is_in_the_rest(prefix: [u8], a: [u8], b: [u8]) {
  require a.starts_with(prefix), b.starts_with(prefix)
  claim a.less(b) == skip(a, prefix.size).less(skip(b, prefix.size))

  less_past(a, b, prefix.size)
}

// This is why a search can skip a lifted prefix without a look.
pub proof fn span_shares_prefix(span: Span, prefix: [u8], key: [u8]) {
  require span.starts_with(prefix), not key.less(span.low), not span.high.less(key)
  claim key.starts_with(prefix) and key == prefix + skip(key, prefix.size)
  claim key.less(span.high) == skip(key, prefix.size).less(skip(span.high, prefix.size))
  claim span.low.less(key) == skip(span.low, prefix.size).less(skip(key, prefix.size))
  claim not skip(key, prefix.size).less(skip(span.low, prefix.size))
  claim not skip(span.high, prefix.size).less(skip(key, prefix.size))

  same = shared_size(key, prefix)
  less_past(key, span.low, same)
  less_past(span.high, key, same)
}

// So a cut takes the keys with its prefix, and no others.
pub proof fn beneath_has_prefix(prefix: [u8], key: [u8]) {
  claim if beneath(prefix).has(key) { key.starts_with(prefix) }
  claim if key.starts_with(prefix) and key.get(prefix.size) != 0xff { beneath(prefix).has(key) }
  claim prefix.less(prefix + [0xff])
}

pub proof fn only_has_its_key(key: [u8], other: [u8]) {
  claim other.less(key + [0]) == not key.less(other)
  claim only(key).has(other) == (other == key)
}

pub proof fn folder_adds_up(folder: [u8], key: [u8]) {
  require is_folder(folder)
  claim folder_of(folder + key) == folder + folder_of(key)
}

// What claims say that a tree holds: a list of keys and values, in order. None of this is compiled.

import ./order { Key, Span, beneath, is_folder, is_storable, only, skip }

pub spec data Item<V: Owned> { key: List<u8>, value: V }

pub spec fn is_sorted<V: Owned>(items: [Item<V>]) -> Bool {
  every j in 0..items.size {
    every i in 0..j { items[i].key.less(items[j].key) }
  }
}

// The same items, with `prefix` before each key.
pub spec fn prefixed<V: Owned>(prefix: [u8], items: [Item<V>]) -> [Item<V>] {
  opaque

  claim result.size == items.size
  claim every at in 0..items.size {
    result[at].key == prefix + items[at].key and result[at].value == items[at].value
  }

  items.map(item => Item { key: prefix + item.key, value: item.value })
}

// The same items, without the first `size` bytes of each key.
pub spec fn stripped<V: Owned>(size: Int, items: [Item<V>]) -> [Item<V>] {
  opaque

  require size >= 0
  claim result.size == items.size
  claim every at in 0..items.size {
    result[at].key == items[at].key[min(size, items[at].key.size)..]
      and result[at].value == items[at].value
  }

  items.map(item => Item { key: item.key[min(size, item.key.size)..], value: item.value })
}

// Whether the first `size` bytes of all the keys are one folder.
pub spec fn share_a_folder<V: Owned>(items: [Item<V>], size: Int) -> Bool {
  items.size == 0
    or (0 <= size <= items[0].key.size
      and is_folder(items[0].key[..size])
      and every item in items { item.key.starts_with(items[0].key[..size]) })
}

// Whether `at` is the position that a key has among some items, or would have.
pub spec fn is_position<V: Owned>(items: [Item<V>], key: [u8], at: Int) -> Bool {
  0 <= at <= items.size and every i in 0..items.size { items[i].key.less(key) == (i < at) }
}

// Whether the items are in order, and have keys in `span` that can be stored.
pub spec fn lie_in<V: Owned>(items: [Item<V>], span: Span) -> Bool {
  opaque
  is_sorted(items) and every item in items { span.has(item.key) and is_storable(item.key) }
}

// The value that a key has, if any.
pub spec fn lookup<V: Owned>(items: [Item<V>], key: [u8]) -> V? {
  opaque

  decreases items.size
  claim if result is some(value) {
    any item in items { item.key == key and item.value == value }
  }

  claim if result is none {
    every item in items { item.key != key }
  }

  if items.size == 0 { return none }
  if items[0].key == key { some(items[0].value) } else { lookup(items[1..], key) }
}

pub spec fn has_key_with<V: Owned>(items: [Item<V>], prefix: [u8]) -> Bool {
  any item in items { item.key.starts_with(prefix) }
}

// The items whose keys sort before a bound.
pub spec fn up_to<V: Owned>(items: [Item<V>], bound: [u8]) -> [Item<V>] {
  opaque
  items.filter(item => item.key.less(bound))
}

// The rest of them.
pub spec fn on_from<V: Owned>(items: [Item<V>], bound: [u8]) -> [Item<V>] {
  opaque
  items.filter(item => not item.key.less(bound))
}

pub spec fn inside<V: Owned>(items: [Item<V>], span: Span) -> [Item<V>] {
  up_to(on_from(items, span.low), span.high)
}

// The items, with `middle` in place of those in a span. Every change to a tree is one of these.
pub spec fn spliced<V: Owned>(items: [Item<V>], span: Span, middle: [Item<V>]) -> [Item<V>] {
  up_to(items, span.low) + middle + on_from(items, span.high)
}

pub spec fn rank<V: Owned>(items: [Item<V>], key: [u8]) -> Int {
  opaque

  decreases items.size
  claim 0 <= result <= items.size
  claim if is_sorted(items) { is_position(items, key, result) }

  if items.size == 0 or items[items.size - 1].key.less(key) {
    items.size
  } else {
    rank(items[..items.size - 1], key)
  }
}

pub proof fn position_parts<V: Owned>(items: [Item<V>], key: [u8], at: Int) {
  require is_position(items, key, at)
  claim up_to(items, key) == items[..at] and on_from(items, key) == items[at..]

  prove items == items[..at] + items[at..]
}

pub proof fn positions_part<V: Owned>(items: [Item<V>], span: Span, first: Int, end: Int) {
  require is_position(items, span.low, first), is_position(items, span.high, end)
  require not span.high.less(span.low)
  claim first <= end and inside(items, span) == items[first..end]
  claim up_to(items, span.low) == items[..first] and on_from(items, span.high) == items[end..]

  position_parts(items[first..], span.high, end - first)
}

pub proof fn joins_in_order<V: Owned>(a: [Item<V>], b: [Item<V>], span: Span, bound: [u8]) {
  require lie_in(a, Span { low: span.low, high: bound }),
    lie_in(b, Span { low: bound, high: span.high })
  require not bound.less(span.low), not span.high.less(bound)
  claim lie_in(a + b, span) and is_sorted(a + b)
  claim is_position(a + b, bound, a.size)
}

pub proof fn prefix_keeps_items<V: Owned>(prefix: [u8], items: [Item<V>], span: Span) {
  require lie_in(items, span), is_storable(prefix)
  claim lie_in(prefixed(prefix, items), span.under(prefix))
}

pub proof fn prefix_comes_off<V: Owned>(prefix: [u8], items: [Item<V>], span: Span) {
  require lie_in(items, span), span.starts_with(prefix)
  claim every item in items { item.key.starts_with(prefix) }
  claim lie_in(stripped(prefix.size, items), span.without(prefix.size))
  claim prefixed(prefix, stripped(prefix.size, items)) == items

  rest = stripped(prefix.size, items)
  prove every i in 0..items.size {
    items[i].key == prefix + rest[i].key
      and span.without(prefix.size).has(rest[i].key)
      and is_storable(rest[i].key)
  } by {
    order.span_shares_prefix(span, prefix, items[i].key)
  }
}

pub proof fn prefixes_add_up<V: Owned>(outer: [u8], inner: [u8], items: [Item<V>]) {
  claim prefixed(outer, prefixed(inner, items)) == prefixed(outer + inner, items)
  claim stripped(outer.size, prefixed(outer + inner, items)) == prefixed(inner, items)
  claim prefixed([], items) == items and stripped(0, items) == items
}

pub proof fn prefix_spreads<V: Owned>(prefix: [u8], a: [Item<V>], b: [Item<V>]) {
  claim prefixed(prefix, a + b) == prefixed(prefix, a) + prefixed(prefix, b)
}

pub proof fn splice_keeps_order<V: Owned>(
  items: [Item<V>],
  outer: Span,
  span: Span,
  middle: [Item<V>],
) {
  require lie_in(items, outer), lie_in(middle, span), outer.covers(span)
  claim lie_in(spliced(items, span, middle), outer) and lie_in(inside(items, span), span)
  claim spliced(items, span, middle).size == items.size + middle.size - inside(items, span).size

  (first, end) = (rank(items, span.low), rank(items, span.high))
  positions_part(items, span, first, end)
  joins_in_order(items[..first] + middle, items[end..], outer, span.high)
}

// A splice within one node's span is a splice of just its items.
pub proof fn splice_in_the_middle<V: Owned>(
  a: [Item<V>],
  prefix: [u8],
  items: [Item<V>],
  b: [Item<V>],
  span: Span,
  middle: [Item<V>],
) {
  require is_sorted(items), not span.high.less(span.low)
  require every item in a { item.key.less(prefix + span.low) }
  require every item in b { not item.key.less(prefix + span.high) }
  claim inside(a + prefixed(prefix, items) + b, span.under(prefix))
    == prefixed(prefix, inside(items, span))
  claim spliced(a + prefixed(prefix, items) + b, span.under(prefix), prefixed(prefix, middle))
    == a + prefixed(prefix, spliced(items, span, middle)) + b

  (first, end) = (rank(items, span.low), rank(items, span.high))
  whole = a + prefixed(prefix, items) + b
  order.prefix_keeps_order(prefix, span.high, span.low)
  positions_part(items, span, first, end)
  positions_part(whole, span.under(prefix), a.size + first, a.size + end)
}

// A key's own span has its item, if it has one.
pub proof fn key_is_at<V: Owned>(items: [Item<V>], key: [u8], at: Int) {
  require is_sorted(items), is_position(items, key, at)
  claim if at < items.size and items[at].key == key {
    lookup(items, key) == some(items[at].value) and is_position(items, key + [0], at + 1)
  } else {
    lookup(items, key) is none and is_position(items, key + [0], at)
  }

  prove every item in items { item.key.less(key + [0]) == not key.less(item.key) } by {
    order.only_has_its_key(key, item.key)
  }
}

pub proof fn lookup_is_inside<V: Owned>(items: [Item<V>], key: [u8]) {
  require is_sorted(items)
  claim if lookup(items, key) is some(value) {
    inside(items, only(key)) == [Item { key, value }]
  } else {
    inside(items, only(key)) == []
  }

  at = rank(items, key)
  key_is_at(items, key, at)
  positions_part(items, only(key), at, if lookup(items, key) is none { at } else { at + 1 })
}

pub proof fn key_keeps_prefix<V: Owned>(
  a: [Item<V>],
  prefix: [u8],
  items: [Item<V>],
  b: [Item<V>],
  start: [u8],
) {
  claim if has_key_with(items, start) {
    has_key_with(a + prefixed(prefix, items) + b, prefix + start)
  }
}

pub proof fn span_is_empty<V: Owned>(items: [Item<V>], span: Span) {
  require is_sorted(items), inside(items, span) == [], not span.high.less(span.low)
  claim up_to(items, span.high) == up_to(items, span.low)
    and on_from(items, span.low) == on_from(items, span.high)
  claim spliced(items, span, []) == items
  claim every item in up_to(items, span.high) { item.key.less(span.low) }

  (first, end) = (rank(items, span.low), rank(items, span.high))
  positions_part(items, span, first, end)
}

proof fn lookup_joins<V: Owned>(a: [Item<V>], b: [Item<V>], key: [u8]) {
  decreases a.size
  claim lookup(a + b, key) == if lookup(a, key) is none { lookup(b, key) } else { lookup(a, key) }

  if a.size > 0 { lookup_joins(a[1..], b, key) }
}

pub proof fn lookup_in_prefixed<V: Owned>(prefix: [u8], items: [Item<V>], key: [u8]) {
  decreases items.size
  claim lookup(prefixed(prefix, items), key)
    == if key.starts_with(prefix) { lookup(items, skip(key, prefix.size)) } else { none }

  if items.size > 0 { lookup_in_prefixed(prefix, items[1..], key) }
}

pub proof fn lookup_in_spliced<V: Owned>(
  items: [Item<V>],
  span: Span,
  middle: [Item<V>],
  key: [u8],
) {
  require is_sorted(items), lie_in(middle, span), not span.high.less(span.low)
  claim lookup(spliced(items, span, middle), key)
    == if span.has(key) { lookup(middle, key) } else { lookup(items, key) }
  claim lookup(inside(items, span), key) == if span.has(key) { lookup(items, key) } else { none }

  (first, end) = (rank(items, span.low), rank(items, span.high))
  positions_part(items, span, first, end)
  prove items == items[..first] + items[first..end] + items[end..]
  lookup_joins(items[..first], middle, key)
  lookup_joins(items[..first] + middle, items[end..], key)
  lookup_joins(items[..first], items[first..end], key)
  lookup_joins(items[..first] + items[first..end], items[end..], key)
}

// Whether `after` is `before` with a new value for one key, or with none.
pub spec fn sets<V: Owned>(before: [Item<V>], after: [Item<V>], key: [u8], value: V?) -> Bool {
  after.size == before.size + Int(value is not none) - Int(lookup(before, key) is not none)
    and every other: Key {
      lookup(after, other.bytes)
        == if other.bytes == key { value } else { lookup(before, other.bytes) }
    }
}

pub spec fn items_for<V: Owned>(key: [u8], value: V?) -> [Item<V>] {
  if value is some(stored) { [Item { key, value: stored }] } else { [] }
}

pub proof fn splice_sets_a_key<V: Owned>(items: [Item<V>], key: [u8], value: V?) {
  require lie_in(items, order.all_keys()), not key.has(0xff), value is none or is_storable(key)
  claim sets(items, spliced(items, only(key), items_for(key, value)), key, value)

  middle = items_for(key, value)
  lookup_is_inside(items, key)
  splice_keeps_order(items, order.all_keys(), only(key), middle)
  prove every other: Key {
    lookup(spliced(items, only(key), middle), other.bytes)
      == if other.bytes == key { value } else { lookup(items, other.bytes) }
  } by {
    lookup_in_spliced(items, only(key), middle, other.bytes)
  }
}

// Whether `whole` has what `rest` has, and what `part` has with `prefix` before each key.
pub spec fn divides<V: Owned>(
  whole: [Item<V>],
  prefix: [u8],
  part: [Item<V>],
  rest: [Item<V>],
) -> Bool {
  whole.size == part.size + rest.size and every key: Key {
    if key.bytes.starts_with(prefix) {
      lookup(whole, key.bytes) == lookup(part, skip(key.bytes, prefix.size))
        and lookup(rest, key.bytes) is none
    } else {
      lookup(whole, key.bytes) == lookup(rest, key.bytes)
    }
  }
}

pub proof fn cut_divides<V: Owned>(items: [Item<V>], prefix: [u8], part: [Item<V>]) {
  require lie_in(items, order.all_keys()), order.all_keys().covers(beneath(prefix))
  require prefixed(prefix, part) == inside(items, beneath(prefix))
  claim divides(items, prefix, part, spliced(items, beneath(prefix), []))

  rest = spliced(items, beneath(prefix), [])
  splice_keeps_order(items, order.all_keys(), beneath(prefix), [])
  prove every key: Key {
    lookup(rest, key.bytes)
        == (if key.bytes.starts_with(prefix) { none } else { lookup(items, key.bytes) })
      and if key.bytes.starts_with(prefix) {
        lookup(items, key.bytes) == lookup(part, skip(key.bytes, prefix.size))
      }
  } by {
    order.beneath_has_prefix(prefix, key.bytes)
    lookup_in_spliced(items, beneath(prefix), [], key.bytes)
    lookup_in_prefixed(prefix, part, key.bytes)
  }
}

pub spec fn has_nothing_with<V: Owned>(items: [Item<V>], prefix: [u8]) -> Bool {
  every key: Key {
    not key.bytes.starts_with(prefix) or lookup(items, key.bytes) is none
  }
}

pub proof fn graft_divides<V: Owned>(items: [Item<V>], prefix: [u8], part: [Item<V>]) {
  require lie_in(items, order.all_keys()),
    order.all_keys().covers(beneath(prefix)),
    is_storable(prefix)
  require lie_in(part, order.all_keys()), has_nothing_with(items, prefix)
  claim inside(items, beneath(prefix)) == []
  claim divides(spliced(items, beneath(prefix), prefixed(prefix, part)), prefix, part, items)

  added = prefixed(prefix, part)
  whole = spliced(items, beneath(prefix), added)
  splice_keeps_order(items, order.all_keys(), beneath(prefix), added)
  if inside(items, beneath(prefix)).first() is some(item) {
    lookup_in_spliced(items, beneath(prefix), added, item.key)
    order.beneath_has_prefix(prefix, item.key)
  }

  prove every key: Key {
    lookup(whole, key.bytes)
      == if key.bytes.starts_with(prefix) {
        lookup(part, skip(key.bytes, prefix.size))
      } else {
        lookup(items, key.bytes)
      }
  } by {
    lookup_in_spliced(items, beneath(prefix), added, key.bytes)
    lookup_in_prefixed(prefix, part, key.bytes)
  }
}

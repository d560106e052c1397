// What claims say that a tree holds: a list of keys and values, in order. None of this is compiled.

import ./order { is_folder }

pub spec data Item<V: Owned> { key: List<u8>, value: V }

pub spec fn is_sorted<V: Owned>(items: [Item<V>]) -> Bool {
  every j in 0..items.size {
    every i in 0..j { items[i].key.less(items[j].key) }
  }
}

// The same items, with `prefix` before each key.
pub spec fn prefixed<V: Owned>(prefix: [u8], items: [Item<V>]) -> [Item<V>] {
  opaque

  claim result.size == items.size
  claim every at in 0..items.size {
    result[at].key == prefix + items[at].key and result[at].value == items[at].value
  }

  items.map(item => Item { key: prefix + item.key, value: item.value })
}

// The same items, without the first `size` bytes of each key.
pub spec fn stripped<V: Owned>(size: Int, items: [Item<V>]) -> [Item<V>] {
  opaque

  require size >= 0
  claim result.size == items.size
  claim every at in 0..items.size {
    result[at].key == items[at].key[min(size, items[at].key.size)..]
      and result[at].value == items[at].value
  }

  items.map(item => Item { key: item.key[min(size, item.key.size)..], value: item.value })
}

// Whether the first `size` bytes of all the keys are one folder.
pub spec fn share_a_folder<V: Owned>(items: [Item<V>], size: Int) -> Bool {
  items.size == 0
    or (0 <= size <= items[0].key.size
      and is_folder(items[0].key[..size])
      and every item in items { item.key.starts_with(items[0].key[..size]) })
}

// Whether `at` is the position that a key has among some items, or would have.
pub spec fn is_position<V: Owned>(items: [Item<V>], key: [u8], at: Int) -> Bool {
  0 <= at <= items.size and every i in 0..items.size { items[i].key.less(key) == (i < at) }
}

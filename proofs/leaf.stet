// What a valid leaf is, and why its searches are right.

part of leaf

spec fn Leaf.has_runs(self) -> Bool { runs_hold(@stems, @firsts, @slots, @keys) }

// Whether the runs take in each slot once, and each slot and its stem spell its key.
spec fn runs_hold<V: Owned>(stems: Keys, firsts: [u16], slots: [Slot<V>], keys: [[u8]]) -> Bool {
  firsts.size == stems.count()
    and keys.size == slots.size
    and (if slots.size > 0 { firsts.size > 0 and firsts[0] == 0 })
    and (every run in 0..firsts.size { firsts[run] < slots.size })
    and (every j in 0..firsts.size {
      every i in 0..j { firsts[i] < firsts[j] }
    })
    and every run in 0..firsts.size {
      every at in 0..slots.size {
        if is_in_run(firsts, run, at) {
          spells(slots[at].tail, slots[at].spare, stems.key(run), keys[at])
        }
      }
    }
}

spec fn is_in_run(firsts: [u16], run: Int, at: Int) -> Bool {
  0 <= run < firsts.size and firsts[run] <= at and (run + 1 == firsts.size or at < firsts[run + 1])
}

spec fn spells(packed: [u8], spare: Int, stem: [u8], key: [u8]) -> Bool {
  opaque
  packed == tail.pack(tail_of(key))
    and stem.size == head_size(key) + spare
    and stem.starts_with(head_of(key))
}

// Whether the table accounts for every key.
spec fn table_holds(table: Table, salt: u64, keys: [[u8]]) -> Bool {
  every at in 0..keys.size { is_entered(table, salt, keys[at], at) }
}

spec fn is_entered(table: Table, salt: u64, key: [u8], at: Int) -> Bool {
  table.has(tail_hash(key), at)
    or (not table.is_complete(tail_hash(key)) and table.answers_for(key_hash(key, salt), at))
}

spec fn tail_hash(key: [u8]) -> u64 {
  opaque
  tail.words_of(tail_of(key)).hash()
}

spec fn key_hash(key: [u8], salt: u64) -> u64 {
  opaque
  mix(tail_hash(key), names_hash(head_of(key)) +% salt)
}

spec fn names_hash(head: [u8]) -> u64 {
  opaque
  u64(head.parts('/').sum(name => Int(name_hash(name, 0, 0))) % (1 << 64))
}

// The hash of a name, given that of its first `at` bytes.
spec fn name_hash(name: [u8], at: Int, state: u64) -> u64 {
  require at >= 0
  decreases max(name.size - at, 0)

  if at >= name.size { return state }
  name_hash(
    name,
    at + 8,
    mix(state, u64(little_endian(name[at..min(at + 8, name.size)]) % (1 << 64))),
  )
}

proof fn folder_adds_to_hash(folder: [u8], head: [u8]) {
  require is_folder(folder)
  claim names_hash(folder + head) == names_hash(folder) +% names_hash(head)

  prove name_hash([], 0, 0) == 0

  parts_one([], '/')
  if folder.size > 0 {
    names = folder[..folder.size - 1]
    prove folder == names + ['/'] + [] and folder + head == names + ['/'] + head
    parts_join(names, '/', [])
  }
}

// The salt makes up for a change of prefix.
proof fn hashes_survive(key: [u8], before: [u8], after: [u8], salt: u64) {
  require is_folder(before), is_folder(after), key.starts_with(before)
  claim tail_hash(after + key[before.size..]) == tail_hash(key)
  claim key_hash(after + key[before.size..], salt +% names_hash(before) -% names_hash(after))
    == key_hash(key, salt)

  rest = key[before.size..]
  tail.folder_goes_to_the_head(before, rest)
  tail.folder_goes_to_the_head(after, rest)
  folder_adds_to_hash(before, head_of(rest))
  folder_adds_to_hash(after, head_of(rest))
}

proof fn spelling_survives(
  packed: [u8],
  spare: Int,
  stem: [u8],
  key: [u8],
  before: [u8],
  after: [u8],
) {
  require is_folder(before),
    is_folder(after),
    key.starts_with(before),
    spells(packed, spare, stem, key)
  claim stem.starts_with(before)
  claim spells(packed, spare, after + stem[before.size..], after + key[before.size..])
}

// What the bytes in a slot say about its key.
proof fn slot_gives_tail(packed: [u8], spare: Int, stem: [u8], key: [u8]) {
  require spells(packed, spare, stem, key)
  claim tail.words_of(tail_of(key)).spells(packed)
  claim packed[tail.packed_size - 1] == tail_of(key).size
    and packed[..tail_of(key).size] == tail_of(key)
  claim stem.size == head_size(key) + spare and stem[..head_size(key)] == head_of(key)
}

// A key that parts from a slot's head is ordered by that. Otherwise it's ordered by the tail.
proof fn head_or_tail_decides(stored: [u8], stem: [u8], key: [u8], shared: Int) {
  require stem.starts_with(head_of(stored))
  require 0 <= shared <= min(stem.size, key.size), stem[..shared] == key[..shared]
  require shared == min(stem.size, key.size) or stem[shared] != key[shared]
  claim stored.less(key)
    == if head_size(stored) > shared {
      shared < key.size and stem[shared] < key[shared]
    } else {
      tail.words_of(tail_of(stored)).sorts_before(tail.words_of(key[head_size(stored)..]))
    }

  less_past(stored, key, min(shared, head_size(stored)))
  if head_size(stored) <= shared {
    tail.words_keep_order(tail_of(stored), key[head_size(stored)..])
  }
}

// A search takes its tail from the whole key, and that's the tail of the part that the leaf has.
proof fn lift_is_in_the_head(key: [u8], lifted: Int) {
  require 0 <= lifted <= key.size, lifted == 0 or key[lifted - 1] == '/'
  claim tail_of(key) == tail_of(key[lifted..])
  claim head_size(key) == lifted + head_size(key[lifted..])
}

// A tail has no slash, so the stem tells whether a key has one.
proof fn head_shows_slash(key: [u8], stem: [u8], start: Int?, longest_head: Int) {
  require stem.starts_with(head_of(key))
  require if start is some(from) {
    0 <= from <= stem.size and longest_head == from + stem[from..].find_or_end('/')
  } else {
    longest_head == stem.size
  }

  claim has_slash(key, start) == (head_size(key) > longest_head)
}

proof fn one_more_is_reached<V: Owned>(
  prefix: [u8],
  all: [Item<V>],
  first: Int,
  at: Int,
  start: Int?,
) {
  require 0 <= first <= at < all.size

  spec added = Item { key: prefix + all[at].key, value: all[at].value }

  claim prefixed(prefix, reached(all[first..at + 1], start))
    == prefixed(prefix, reached(all[first..at], start))
      + if has_slash(all[at].key, start) { [] } else { [added] }
}

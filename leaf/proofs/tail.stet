// Why tails compare as their bytes do, and stay the same under any folder.

part of tail

spec fn padded_word(key: [u8], at: Int) -> Int {
  require at >= 0

  byte_at(key, at) * (1 << 56)
    + byte_at(key, at + 1) * (1 << 48)
    + byte_at(key, at + 2) * (1 << 40)
    + byte_at(key, at + 3) * (1 << 32)
    + byte_at(key, at + 4) * (1 << 24)
    + byte_at(key, at + 5) * (1 << 16)
    + byte_at(key, at + 6) * (1 << 8)
    + byte_at(key, at + 7)
}

spec fn byte_at(key: [u8], at: Int) -> Int {
  if 0 <= at < key.size { key[at] } else { 0 }
}

proof fn words_have_size(bytes: [u8]) {
  claim words_of(bytes).size() == min(bytes.size, packed_size)
}

pub proof fn spelling_is_unique(words: Tail, a: [u8], b: [u8]) {
  require words.spells(a), words.spells(b)
  claim a == b

  words_sort_as_spelled(words, words, a, b)
}

proof fn word_sorts_as_spelled(a: [u8], b: [u8], at: Int) {
  require 0 <= at, at + 8 <= a.size, at + 8 <= b.size
  claim (a.load_be64(at) < b.load_be64(at)) == a[at..at + 8].less(b[at..at + 8])
  claim (a.load_be64(at) == b.load_be64(at)) == (a[at..at + 8] == b[at..at + 8])

  prove a.load_be64(at) == big_endian(a[at..at + 8]) by { unfold big_endian(a[at..at + 8]) 9 }
  prove b.load_be64(at) == big_endian(b[at..at + 8]) by { unfold big_endian(b[at..at + 8]) 9 }

  big_endian_order(a[at..at + 8], b[at..at + 8])
}

proof fn words_sort_as_spelled(first: Tail, second: Tail, a: [u8], b: [u8]) {
  require first.spells(a), second.spells(b)
  claim first.sorts_before(second) == a.less(b)
  claim (first == second) == (a == b)

  word_sorts_as_spelled(a, b, 0)
  word_sorts_as_spelled(a, b, 8)
  word_sorts_as_spelled(a, b, 16)
  if a[0..8] != b[0..8] {
    less_before(a, b, 8)
  } else if a[8..16] != b[8..16] {
    less_past(a, b, 8)
    less_before(a[8..], b[8..], 8)
  } else {
    prove a[..16] == b[..16]
    less_past(a, b, 16)
  }
}

// A stored tail compares with the words of any bytes just as its own bytes do with those.
pub proof fn words_keep_order(stored: [u8], other: [u8]) {
  require stored.size <= most_bytes
  claim words_of(stored).sorts_before(words_of(other)) == stored.less(other)
  claim (words_of(stored) == words_of(other)) == (stored == other)

  (a, b) = (pack(stored), pack(other))
  words_sort_as_spelled(words_of(stored), words_of(other), a, b)
  prove a[..most_bytes] == padded_to(stored, most_bytes)
  prove b[..most_bytes] == padded_to(other, most_bytes)
  order.padding_keeps_order(stored, other, most_bytes)
  order.padding_keeps_order(other, stored, most_bytes)
  if a[..most_bytes] == b[..most_bytes] {
    less_past(a, b, most_bytes)
  } else {
    less_before(a, b, most_bytes)
  }
}

pub proof fn folder_goes_to_the_head(folder: [u8], key: [u8]) {
  require is_folder(folder)
  claim head_size(folder + key) == folder.size + head_size(key)
  claim head_of(folder + key) == folder + head_of(key) and tail_of(folder + key) == tail_of(key)

  prove is_head_size(folder + key, folder.size + head_size(key))
}

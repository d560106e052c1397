// Why tails compare as their bytes do, and stay the same under any folder.

part of tail

spec fn padded_word(key: [u8], at: Int) -> Int {
  require at >= 0

  byte_at(key, at) * (1 << 56)
    + byte_at(key, at + 1) * (1 << 48)
    + byte_at(key, at + 2) * (1 << 40)
    + byte_at(key, at + 3) * (1 << 32)
    + byte_at(key, at + 4) * (1 << 24)
    + byte_at(key, at + 5) * (1 << 16)
    + byte_at(key, at + 6) * (1 << 8)
    + byte_at(key, at + 7)
}

spec fn byte_at(key: [u8], at: Int) -> Int {
  if 0 <= at < key.size { key[at] } else { 0 }
}

pub proof fn spelling_is_unique(words: Tail, a: [u8], b: [u8]) {
  require words.spells(a), words.spells(b)
  claim a == b
}

proof fn words_sort_as_spelled(first: Tail, second: Tail, a: [u8], b: [u8]) {
  require first.spells(a), second.spells(b)
  claim first.sorts_before(second) == a.less(b)
  claim (first == second) == (a == b)
}

// A stored tail compares with the words of any bytes just as its own bytes do with those.
pub proof fn words_keep_order(stored: [u8], other: [u8]) {
  require stored.size <= most_bytes
  claim words_of(stored).sorts_before(words_of(other)) == stored.less(other)
  claim (words_of(stored) == words_of(other)) == (stored == other)

  (a, b) = (pack(stored), pack(other))
  words_sort_as_spelled(words_of(stored), words_of(other), a, b)
  order.padding_keeps_order(stored, other, most_bytes)
  order.padding_keeps_order(other, stored, most_bytes)
}

pub proof fn folder_goes_to_the_head(folder: [u8], key: [u8]) {
  require is_folder(folder)
  claim head_size(folder + key) == folder.size + head_size(key)
  claim head_of(folder + key) == folder + head_of(key) and tail_of(folder + key) == tail_of(key)
}

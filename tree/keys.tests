// Few letters make keys that overlap. A long one makes them differ only after many bytes.
type Letter = one | a | b | long | top
type Word = List<Letter> where it.size <= 5

fn spell(word: Word) -> List<u8> {
  word.flat_map(letter => match letter {
    :one => [1]
    :a => ['a']
    :b => ['b']
    :long => List.filled(31, u8('a'))
    :top => [0xff]
  })
}

fn sorted_set(words: [Word]) -> List<List<u8>> {
  var list = words.map(spell).sorted()
  list.dedup()
  list
}

// Inserts the keys in the order given, each at the position that the search gives it.
fn keys_of(words: [Word]) -> Keys {
  var keys = Keys.new()
  for key in words.map(spell) {
    at = keys.count_before(key)
    if keys.count_through(key) == at { keys.insert(at, key) }
  }

  keys
}

fn expect_holds(keys: Keys, list: [List<u8>]) {
  expect keys.count() == list.size
  for at, key in list {
    expect keys.get(at) == key
    expect keys.count_through(key) == at + 1 and keys.count_before(key) == at
  }
}

test "searches agree with a plain list" (words: List<Word>, sought: Word) {
  keys = keys_of(words)
  list = sorted_set(words)
  key = spell(sought)
  expect_holds(keys, list)
  expect keys.count_before(key) == list.count(other => other < key)
  expect keys.count_through(key) == list.count(other => other <= key)
}

test "removing a key leaves the others" (words: List<Word>, pick: u8) {
  var keys = keys_of(words), list = sorted_set(words)
  while not list.is_empty() {
    at = Int(pick) % list.size
    keys.remove_range(at, at + 1)
    list.remove(at)
    expect_holds(keys, list)
  }
}

test "keys are taken out and put back" (words: List<Word>, pick: u8, count: u8) {
  var keys = keys_of(words)
  list = sorted_set(words)
  first = Int(pick) % (list.size + 1)
  end = first + Int(count) % (list.size - first + 1)
  taken = keys.copy_range(first, end)
  keys.remove_range(first, end)
  expect_holds(keys, list[..first] + list[end..])
  expect_holds(taken, list[first..end])
  keys.splice(first, taken)
  expect_holds(keys, list)
}

test "a prefix is added, replaced and removed" (words: List<Word>, first: Word, second: Word) {
  var keys = keys_of(words), size = 0
  for prefix in [spell(first), spell(second), spell([])] {
    keys.replace_prefix(size, prefix)
    expect_holds(keys, sorted_set(words).map(key => prefix + key))
    size = prefix.size
  }
}

test "a search for a key with a NUL lands in its place, or just before" (
  words: List<Word>,
  start: Word,
  end: Word,
) {
  list = sorted_set(words + [start])
  key = concat([spell(start), "\0", spell(end)])
  found = keys_of(words + [start]).count_through(key)
  place = list.count(other => other <= key)
  expect found == place or (found == place - 1 and list[found] == spell(start))
}

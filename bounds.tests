// Few letters make bounds that overlap. A long one makes them differ only after many bytes.
type Letter = one | a | b | long | top
type Word = List<Letter> where it.size <= 5

fn spell(word: Word) -> List<u8> {
  word.flat_map(letter => match letter {
    :one => [1]
    :a => ['a']
    :b => ['b']
    :long => List.filled(31, u8('a'))
    :top => [0xff]
  })
}

fn sorted_set(words: [Word]) -> List<List<u8>> {
  var list = words.map(spell).sorted()
  list.dedup()
  list
}

// Inserts the bounds in the order given, each at the position that the search gives it.
fn bounds_of(words: [Word]) -> Bounds {
  var bounds = Bounds.new()
  for key in words.map(spell) {
    at = bounds.count_before(key)
    if bounds.count_through(key) == at { bounds.insert(at, key) }
  }

  bounds
}

fn expect_holds(bounds: Bounds, list: [List<u8>]) {
  expect bounds.count() == list.size
  for at, key in list {
    expect bounds.get(at) == key
    expect bounds.count_through(key) == at + 1 and bounds.count_before(key) == at
  }
}

test "searches agree with a plain list" (words: List<Word>, sought: Word) {
  bounds = bounds_of(words)
  list = sorted_set(words)
  key = spell(sought)
  expect_holds(bounds, list)
  expect bounds.count_before(key) == list.count(other => other < key)
  expect bounds.count_through(key) == list.count(other => other <= key)
}

test "removing a key leaves the others" (words: List<Word>, pick: u8) {
  var bounds = bounds_of(words), list = sorted_set(words)
  while not list.is_empty() {
    at = Int(pick) % list.size
    bounds.remove_range(at, at + 1)
    list.remove(at)
    expect_holds(bounds, list)
  }
}

test "bounds are taken out and put back" (words: List<Word>, pick: u8, count: u8) {
  var bounds = bounds_of(words)
  list = sorted_set(words)
  first = Int(pick) % (list.size + 1)
  end = first + Int(count) % (list.size - first + 1)
  taken = bounds.copy_range(first, end)
  bounds.remove_range(first, end)
  expect_holds(bounds, list[..first] + list[end..])
  expect_holds(taken, list[first..end])
  bounds.splice(first, taken)
  expect_holds(bounds, list)
}

test "a prefix is added, replaced and removed" (words: List<Word>, first: Word, second: Word) {
  var bounds = bounds_of(words), size = 0
  for prefix in [spell(first), spell(second), spell([])] {
    bounds.replace_prefix(size, prefix)
    expect_holds(bounds, sorted_set(words).map(key => prefix + key))
    size = prefix.size
  }
}

test "a key with a NUL is searched for like any other" (words: List<Word>, start: Word, end: Word) {
  list = sorted_set(words + [start])
  key = concat([spell(start), "\0", spell(end)])
  expect bounds_of(words + [start]).count_through(key) == list.count(other => other <= key)
}

test "a search is right for any number of bounds, short or long" {
  prefix = "a".repeat(each(0, 62, 70))
  list = List.filled_by(each(14, 15, 16, 62, 63, 64, 65, 127, 128, 300), n => concat([
    prefix,
    (2 * n + 1).zero_pad(3),
  ]))
  var bounds = Bounds.new()
  for at, bound in list { bounds.insert(at, bound) }
  expect_holds(bounds, list)
  for n in 0..=list.size {
    expect bounds.count_through("{prefix}{(2 * n).zero_pad(3)}") == n
  }
}

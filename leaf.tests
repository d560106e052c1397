import random
import ./window

fn Leaf.position(self, key: [u8]) -> Int? {
  room = window.room_for(key)
  padded = window.pad(key, room)
  @find(padded, padded.size - key.size)
}

// Some of these are too long for a tail, and one is too long to be a stem's spare end.
const pieces: List<Text> = [
  "/",
  "/",
  "/",
  ".",
  "0",
  "a",
  "b",
  "nineteen-bytes-long",
  "f".repeat(250),
]

fn any_key(edit rng: random.Rng) -> List<u8> {
  var key = List<u8>()
  for _ in 0..rng.between(0, 6) { key.extend(pieces[rng.below(pieces.size)]) }
  key
}

// Each value is its own key, as it was first put.
type Model = List<(List<u8>, List<u8>)>

fn put_some(edit leaf: Leaf<List<u8>>, edit model: Model, edit rng: random.Rng, count: Int) {
  for _ in 0..count {
    key = any_key(edit rng)
    at = model.count(((other, _)) => other < key)
    expect leaf.count_before(key) == at
    expect leaf.position(key) == model.find_where(((other, _)) => other == key)
    folder = key.first_items((key.find_last('/') else -1) + 1)
    expect leaf.has_neighbor(at, key) == model.any(((other, _)) => other.starts_with(folder))
    if leaf.position(key) is none {
      leaf.insert(at, key, 0, key)
      model.insert(at, (key, key))
    }
  }
}

fn expect_holds(leaf: Leaf<List<u8>>, model: [(List<u8>, List<u8>)]) {
  expect leaf.count() == model.size
  for at, (key, value) in model {
    var stored = List<u8>()
    leaf.add_key(at, edit stored)
    expect stored == key and leaf.value_at(at) == value
    expect leaf.find(concat(["/lifted/".repeat(8), key]), 64) == at and leaf.count_before(key) == at
  }

  // Every run has a stem and some slots, and the table has no position that's out of date.
  expect leaf.firsts.size == leaf.stems.count() and (model.is_empty() or leaf.firsts[0] == 0)
  for run, first in leaf.firsts { expect first < leaf.run_end(run) }
  for (key, _) in model {
    var search = leaf.table.search(Tail.of(key).hash())
    while leaf.table.next(edit search) is some(at) { expect at < model.size }
  }
}

test "a leaf agrees with a plain list as keys come and go" (seed: u32) {
  var rng = random.new(seed), leaf = Leaf<List<u8>>.new(), model = Model()
  put_some(edit leaf, edit model, edit rng, rng.below(129))
  while not model.is_empty() {
    if model.size < 10 or rng.chance(0.1) { expect_holds(leaf, model) }
    at = rng.below(model.size)
    expect leaf.remove(at) == model.remove(at).1
  }

  expect_holds(leaf, model)
}

test "entries are taken out, given a prefix and put back" (seed: u32) {
  var rng = random.new(seed), leaf = Leaf<List<u8>>.new(), model = Model()
  for _ in 0..4 {
    put_some(edit leaf, edit model, edit rng, rng.below(20))
    first = rng.between(0, model.size)
    end = rng.between(first, model.size)
    var taken = leaf.take_range(first, end)
    expect_holds(leaf, model[..first] + model[end..])
    taken.replace_prefix(0, "new/")
    expect_holds(
      taken.value,
      model[first..end].map(((key, value)) => (concat(["new/", key]), value)),
    )
    taken.replace_prefix(4, "")
    leaf.splice(first, taken)
    expect_holds(leaf, model)
  }
}

// The second set's heads have the same names in every order, so even their whole hashes collide.
test "a full leaf finds every key, though they all have one name" {
  are_anagrams = each(false, true)
  var leaf = Leaf<List<u8>>.new(), model = Model()
  for at in 0..capacity {
    digits = at.to_radix(2, 9)
    folder = if are_anagrams { digits.replace("0", "a/").replace("1", "b/") } else { "{digits}/" }
    key = concat([folder, "index.html"])
    leaf.insert(at, key, 0, key)
    model.push((key, key))
  }

  expect_holds(leaf, model)
  expect leaf.position("999/index.html") is none
  leaf.replace_prefix(0, "one/two/")
  leaf.replace_prefix(4, "3/")
  expect_holds(leaf, model.map(((key, value)) => (concat(["3/two/", key]), value)))
}

test "keys with the same tag aren't taken for each other" {
  var seen = Map<u64, Text>(), n = 0
  while not seen.has(Tail.of("{n}").hash() >> 48) {
    seen[Tail.of("{n}").hash() >> 48] = "{n}"
    n += 1
  }

  pair = ["{n}", seen[Tail.of("{n}").hash() >> 48]].sorted()
  var leaf = Leaf<Int>.new()
  leaf.insert(0, pair[0], 0, 0)
  expect leaf.position(pair[1]) is none
  leaf.insert(1, pair[1], 0, 1)
  expect leaf.position(pair[0]) == 0 and leaf.position(pair[1]) == 1
}

test "a folder's files and the folders above it share one stem" {
  var leaf = Leaf<Int>.new()
  for key in ["a", "a/b", "a/z", "a/b/c", "a/b/c/one", "a/b/c/two"] {
    leaf.insert(leaf.count_before(key), key, 0, 0)
  }

  expect leaf.stems.count() == 1 and leaf.stems.get(0) == "a/b/c/".bytes
}

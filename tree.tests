import random

// With nodes this small, a few dozen keys make a tree several levels deep.
const tiny = even(Fill { least: 2, most: 4 })

const shapes = [
  tiny,
  even(Fill { least: 3, most: 6 }),
  even(Fill { least: 2, most: 9 }),
  Shape { leaves: Fill { least: 3, most: 12 }, branches: Fill { least: 2, most: 4 } },
]

fn even(fill: Fill) -> Shape { Shape { leaves: fill, branches: fill } }

type Entry = (List<u8>, Int)

// Reads every entry under a node, and checks the tree's rules on the way, without the help of any
// function that maintains them. The node's keys have to be from `low` up to `high`.
fn audit(node: Node<Int>, low: [u8], high: [u8], height: Int, shape: Shape) -> List<Entry> {
  var entries = List<Entry>()
  expect node.count() <= (if height == 0 { shape.leaves } else { shape.branches }).most
    and low.less(high)
  match node {
    :leaf(leaf) => {
      expect height == 0
      for at in 0..leaf.count() { entries.push((key_at(leaf.value, at), leaf.value_at(at))) }
    }
    :branch(branch) => {
      expect branch.children.size >= 2 and branch.bounds.count() == branch.children.size - 1
      ends = [copy low] + bounds_of(branch.value) + [copy high]
      for at, child in branch.children {
        expect child.node.count() >= (if height == 1 { shape.leaves } else { shape.branches }).least
        shared = ends[at].common_prefix(ends[at + 1])
        lifted = shared[..child.lift]
        expect (lifted.is_empty() or lifted.ends_with("/")) and not shared[child.lift..].has('/')
        below =
          audit(child.node, ends[at][child.lift..], ends[at + 1][child.lift..], height - 1, shape)
        for (key, value) in below { entries.push((concat([lifted, key]), value)) }
      }
    }
  }

  expect entries.all(((key, _)) => not key.less(low) and key.less(high))
  entries
}

fn key_at(leaf: Leaf<Int>, at: Int) -> List<u8> {
  var key = List<u8>()
  leaf.add_key(at, edit key)
  key
}

fn bounds_of(branch: Branch<Int>) -> List<List<u8>> {
  List.filled_by(branch.bounds.count(), at => copy branch.bounds.get(at))
}

fn leftmost_depth(node: Node<Int>) -> Int {
  if node is :branch(branch) { 1 + leftmost_depth(branch.children[0].node) } else { 0 }
}

type Model = Map<List<u8>, Int>

fn sorted_entries(model: Model) -> List<Entry> { model.map((key, value) => (key, value)).sorted() }

fn expect_agrees(tree: Tree<Int>, model: Model) {
  expect audit(tree.root, "", [0xff], leftmost_depth(tree.root), tree.shape)
    == sorted_entries(model)
  expect tree.count_keys() == model.size
  for key, value in model { expect tree.get(key) == value }
}

// A dot and a zero are the bytes on either side of a slash.
const pieces = ["/", "/", "/", ".", "0", "a", "b", "a-long-folder-name/"]

fn any_key(edit rng: random.Rng, most_pieces: Int = 6) -> List<u8> {
  var key = List<u8>()
  for _ in 0..rng.between(0, most_pieces) { key.extend(pieces[rng.below(pieces.size)]) }
  key
}

// Puts random keys in both a tree and its model.
fn put_some(edit tree: Tree<Int>, edit model: Model, edit rng: random.Rng, count: Int) {
  for _ in 0..count {
    key = any_key(edit rng)
    value = rng.below(1 << 30)
    spot = tree.seek(key)
    folder = key.first_items((key.find_last('/') else -1) + 1)
    expect tree.value_at(spot) == model.get(key)
    expect not spot.has_neighbor or model.any((other, _) => other.starts_with(folder))
    expect tree.put_at(spot, key, value) == model.get(key)
    model[key] = value
  }
}

test "a tree has the keys that were put in it, and no others" (seed: u32) {
  var rng = random.new(seed), tree = Tree<Int>.new(shapes[Int(seed) % 4]), model = Model()
  for _ in 0..12 {
    expect_agrees(tree, model)
    put_some(edit tree, edit model, edit rng, 10)
    absent = any_key(edit rng)
    expect tree.get(absent) == model.get(absent)
  }
}

test "a shared folder is lifted out of every leaf but the two at the ends" {
  var tree = Tree<Int>.new(even(Fill { least: 8, most: 16 }))
  for n in 100..200 { _ = tree.put("/srv/www/{n}", n) }
  :branch(root) = tree.root else panic("100 keys need a branch")
  for child in root.children[1..root.children.size - 1] {
    expect child.lift == "/srv/www/".size
    expect child.node is :leaf(leaf) and key_at(leaf.value, 0).size == 3
  }

  // It's no match for a key that only differs in the lifted bytes.
  expect tree.get("/srv/www/150") == 150 and tree.get("/srv/xxx/150") is none
}

test "removing keys keeps the tree in shape, down to the last one" (seed: u32) {
  var rng = random.new(seed), tree = Tree<Int>.new(shapes[Int(seed) % 4]), model = Model()
  put_some(edit tree, edit model, edit rng, 80)
  var keys = model.keys()
  rng.shuffle(edit keys)
  for key in keys {
    for doomed in [any_key(edit rng), key] {
      expect tree.remove(doomed) == model.swap_remove(doomed)
    }

    expect_agrees(tree, model)
  }
}

test "a scan visits the keys with its prefix, or just the shallow ones" (seed: u32) {
  var rng = random.new(seed), tree = Tree<Int>.new(shapes[Int(seed) % 4]), model = Model()
  put_some(edit tree, edit model, edit rng, rng.below(100))
  entries = sorted_entries(model)
  for _ in 0..10 {
    prefix = any_prefix(edit rng, 2)
    for reach in Reach.all {
      var seen = List<Entry>(), listing = Listing<Int>.new(keeps_paths: false)
      tree.scan(prefix, reach, edit listing, (key, value) => seen.push((copy key, value)))
      expect seen == entries.filter(((key, _)) => {
        key.strip_prefix(prefix) is some(rest) and (reach is :deep or not rest.has('/'))
      })
    }
  }
}

fn cut_model(edit model: Model, prefix: [u8]) -> Model {
  var scion = Model()
  for key, value in model {
    if key.starts_with(prefix) { scion[copy key[prefix.size..]] = value }
  }

  model.retain((key, _) => not key.starts_with(prefix))
  scion
}

fn any_prefix(edit rng: random.Rng, most_pieces: Int) -> List<u8> {
  concat([any_key(edit rng, most_pieces - 1), "/"])
}

test "cuts and grafts move just their keys, and leave both trees in shape" (seed: u32) {
  var rng = random.new(seed), tree = Tree<Int>.new(shapes[Int(seed) % 4]), model = Model()
  for _ in 0..15 {
    put_some(edit tree, edit model, edit rng, rng.below(25))
    source = any_prefix(edit rng, 2)
    scion = tree.cut(source)
    moved = cut_model(edit model, source)
    expect_agrees(tree, model)
    expect_agrees(scion, moved)

    var target = any_prefix(edit rng, 2)
    while model.any((key, _) => key.starts_with(target)) { target.extend(any_prefix(edit rng, 1)) }
    tree.graft(target, scion)
    for key, value in moved { model[target + key] = value }
    expect_agrees(tree, model)
  }
}

// Trees of every pair of heights meet here, in either order, at either end and in the middle.
test "a range of any size moves past a range of any other" {
  sizes = [0, 1, 2, 5, 9, 17, 40, 130]
  var tree = Tree<Int>.new(tiny), model = Model()
  for (prefix, count) in [("b/", each(sizes)), ("d/", each(sizes))] {
    for n in 0..count {
      key = concat([prefix, n.zero_pad(3)])
      _ = tree.put(key, n)
      model[key] = n
    }
  }

  var source = "b/"
  for target in ["e/", "d/001/", "a/", "d/008/", "b/"] {
    tree.graft(target, tree.cut(source))
    for key, value in cut_model(edit model, source) { model[concat([target, key])] = value }
    expect_agrees(tree, model)
    source = target
  }
}

// Describes each node by all that it stores: its keys and values, or its bounds and lifts.
fn add_images(node: Node<Int>, edit images: List<Text>) {
  match node {
    :leaf(leaf) => {
      images.push(
        "{List.filled_by(leaf.count(), at => (key_at(leaf.value, at), leaf.value_at(at)))}"
      )
    }
    :branch(branch) => {
      images.push("{bounds_of(branch.value)} {branch.children.map(child => child.lift)}")
      for child in branch.children { add_images(child.node, edit images) }
    }
  }
}

fn node_images(tree: Tree<Int>) -> List<Text> {
  var images = List<Text>()
  add_images(tree.root, edit images)
  images
}

test "moving thousands of keys rewrites only a few nodes at each level" {
  var rng = random.new(1), tree = Tree<Int>.new(even(Fill { least: 4, most: 16 }))
  var numbers = List.filled_by(12_000, n => n), names = ["0", "1", "2"].map(name => "{name}/")
  rng.shuffle(edit numbers)
  for n in numbers { _ = tree.put("{names[n % 3]}{n % 7}/{n}", n) }

  for turn in 0..12 {
    before = Set.of(node_images(tree))
    source = names[turn % 3]

    // The new place is in the middle of another range, so that there's a third cut.
    target = "{names[(turn + 1) % 3]}{turn % 7}-moved/"
    for (from, to) in [(source, target), (target, source)] {
      tree.graft(to, tree.cut(from))
      rewritten = node_images(tree).count(image => not before.has(image))

      // There are three cuts, with a node on each side of each.
      expect before.size > 1000 and rewritten <= 6 * (leftmost_depth(tree.root) + 1)
    }
  }
}

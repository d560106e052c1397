import random

// Makes an index whose files each hold the path that they were first given.
fn index_of(files: [Str]) -> PathIndex<Text> {
  var index = PathIndex<Text>.new()
  for path in files {
    index.make_folders(paths.parent(path))
    index.put(path, path)
  }

  index
}

// Returns all that a walk hands its closure.
fn walked<T: Owned + Copy>(index: PathIndex<T>, folder: Str) -> List<(Text, Entry<T>)> {
  var seen = List<(Text, Entry<T>)>()
  index.walk(folder, (path, entry) => seen.push((path, entry)))
  seen
}

test "a file a dozen folders deep is put, opened, replaced and removed" {
  path = "/a/b/c/d/e/f/g/h/i/j/k/l/índice.html"
  var index = index_of([path])
  expect index.size == 13 and index.open(path) == path and index.kind(path) == :file
  expect index.open("/a/b") is none and index.kind("/a/b") == :folder
  expect index.put(path, "new") == path
  expect index.remove_file(path) == "new"
  expect index.size == 12 and index.open(path) is none and index.kind(path) is none
}

test "a path that's spelled another way finds nothing, and is refused" {
  var index = index_of(["/a/b"])
  path = each(
    "",
    "a/b",
    "/a/",
    "/a/b/",
    "//a/b",
    "/a//b",
    "/a/./b",
    "/a/../a/b",
    "/a/b\0",
    "b",
    "/a/.",
    "/a/..",
    "/.",
    "/a/\0",
  )
  refusal = Refusal { reason: :bad_path, path }
  expect index.open(path) is none and index.kind(path) is none
  expect index.put(path, "x") fails refusal
  expect index.make_folders(path) fails refusal
  expect index.remove_file(path) fails refusal
  expect index.remove_tree(path) fails refusal
  expect index.rename("/a/b", path) fails refusal
  expect index.rename(path, "/c") fails refusal
  expect index.exchange("/a/b", path) fails refusal
  expect index.exchange(path, "/a/b") fails refusal
  expect index.list(path) fails refusal
  expect index.children(path) fails refusal
  expect walked(index, path) fails refusal
}

test "a refusal names the path that's at fault" {
  var index = index_of(["/a/b"])
  expect index.put("/c/d", "x") fails Refusal { reason: :missing, path: "/c" }
  expect index.put("/a/b/c", "x") fails Refusal { reason: :not_a_folder, path: "/a/b" }
  expect index.put("/a", "x") fails Refusal { reason: :not_a_file, path: "/a" }
  expect index.put("/", "x") fails Refusal { reason: :not_a_file, path: "/" }
  expect index.make_folders("/a/b/c/d") fails Refusal { reason: :not_a_folder, path: "/a/b" }
  expect index.remove_file("/a") fails Refusal { reason: :not_a_file, path: "/a" }
  expect index.remove_tree("/a/b") fails Refusal { reason: :not_a_folder, path: "/a/b" }
  expect index.remove_tree("/") fails Refusal { reason: :is_root, path: "/" }
  expect "{Refusal { reason: :missing, path: "/c" }}" == "/c doesn't exist"
}

test "removing a tree spares the siblings whose names start the same way" {
  siblings: List<Str> = ["/site.bak/a", "/site0", "/site2/a", "/sit/a"]
  var index = index_of(siblings + ["/site/a", "/site/b/c"])
  index.remove_tree("/site")
  expect index.size == 7 and index.kind("/site") is none and index.open("/site/b/c") is none
  expect siblings.all(path => index.open(path) == path)
}

// The dash and the dot sort before a slash, and the zero comes right after it.
const lookalikes: List<Str> = [
  "/site/z", "/site/a/b", "/site/a.txt", "/site-1/a", "/site0/a", "/sit",
]

test "a listing has just what's beneath its folder, in byte order" {
  index = index_of(lookalikes)
  expect index.list("/site") == ["/site/a", "/site/a.txt", "/site/a/b", "/site/z"]
  expect index.list("/").size == index.size and index.list("/").is_sorted()
  expect index.list("/sit") fails Refusal { reason: :not_a_folder, .. }
  expect index.list("/si") fails Refusal { reason: :missing, .. }
  expect index.list("/site/") fails Refusal { reason: :bad_path, .. }
  expect index_of([]).list("/").is_empty()
}

test "a folder's children leave out what's deeper" {
  index = index_of(lookalikes)
  expect index.children("/") == ["/sit", "/site", "/site-1", "/site0"]
  expect index.children("/site") == ["/site/a", "/site/a.txt", "/site/z"]
  expect index.children("/sit") fails Refusal { reason: :not_a_folder, .. }
}

data Found { record: Text }

test "a walk sees records, and stops at its closure's first failure" {
  index = index_of(lookalikes)
  expect index.walk("/site", (_, entry) => {
    if entry is :file(record) { fail Found { record } }
  }) fails Found { record: "/site/a.txt" }
}

test "a rename moves a folder's contents, and leaves its lookalikes" {
  var index = index_of(lookalikes)
  index.rename("/site", "/site0/old")
  expect index.list("/") == [
    "/sit", "/site-1", "/site-1/a", "/site0", "/site0/a", "/site0/old", "/site0/old/a",
    "/site0/old/a.txt", "/site0/old/a/b", "/site0/old/z",
  ]

  expect index.open("/site0/old/a/b") == "/site/a/b" and index.open("/site/a/b") is none
}

test "a folder can't move inside itself, but it can take a longer name" {
  var index = index_of(["/a/b/c"])
  before = index.list("/")
  inside = Refusal { reason: :inside_itself, path: "/a" }
  expect index.rename("/a", each("/a/new", "/a/b", "/a/b/new")) fails inside
  expect index.exchange("/a", "/a/b") fails inside
  expect index.exchange("/a/b/c", "/a") fails inside
  expect index.rename("/", "/new") fails Refusal { reason: :inside_itself, path: "/" }
  expect index.rename("/a", "//a/new") fails Refusal { reason: :bad_path, .. }
  index.rename("/a", "/a")
  expect index.list("/") == before

  index.rename("/a", "/ab")
  expect index.list("/") == ["/ab", "/ab/b", "/ab/b/c"]
}

test "a rename with several faults is refused for the first" {
  var index = index_of(["/a/b"])
  expect index.rename("/c", "d") fails Refusal { reason: :missing, path: "/c" }
  expect index.rename("/c", "/c") fails Refusal { reason: :missing, path: "/c" }
  expect index.rename("/a", "/a/../c") fails Refusal { reason: :bad_path, path: "/a/../c" }
  expect index.rename("/a", "/a/c/d") fails Refusal { reason: :inside_itself, path: "/a" }
}

test "a rename replaces nothing, and makes no folder" {
  var index = index_of(["/a/file", "/b/file"])
  index.make_folders("/empty")
  taken = each("/b", "/b/file", "/empty", "/")
  expect index.rename(each("/a", "/a/file"), taken) fails Refusal { reason: :exists, path: taken }
  expect index.rename("/a", "/c/a") fails Refusal { reason: :missing, path: "/c" }
  expect index.rename("/a", "/b/file/a") fails Refusal { reason: :not_a_folder, path: "/b/file" }
  expect index.rename("/c", "/d") fails Refusal { reason: :missing, path: "/c" }
}

// This wouldn't compile if the package could copy a record.
unique type Contents { bytes: List<u8> }

test "site trees are swapped, with contents that can't be copied" {
  var index = PathIndex<Contents>.new()
  for (site, version) in [("/live", u8(1)), ("/next", u8(2))] {
    index.make_folders("{site}/css")
    for n in 0..300 {
      _ = index.put("{site}/css/{n}", Contents { bytes: [version] })
    }
  }

  index.exchange("/live", "/next")
  index.rename("/next", "/retired")
  for n in 0..300 {
    expect index.open("/live/css/{n}")?.bytes == [2]
    expect index.open("/retired/css/{n}")?.bytes == [1]
  }

  expect index.kind("/next") is none and index.size == 604
}

// A plain file system to compare with. It holds each path as a list of names, so it can't confuse
// a folder with its siblings, and it uses nothing from the package. A folder's record is none.
type Names = List<Text>
type Model { entries: Map<Names, Int?> = Map.of_pairs([([], none)]) }

fn spelled(names: Names) -> Text { "/" + names.join("/") }

fn Model.kind(self, names: Names) -> Kind? {
  if (try @entries.get(names)) is none { :folder } else { :file }
}

fn Model.list(self, folder: Names, most_levels: Int = 1000) -> List<Text> {
  @entries.keys()
    .filter(names => names.starts_with(folder) and 0 < names.size - folder.size <= most_levels)
    .map(spelled)
    .sorted()
}

fn Model.walk(self, folder: Names) -> List<(Text, Entry<Int>)> {
  var seen = List<(Text, Entry<Int>)>()
  for names, record in @entries {
    if names.starts_with(folder) and names != folder {
      seen.push((spelled(names), if record is some(file) { :file(file) } else { :folder }))
    }
  }

  seen.sort_by(visit => visit.0[..])
  seen
}

type Action = make_folders | put(u8) | remove_file | remove_tree | rename(Names) | exchange(Names)

fn refuse(reason: Reason, names: Names) fails Refusal {
  fail Refusal { reason, path: spelled(names) }
}

fn Model.require_kind(self, names: Names, wanted: Kind? = none) {
  if @kind(names) is none { refuse(:missing, names) }
  if wanted == :folder and @kind(names) == :file { refuse(:not_a_folder, names) }
  if wanted == :file and @kind(names) == :folder { refuse(:not_a_file, names) }
}

fn parent_of(names: Names) -> Names { copy names[..max(names.size - 1, 0)] }

// Returns the record that the action replaces or removes, if any.
fn Model.apply(edit self, action: Action, names: Names) -> Int? {
  before = if @entries.get(names) is some(record) { record } else { none }
  match action {
    :make_folders => {
      chain = List.filled_by(names.size + 1, size => copy names[..size])
      for folder in chain {
        if @kind(folder) == :file { refuse(:not_a_folder, folder) }
      }

      for folder in chain { @entries[folder] = none }
      none
    }
    :put(record) => {
      @require_kind(parent_of(names), :folder)
      if @entries.has(names) { @require_kind(names, :file) }
      @entries[names] = Int(record)
      before
    }
    :remove_file | :remove_tree => {
      @require_kind(names, if action is :remove_file { :file } else { :folder })
      if names.is_empty() { refuse(:is_root, names) }
      @entries.retain((other, _) => not other.starts_with(names))
      before
    }
    :rename(other) | :exchange(other) => {
      @require_kind(names)
      if other == names { return none }
      if action is :exchange(_) { @require_kind(other) }
      if other.starts_with(names) { refuse(:inside_itself, names) }
      if action is :rename(_) {
        @require_kind(parent_of(other), :folder)
        if @entries.has(other) { refuse(:exists, other) }
      }

      if names.starts_with(other) { refuse(:inside_itself, other) }
      @entries =
        Map.of_pairs(@entries.map((key, record) => (traded_names(key, names, other), record)))
      none
    }
  }
}

fn traded_names(key: Names, first: Names, second: Names) -> Names {
  if key.strip_prefix(first) is some(rest) { return second + rest }
  if key.strip_prefix(second) is some(rest) { first + rest } else { key }
}

fn perform(edit index: PathIndex<Int>, action: Action, path: Str) -> Int? {
  match action {
    :make_folders => index.make_folders(path)
    :put(record) => return index.put(path, record)
    :remove_file => return index.remove_file(path)
    :remove_tree => index.remove_tree(path)
    :rename(other) => index.rename(path, spelled(other))
    :exchange(other) => index.exchange(path, spelled(other))
  }

  none
}

// "é" and "è" share their first byte, so a bound can end inside a character. The last name is
// longer than a window, and its tail starts inside a character.
const name_pool: Names = [
  "a",
  "a-",
  "a.b",
  "a0",
  "ab",
  "é",
  "è",
  "a name that is rather long",
  "é".repeat(35),
]

// Picks a path that exists or is near one that does, and often a short one, with much beneath it.
fn Model.any_path(self, edit rng: random.Rng, most_new_names: Int) -> Names {
  var names = rng.choice(@entries.keys()) else panic("the root always exists")
  if rng.chance(0.5) { names.truncate(rng.below(4)) }
  for _ in 0..rng.between(0, most_new_names) { names.push(name_pool[rng.below(name_pool.size)]) }
  names
}

fn Model.any_step(self, edit rng: random.Rng) -> (Action, Names) {
  match rng.below(24) {
    0..=5 => (:make_folders, @any_path(edit rng, 3))
    6..=12 => (:put(u8(rng.below(256))), @any_path(edit rng, 1))
    13..=14 => (:remove_file, @any_path(edit rng, 0))
    15 => (:remove_tree, @any_path(edit rng, 1))
    16..=20 => (:rename(@any_path(edit rng, 1)), @any_path(edit rng, rng.below(2)))
    else => (:exchange(@any_path(edit rng, rng.below(2))), @any_path(edit rng, 0))
  }
}

// Takes a step in both, and expects the same record or the same refusal.
fn step_both(edit index: PathIndex<Int>, edit model: Model, action: Action, names: Names) {
  record = model.apply(action, names) catch refusal {
    expect perform(edit index, action, spelled(names)) fails refusal
    return
  }

  expect perform(edit index, action, spelled(names)) == record
}

fn expect_agrees(index: PathIndex<Int>, model: Model, probe: Names) {
  expect index.list("/") == model.list([]) and index.size == model.entries.size - 1
  for key, record in model.entries { expect index.open(spelled(key)) == record }

  path = spelled(probe)
  expect index.kind(path) == model.kind(probe)
  model.require_kind(probe, :folder) catch refusal {
    expect index.list(path) fails refusal
    expect index.children(path) fails refusal
    expect walked(index, path) fails refusal
    return
  }

  expect index.list(path) == model.list(probe)
  expect index.children(path) == model.list(probe, most_levels: 1)
  expect walked(index, path) == model.walk(probe)
}

test "an index behaves like a plain file system" (seed: u32) {
  // Small nodes make a deep tree out of a few dozen paths.
  tiny = Fill { least: 2, most: 4 }
  var index = PathIndex<Int> { tree: Tree.new(Shape { leaves: tiny, branches: tiny }), size: 0 }
  var model = Model {}, rng = random.new(seed)
  for _ in 0..100 {
    (action, names) = model.any_step(edit rng)
    step_both(edit index, edit model, action, names)
    expect_agrees(index, model, model.any_path(edit rng, 1))
  }
}

test "an index behaves like a file system with nodes of their real size, and paths like a site's" {
  set_time_limit(120s)
  var index = PathIndex<Int>.new(), model = Model {}, rng = random.new(each(1, 2))
  for site in ["shop.example.com", "blog.example.com", "docs.example.com"] {
    for _ in 0..8 {
      var folder: Names = ["srv", site]
      for _ in 0..rng.between(1, 12) {
        folder.push(rng.choice(["static", "js", "2027", "thumbnails"]) else "")
      }

      step_both(edit index, edit model, :make_folders, folder)
      for n in 0..rng.between(1, 200) {
        name: Text = if n == 0 { "index.html" } else { "main.{rng.below(1 << 32).hex(8)}.js" }
        step_both(edit index, edit model, :put(u8(n)), folder + [name])
      }
    }
  }

  for _ in 0..6 {
    for _ in 0..10 {
      (action, names) = model.any_step(edit rng)
      step_both(edit index, edit model, action, names)
    }

    expect_agrees(index, model, model.any_path(edit rng, 0))
  }
}

fn lowest_branches(index: PathIndex<Int>) -> Int { tree.level_sizes(index.tree).reversed()[1] }

// A branch of the real size only splits once it has 129 leaves, so this takes 60,000 files.
test "an index behaves like a file system while branches of their real size split and merge" {
  set_time_limit(300s)
  var index = PathIndex<Int>.new(), model = Model {}, rng = random.new(1), docs = List<Names>()
  for site in ["blog", "docs", "shop"] {
    for folder in 0..40 {
      names: Names = [site, "{folder % 5}", "{folder}"]
      step_both(edit index, edit model, :make_folders, names)
      for n in 0..500 {
        file = names + [if n == 0 { "index.html" } else { "{n.zero_pad(3)}.js" }]
        step_both(edit index, edit model, :put(u8.wrap(n)), file)
        if site == "docs" and folder % 5 > 0 { docs.push(file) }
      }
    }
  }

  expect lowest_branches(index) >= 3

  // These cut through branches, and graft a piece that is a whole branch.
  step_both(edit index, edit model, :rename(["shop", "2", "blog"]), ["blog"])
  step_both(edit index, edit model, :exchange(["shop", "4"]), ["shop", "2"])
  expect model.kind(["shop", "4", "blog"]) == :folder
  expect_agrees(index, model, ["shop", "4"])

  // One site goes a file at a time, so that a branch runs down until it has to merge.
  before = lowest_branches(index)
  for file in docs { step_both(edit index, edit model, :remove_file, file) }
  expect 2 <= lowest_branches(index) < before

  // What's left after this fits under one branch.
  step_both(edit index, edit model, :remove_tree, ["shop", "4"])
  expect lowest_branches(index) == 1
  for _ in 0..20 {
    (action, names) = model.any_step(edit rng)
    step_both(edit index, edit model, action, names)
  }

  expect_agrees(index, model, model.any_path(edit rng, 0))
}

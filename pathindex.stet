// A file index that's keyed by whole path. A file opens in one search however deep it is, and a
// folder is renamed by cutting its range out of the tree and grafting it in elsewhere.
//
// A path starts with "/", and has single slashes between its names. A name can be any text without
// a slash or a NUL, apart from "", "." and "..". The root folder, "/", always exists.

pub module

part proofs/pathindex

import ./bounds { Bounds }
import ./leaf { Leaf }
import ./listing as listings { Listing, path_of }
import ./paths { encloses, is_spelled, lies_within, moved, traded }
import ./proofs/items { Item, has_key_with, has_nothing_with, lie_in, lookup, sets }
import ./proofs/order { Key, all_keys, folder_of, is_storable }
import ./tree { Fill, Reach, Shape, Spot, Tree }

// T is what's kept for each file, such as its contents or where they're stored. Nothing here asks
// for `T: Copy`, so no record can be copied.
pub type PathIndex<T: Owned> {
  tree: Tree<Entry<T>>,
  pub readonly size: Size,  // The number of files and folders, not counting the root.
}
  claim @size == @tree.items().size
  claim is_sound(@tree.items())

// Whether everything that's stored has a valid path, and is in folders that exist.
spec fn is_sound<T: Owned>(items: [Item<Entry<T>>]) -> Bool {
  opaque
  every path: Key {
    if lookup(items, path.bytes) is not none {
      is_spelled(path.bytes) and every folder: Key {
        if encloses(folder.bytes, path.bytes) { lookup(items, folder.bytes) is some(:folder) }
      }
    }
  }
}

// What's at a path. The claims on `open` and `kind` tie those calls to this, and each change says
// what it does to it.
pub spec fn PathIndex.entry(self, path: [u8]) -> Entry<T>? { entry_in(@tree.items(), path) }

spec fn entry_in<T: Owned>(items: [Item<Entry<T>>], path: [u8]) -> Entry<T>? {
  if path == paths.root { :folder } else { lookup(items, path) }
}

pub spec fn PathIndex.kind_of(self, path: [u8]) -> Kind? {
  match @entry(path) {
    some(:folder) => :folder
    some(:file(_)) => :file
    none => none
  }
}

pub spec fn PathIndex.record_of(self, path: [u8]) -> T? {
  if @entry(path) is some(:file(record)) { some(record) } else { none }
}

pub type Entry<T: Owned> = folder | file(T)
pub type Kind = folder | file

// A call that fails with this has changed nothing. `path` is the one that `reason` is about.
pub data Refusal { reason: Reason, path: Text }

pub table Reason | message: Str {
  bad_path       | "isn't a valid path"
  missing        | "doesn't exist"
  not_a_folder   | "isn't a folder"
  not_a_file     | "isn't a file"
  exists         | "already exists"
  inside_itself  | "can't move inside itself"
  is_root        | "is the root, which has to stay"
}

Refusal is Shown {
  fn text(self) -> Text { "{@path} {@reason.message}" }
}

// Large leaves keep the branches few enough to stay in the processor's cache.
const shape = Shape {
  leaves: Fill { least: 128, most: 512 },
  branches: Fill { least: 16, most: 128 },
}

pub fn PathIndex.new() -> PathIndex<T> {
  claim result.size == 0
  claim every path: Text { path == "/" or result.entry(path) is none }

  PathIndex { tree: Tree.new(shape), size: 0 }
}

// Returns a file's record. It's none for a folder, and for a path that isn't valid.
pub fn PathIndex.open(self, path: Str) -> read T? {
  from self

  claim result == @record_of(path)

  // It takes one descent, which searches a branch at each level and then one leaf.
  claim Tree.get.calls.size == 1
  claim Bounds.search.calls.size <= @tree.branch_levels() and Leaf.find.calls.size == 1
  claim never allocates

  proof paths.text_can_be_sought(path)
  proof stored_path_has_a_place(@tree.items(), path)
  match try @tree.get(path) {
    :file(record) => record
    :folder => none
  }
}

// Says what's at a path, if anything is.
pub fn PathIndex.kind(self, path: Str) -> Kind? {
  claim result == @kind_of(path)

  proof paths.text_can_be_sought(path)
  if path == paths.root { :folder } else { (try @tree.get(path)).kind() }
}

pub fn Entry.kind(self) -> Kind {
  claim (result == :folder) == (self is :folder)

  match self {
    :folder => :folder
    :file(_) => :file
  }
}

// Returns every path beneath a folder, at any depth, in byte order.
pub fn PathIndex.list(self, folder: Str) -> List<Text> fails Refusal {
  claim succeeds == (@kind_of(folder) == :folder)
  claim if succeeds { is_rising(result) }
  claim if succeeds {
    every path: Text {
      result.has(path) == (@entry(path) is not none and paths.lies_beneath(path, folder))
    }
  }

  claim if succeeds and folder == "/" { result.size == @size }

  @collect(folder, :deep)
}

// Visits the paths that `list` would return, without collecting them. It stops if `visit` fails.
pub fn PathIndex.walk<T: Owned, E>(self, folder: Str, visit: fn(Str, Entry<T>) fails E)
    fails E | Refusal {
  var listing = Listing<Entry<T>>.new(keeps_paths: false)
  @tree.scan(@prefix_of(folder), :deep, edit listing, (key, entry) => visit(path_of(key), entry))
}

// Returns the paths that are directly in a folder, in byte order. It skips over what's deeper, so
// its time depends on how many it returns.
pub fn PathIndex.children(self, folder: Str) -> List<Text> fails Refusal {
  claim succeeds == (@kind_of(folder) == :folder)
  claim if succeeds { is_rising(result) }
  claim if succeeds {
    every path: Text {
      result.has(path)
        == (@entry(path) is not none and path != "/" and paths.parent_of(path) == folder)
    }
  }

  @collect(folder, :shallow)
}

// Whether some paths are in byte order, with none of them twice.
pub spec fn is_rising(found: [Text]) -> Bool {
  every j in 0..found.size {
    every i in 0..j { found[i].bytes.less(found[j]) }
  }
}

fn PathIndex.collect(self, folder: Str, reach: Reach) -> List<Text> fails Refusal {
  claim succeeds == (@kind_of(folder) == :folder)
  claim if succeeds { is_rising(result) }
  claim if succeeds {
    every path: Text {
      result.has(path) == (@entry(path) is not none and is_in_reach(path, folder, reach))
    }
  }

  claim if succeeds and folder == "/" and reach is :deep { result.size == @size }

  prefix = @prefix_of(folder)
  var listing = Listing<Entry<T>>.new(keeps_paths: true)
  @tree.scan(prefix, reach, edit listing, (_, _) => {})
  found = listing.into_paths()
  proof @tree.is_in_order()
  proof root_has_everything(@tree.items())
  proof listing_is_exact(@tree.items(), folder, prefix, reach, found)
  found
}

// Returns what the paths in a folder start with, if the folder exists.
fn PathIndex.prefix_of(self, folder: Str) -> Text fails Refusal {
  claim succeeds == (@kind_of(folder) == :folder)
  claim if succeeds {
    is_storable(result) and result == if folder == "/" { "/" } else { folder + "/" }
  }

  @check_folder(folder)
  proof {
    if folder != "/" { valid_path_can_be_stored(folder) }
  }

  paths.contents_prefix(folder)
}

// Makes a folder, and any that are missing above it. It's fine if the folder is already there.
pub fn PathIndex.make_folders(edit self, path: Str) fails Refusal {
  spec is_blocked = any above: Key {
    lies_within(path, above.bytes) and (old self).entry(above.bytes) is some(:file(_))
  }

  claim succeeds == (paths.is_valid(path) and not is_blocked)
  claim if fails { identical(self, old self) }
  claim if succeeds {
    every other: Text {
      @entry(other) == if lies_within(path, other) { :folder } else { (old self).entry(other) }
    }
  }

  spec was = @tree.items()
  if @kind(path) == :folder { return }

  check_spelling(path)
  var missing = List<Str>(), nearest = path
  while @kind(nearest) is none {
    invariant nearest == paths.root or (is_spelled(nearest) and lies_within(path, nearest))
    invariant nearest == (missing.last().map(last => paths.parent_of(last)) else path)
    invariant missing.size == 0 or missing[0] == path
    invariant every at in 0..missing.size {
      is_spelled(missing[at])
        and lookup(was, missing[at]) is none
        and (at == 0 or missing[at] == paths.parent_of(missing[at - 1]))
    }

    proof paths.parent_is_nearest(nearest)
    missing.push(nearest)
    nearest = paths.parent(nearest)
  }

  @check_folder(nearest)
  for at, folder in reverse missing {
    spec made = if at == missing.size { nearest } else { missing[at] }

    invariant is_sound(@tree.items()) and @tree.items().size == @size + missing.size - at
    invariant has_folders_to(was, @tree.items(), made)

    spec before = @tree.items()
    proof valid_path_can_be_stored(folder)
    _ = @tree.put(folder, :folder)
    proof folder_is_made(was, before, @tree.items(), folder)
  }

  @size += missing.size
}

// Stores a file in a folder that exists. If it replaces a file, it returns that file's record.
pub fn PathIndex.put(edit self, path: Str, take record: T) -> ignorable T? fails Refusal {
  spec has_folder = (old self).kind_of(paths.parent_of(path)) == :folder

  claim succeeds == (paths.is_valid(path) and has_folder and (old self).kind_of(path) != :folder)
  claim if fails { identical(self, old self) }
  claim if succeeds {
    result == (old self).record_of(path) and @record_of(path) == some(record)
  }

  claim every other: Text { other == path or @entry(other) == (old self).entry(other) }

  spot = @seek(path)
  @check_place(path, spot)
  if @kind_at(path, spot) == :folder { fail Refusal { reason: :not_a_file, path } }

  spec (was, entry) = (@tree.items(), Entry<T>.file(record))
  proof parent_gives_a_place(was, path)
  proof valid_path_can_be_stored(path)
  before = @tree.put_at(spot, path, :file(record))
  proof one_change_is_sound(was, @tree.items(), path, some(entry))
  if take before is some(:file(replaced)) { return replaced }
  @size += 1
  none
}

// Removes a file, and returns its record.
pub fn PathIndex.remove_file(edit self, path: Str) -> ignorable T fails Refusal {
  claim succeeds == ((old self).kind_of(path) == :file)
  claim if fails { identical(self, old self) }
  claim if succeeds {
    (old self).record_of(path) == some(result) and @entry(path) is none
  }

  claim every other: Text { other == path or @entry(other) == (old self).entry(other) }

  spot = @seek(path)
  kind = @kind_at(path, spot) else fail absence_of(path)
  if kind != :file { fail Refusal { reason: :not_a_file, path } }

  spec was = @tree.items()
  :file(record) = take @tree.remove_at(spot, path) else panic("the file was just found")
  proof one_change_is_sound(was, @tree.items(), path, none)
  @size -= 1
  record
}

// Removes a folder and everything beneath it.
pub fn PathIndex.remove_tree(edit self, folder: Str) fails Refusal {
  claim succeeds == ((old self).kind_of(folder) == :folder and folder != "/")
  claim if fails { identical(self, old self) }
  claim if succeeds {
    every path: Text {
      @entry(path) == if lies_within(path, folder) { none } else { (old self).entry(path) }
    }
  }

  @check_folder(folder)
  if folder == paths.root { fail Refusal { reason: :is_root, path: folder } }

  spec was = @tree.items()
  proof valid_path_can_be_stored(folder)
  _ = @tree.remove(folder)
  removed = 1 + @tree.cut(paths.contents_prefix(folder)).count_keys()
  proof removal_is_sound(was, @tree.items(), folder)
  @size -= removed
}

// Moves a file, or a folder with everything beneath it, in a time that doesn't depend on how much
// that is. Nothing may be at `to` yet, and its parent has to be a folder. Renaming something to its
// own path does nothing.
pub fn PathIndex.rename(edit self, from: Str, to: Str) fails Refusal {
  claim if paths.lies_beneath(to, from) { fails }
  claim if fails or from == to { identical(self, old self) }
  claim succeeds == (old self).can_rename(from, to)
  claim @size == old @size
  claim if succeeds and from != to {
    every path: Text {
      @entry(path)
        == if lies_within(path, to) {
          (old self).entry(moved(path, to, from))
        } else if lies_within(path, from) {
          none
        } else {
          (old self).entry(path)
        }
    }
  }

  // No file is lost, since a rename replaces nothing.
  claim if succeeds and from != to {
    every path: Text {
      if lies_within(path, to) { (old self).entry(path) is none }
    }
  }

  spec was = @tree.items()
  proof stored_path_has_a_place(was, from)
  (source, target) = (@seek(from), @seek(to))
  if not exists_at(from, source) { fail absence_of(from) }
  if from == to { return }
  check_not_inside(from, to)
  @check_place(to, target)
  if @kind_at(to, target) is not none { fail Refusal { reason: :exists, path: to } }

  proof parent_gives_a_place(was, to)
  proof move_can_start(was, from, to)
  detached = detach(edit @tree, from, source)
  spec (part, rest) = (detached, @tree.items())
  attach(edit @tree, to, detached)
  proof move_is_a_trade(was, rest, @tree.items(), from, to, part.entry, part.items())
  proof trade_is_sound(was, @tree.items(), from, to)
}

spec fn PathIndex.can_rename(self, from: Str, to: Str) -> Bool {
  is_free = @kind_of(to) is none and @kind_of(paths.parent_of(to)) == :folder
  @kind_of(from) is not none
    and paths.is_valid(to)
    and (from == to or (is_free and not paths.lies_beneath(to, from)))
}

// Has two files or folders trade places, as when a new site tree takes over from the live one. It
// costs as much as two renames.
pub fn PathIndex.exchange(edit self, first: Str, second: Str) fails Refusal {
  spec are_nested = paths.lies_beneath(first, second) or paths.lies_beneath(second, first)
  spec both_exist = (old self).kind_of(first) is not none and (old self).kind_of(second) is not none

  claim succeeds == (both_exist and not are_nested)
  claim if fails or first == second { identical(self, old self) }
  claim @size == old @size
  claim if succeeds and first != second {
    every path: Text {
      @entry(path) == (old self).entry(traded(path, first, second))
    }
  }

  if @kind(first) is none { fail absence_of(first) }
  if @kind(second) is none { fail absence_of(second) }
  if first == second { return }
  check_not_inside(first, second)
  check_not_inside(second, first)

  spec was = @tree.items()
  trade(edit @tree, first, second)
  proof trade_is_sound(was, @tree.items(), first, second)
}

fn trade<T: Owned>(edit tree: Tree<Entry<T>>, first: Str, second: Str) {
  proved require can_detach(tree.items(), first) and can_detach(tree.items(), second)
  proved require not lies_within(first, second) and not lies_within(second, first)
  claim is_traded((old tree).items(), tree.items(), first, second)
  claim tree.items().size == (old tree).items().size

  proof valid_path_can_be_stored(first)
  proof valid_path_can_be_stored(second)
  prove every key: Key {
    not (lies_within(key.bytes, first) and lies_within(key.bytes, second))
  }

  from_first = detach(edit tree, first, tree.seek(first))
  from_second = detach(edit tree, second, tree.seek(second))
  attach(edit tree, first, from_second)
  attach(edit tree, second, from_first)
  prove every key: Key {
    lookup(tree.items(), key.bytes) == lookup((old tree).items(), traded(key.bytes, first, second))
  } by {
    paths_are_apart(key.bytes, first, second)
  }
}

// A folder's own key isn't next to those beneath it, since "/a.txt" sorts between "/a" and "/a/b".
// So the two are moved separately.
type Detached<T: Owned> { entry: Entry<T>, contents: Tree<Entry<T>>? }

spec fn Detached.items(self) -> [Item<Entry<T>>] {
  if @contents is some(tree) { tree.items() } else { [] }
}

fn detach<T: Owned>(edit tree: Tree<Entry<T>>, path: Str, spot: Spot) -> Detached<T> {
  proved require tree.has_spot(spot) and spot.key == path and can_detach(tree.items(), path)
  claim is_joined((old tree).items(), path, result.entry, result.items(), tree.items())

  proof valid_path_can_be_stored(path)
  entry = tree.remove_at(spot, path)
  contents = if entry is :folder { tree.cut(paths.contents_prefix(path)) } else { none }
  Detached { entry, contents }
}

fn attach<T: Owned>(edit tree: Tree<Entry<T>>, path: Str, take detached: Detached<T>) {
  proved require is_spelled(path) and is_vacant(tree.items(), path)
  claim is_joined(tree.items(), path, detached.entry, detached.items(), (old tree).items())

  proof valid_path_can_be_stored(path)
  Detached { entry, contents } = take detached
  if take contents is some(scion) { tree.graft(paths.contents_prefix(path), scion) }
  _ = tree.put(path, entry)
}

// Finds where a path is, or would go. A change asks its questions of that spot and then acts on it,
// so that one descent does for both.
inline fn PathIndex.seek(self, path: Str) -> Spot {
  claim @has_spot(path, result) and not path.bytes.has(0xff)

  proof paths.text_can_be_sought(path)
  @tree.seek(path)
}

spec fn PathIndex.has_spot(self, path: [u8], spot: Spot) -> Bool {
  @tree.has_spot(spot)
    and spot.key == path
    and spot.is_found == (lookup(@tree.items(), path) is not none)
    and if spot.has_neighbor { has_key_with(@tree.items(), folder_of(path)) }
}

// A quick test that a path is valid and its parent is a folder, which may miss a folder's first
// entry. Every stored path is valid and in a folder, so a neighbor vouches for all but the last
// name.
fn PathIndex.is_in_a_folder(self, path: Str, spot: Spot) -> Bool {
  proved require @has_spot(path, spot)
  claim if result {
    is_spelled(path) and @entry(paths.parent_of(path)) is some(:folder)
  }

  if not (spot.has_neighbor and paths.ends_in_a_name(path)) { return false }
  proof neighbor_gives_a_place(@tree.items(), path)
  true
}

fn PathIndex.kind_at(self, path: Str, spot: Spot) -> Kind? {
  proved require @has_spot(path, spot)
  claim result == @kind_of(path)

  if path == paths.root { :folder } else { (try @tree.value_at(spot)).kind() }
}

// This is quicker than `kind_at`, which reads the entry. The root exists without being stored.
fn exists_at(path: Str, spot: Spot) -> Bool { spot.is_found or path == paths.root }

// Refuses a path that's badly spelled, or whose parent isn't a folder.
inline fn PathIndex.check_place(self, path: Str, spot: Spot) fails Refusal {
  proved require @has_spot(path, spot)
  claim succeeds == (paths.is_valid(path) and @kind_of(paths.parent_of(path)) == :folder)

  // This nearly always saves reading the whole path, and a second descent to its parent.
  if @is_in_a_folder(path, spot) { return }
  check_spelling(path)
  @check_folder(paths.parent(path))
}

fn check_not_inside(from: Str, to: Str) fails Refusal {
  if not paths.is_beneath(to, from) { return }

  // "/a/../b" only looks as if it were inside "/a", so it's refused for its spelling.
  check_spelling(to)
  fail Refusal { reason: :inside_itself, path: from }
}

fn check_spelling(path: Str) fails Refusal {
  if not paths.is_valid(path) { fail Refusal { reason: :bad_path, path } }
}

fn PathIndex.check_folder(self, path: Str) fails Refusal {
  kind = @kind(path) else fail absence_of(path)
  if kind != :folder { fail Refusal { reason: :not_a_folder, path } }
}

// Says why nothing was found at a path. Only valid paths are stored, so one that's found doesn't
// need its spelling checked.
fn absence_of(path: Str) -> Refusal {
  Refusal { reason: if paths.is_valid(path) { :missing } else { :bad_path }, path }
}

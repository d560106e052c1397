// A file index that's keyed by whole path. A file opens in one search however deep it is, and a
// folder is renamed by cutting its range out of the tree and grafting it in elsewhere.
//
// A path starts with "/", and has single slashes between its names. A name can be any text without
// a slash or a NUL, apart from "", "." and "..". The root folder, "/", always exists.

pub module

import ./paths
import ./tree/tree { Fill, Shape, Spot, Tree }

// T is what's kept for each file, such as its contents or where they're stored. Nothing here asks
// for `T: Copy`, so no record can be copied.
pub type PathIndex<T: Owned> {
  tree: Tree<Entry<T>>,
  pub readonly size: Size,  // The number of files and folders, not counting the root.
}

pub type Entry<T: Owned> = folder | file(T)
pub type Kind = folder | file

// A call that fails with this has changed nothing. `path` is the one that `reason` is about.
pub data Refusal { reason: Reason, path: Text }

pub table Reason | message: Str {
  bad_path       | "isn't a valid path"
  missing        | "doesn't exist"
  not_a_folder   | "isn't a folder"
  not_a_file     | "isn't a file"
  exists         | "already exists"
  inside_itself  | "can't move inside itself"
  is_root        | "is the root, which has to stay"
}

Refusal is Shown {
  fn text(self) -> Text { "{@path} {@reason.message}" }
}

// Large leaves keep the branches few enough to stay in the processor's cache.
const shape = Shape {
  leaves: Fill { least: 128, most: 512 },
  branches: Fill { least: 16, most: 128 },
}

pub fn PathIndex.new() -> PathIndex<T> { PathIndex { tree: Tree.new(shape), size: 0 } }

// Returns a file's record. It's none for a folder, and for a path that isn't valid.
pub fn PathIndex.open(self, path: Str) -> read T? {
  from self

  claim Tree.get.calls.size == 1
  claim never allocates

  match try @tree.get(path) {
    :file(record) => record
    :folder => none
  }
}

// Says what's at a path, if anything is.
pub fn PathIndex.kind(self, path: Str) -> Kind? {
  if path == paths.root { :folder } else { (try @tree.get(path)).kind() }
}

pub fn Entry.kind(self) -> Kind {
  match self {
    :folder => :folder
    :file(_) => :file
  }
}

// Returns every path beneath a folder, at any depth, in byte order.
pub fn PathIndex.list(self, folder: Str) -> List<Text> fails Refusal {
  var found = List<Text>()
  @walk(folder, (path, _) => found.push(path))
  found
}

// Visits the paths that `list` would return, without collecting them. It stops if `visit` fails.
pub fn PathIndex.walk<T: Owned, E>(self, folder: Str, visit: fn(Str, Entry<T>) fails E)
    fails E | Refusal {
  @check_kind(folder, :folder)
  @tree.scan(paths.contents_prefix(folder), :deep, (key, entry) => visit(path_of(key), entry))
}

// Returns the paths that are directly in a folder, in byte order. It skips over what's deeper, so
// its time depends on how many it returns.
pub fn PathIndex.children(self, folder: Str) -> List<Text> fails Refusal {
  @check_kind(folder, :folder)
  var found = List<Text>()
  @tree.scan(paths.contents_prefix(folder), :shallow, (key, _) => found.push(path_of(key)))
  found
}

// Makes a folder, and any that are missing above it. It's fine if the folder is already there.
pub fn PathIndex.make_folders(edit self, path: Str) fails Refusal {
  claim if fails { identical(self, old self) }

  if @kind(path) == :folder { return }

  check_spelling(path)
  var missing = List<Str>(), nearest = path
  while @kind(nearest) is none {
    missing.push(nearest)
    nearest = paths.parent(nearest)
  }

  @check_kind(nearest, :folder)
  for folder in reverse missing { _ = @tree.put(folder, :folder) }
  @size += missing.size
}

// Stores a file in a folder that exists. If it replaces a file, it returns that file's record.
pub fn PathIndex.put(edit self, path: Str, take record: T) -> ignorable T? fails Refusal {
  spec has_folder = (old self).kind(paths.parent(path)) == :folder

  tested claim succeeds
    == (paths.is_valid(path) and has_folder and (old self).kind(path) != :folder)
  claim if fails { identical(self, old self) }

  spot = @tree.seek(path)
  if not is_in_a_folder(path, spot) {
    check_spelling(path)
    @check_kind(paths.parent(path), :folder)
  }

  if @kind_at(path, spot) == :folder { fail Refusal { reason: :not_a_file, path } }

  if take @tree.put_at(spot, path, :file(record)) is some(:file(replaced)) { return replaced }
  @size += 1
  none
}

// Removes a file, and returns its record.
pub fn PathIndex.remove_file(edit self, path: Str) -> ignorable T fails Refusal {
  tested claim succeeds == ((old self).kind(path) == :file)
  claim if fails { identical(self, old self) }

  spot = @tree.seek(path)
  if @kind_at(path, spot) != :file { @check_kind(path, :file) }
  :file(record) = take @tree.remove_at(spot, path) else panic("the file was just found")
  @size -= 1
  record
}

// Removes a folder and everything beneath it.
pub fn PathIndex.remove_tree(edit self, folder: Str) fails Refusal {
  claim succeeds == ((old self).kind(folder) == :folder and folder != "/")
  claim if fails { identical(self, old self) }

  @check_kind(folder, :folder)
  if folder == paths.root { fail Refusal { reason: :is_root, path: folder } }

  _ = @tree.remove(folder)
  @size -= 1 + @tree.cut(paths.contents_prefix(folder)).count_keys()
}

// Moves a file, or a folder with everything beneath it, in a time that doesn't depend on how much
// that is. Nothing may be at `to` yet, and its parent has to be a folder. Renaming something to its
// own path does nothing.
pub fn PathIndex.rename(edit self, from: Str, to: Str) fails Refusal {
  claim if paths.lies_beneath(to, from) { fails }
  claim if fails or from == to { identical(self, old self) }
  tested claim succeeds == (old self).can_rename(from, to)

  (source, target) = (@tree.seek(from), @tree.seek(to))
  if not source.is_found { _ = @existing_kind(from) }
  is_placed = is_in_a_folder(to, target)
  if not is_placed { check_spelling(to) }
  if from == to { return }
  check_not_inside(from, to)
  if not is_placed { @check_kind(paths.parent(to), :folder) }
  if @kind_at(to, target) is not none { fail Refusal { reason: :exists, path: to } }

  @attach(to, @detach(from, source))
}

spec fn PathIndex.can_rename(self, from: Str, to: Str) -> Bool {
  is_free = @kind(to) is none and @kind(paths.parent(to)) == :folder
  @kind(from) is not none
    and paths.is_valid(to)
    and (from == to or (is_free and not paths.lies_beneath(to, from)))
}

// Has two files or folders trade places, as when a new site tree takes over from the live one. It
// costs as much as two renames.
pub fn PathIndex.exchange(edit self, first: Str, second: Str) fails Refusal {
  spec are_nested = paths.lies_beneath(first, second) or paths.lies_beneath(second, first)
  spec both_exist = (old self).kind(first) is not none and (old self).kind(second) is not none

  claim succeeds == (both_exist and not are_nested)
  claim if fails or first == second { identical(self, old self) }

  _ = @existing_kind(first)
  _ = @existing_kind(second)
  if first == second { return }
  check_not_inside(first, second)
  check_not_inside(second, first)

  from_first = @detach(first, @tree.seek(first))
  @attach(first, @detach(second, @tree.seek(second)))
  @attach(second, from_first)
}

// A folder's own key isn't next to those beneath it, since "/a.txt" sorts between "/a" and "/a/b".
// So the two are moved separately.
type Detached<T: Owned> { entry: Entry<T>, contents: Tree<Entry<T>>? }

fn PathIndex.detach(edit self, path: Str, spot: Spot) -> Detached<T> {
  entry = @tree.remove_at(spot, path)
  contents = if entry is :folder { @tree.cut(paths.contents_prefix(path)) } else { none }
  Detached { entry, contents }
}

fn PathIndex.attach(edit self, path: Str, take detached: Detached<T>) {
  Detached { entry, contents } = take detached
  if take contents is some(scion) { @tree.graft(paths.contents_prefix(path), scion) }
  _ = @tree.put(path, entry)
}

// A quick test that a path is valid and its parent is a folder, which may miss a folder's first
// entry. Every stored path is valid and in a folder, so a neighbor vouches for all but the last
// name.
fn is_in_a_folder(path: Str, spot: Spot) -> Bool {
  spot.has_neighbor and paths.ends_in_a_name(path)
}

fn PathIndex.kind_at(self, path: Str, spot: Spot) -> Kind? {
  if path == paths.root { :folder } else { (try @tree.value_at(spot)).kind() }
}

fn check_not_inside(from: Str, to: Str) fails Refusal {
  if paths.is_beneath(to, from) { fail Refusal { reason: :inside_itself, path: from } }
}

fn path_of(key: [u8]) -> Str {
  key.utf8() else panic("every key was put together from text")
}

fn check_spelling(path: Str) fails Refusal {
  if not paths.is_valid(path) { fail Refusal { reason: :bad_path, path } }
}

// Only valid paths are stored, so a path that's found doesn't need its spelling checked.
fn PathIndex.existing_kind(self, path: Str) -> Kind fails Refusal {
  @kind(path) else {
    check_spelling(path)
    fail Refusal { reason: :missing, path }
  }
}

fn PathIndex.check_kind(self, path: Str, wanted: Kind) fails Refusal {
  if @existing_kind(path) != wanted {
    fail Refusal { reason: if wanted == :folder { :not_a_folder } else { :not_a_file }, path }
  }
}

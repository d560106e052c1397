// Why each change leaves everything in a folder that exists.

part of pathindex

// Whether all the folders above a path exist.
spec fn has_folders<T: Owned>(items: [Item<Entry<T>>], path: [u8]) -> Bool {
  every folder: Key {
    if encloses(folder.bytes, path) { lookup(items, folder.bytes) is some(:folder) }
  }
}

// Whether a path is valid, and could be stored without another folder being made.
spec fn has_a_place<T: Owned>(items: [Item<Entry<T>>], path: [u8]) -> Bool {
  is_spelled(path) and has_folders(items, path)
}

proof fn valid_path_can_be_stored(path: Str) {
  require is_spelled(path)
  claim is_storable(path) and is_storable(path + "/") and path != paths.root

  paths.text_can_be_sought(path)
  paths.path_has_no_nul(path)
}

proof fn stored_path_has_a_place<T: Owned>(items: [Item<Entry<T>>], path: [u8]) {
  require is_sound(items)
  claim if lookup(items, path) is not none { has_a_place(items, path) and path != paths.root }
}

proof fn parent_gives_a_place<T: Owned>(items: [Item<Entry<T>>], path: [u8]) {
  require is_sound(items), is_spelled(path)
  claim has_folders(items, path) == (entry_in(items, paths.parent_of(path)) is some(:folder))
}

// This is what the quick check of a parent relies on.
proof fn neighbor_gives_a_place<T: Owned>(items: [Item<Entry<T>>], path: [u8]) {
  require is_sound(items), has_key_with(items, folder_of(path))
  require path.find_last('/') is some(slash) and paths.is_a_name(path[slash + 1..])
  claim has_a_place(items, path)

  slash = path.find_last('/') else 0
  if items.first_where(item => item.key.starts_with(folder_of(path))) is some(neighbor) {
    prove lookup(items, neighbor.key) is not none
    prove neighbor.key[..slash + 1] == path[..slash + 1]
    paths.spelling_parts(path, slash)
  }
}

proof fn one_change_is_sound<T: Owned>(
  before: [Item<Entry<T>>],
  after: [Item<Entry<T>>],
  path: [u8],
  entry: Entry<T>?,
) {
  require is_sound(before), sets(before, after, path, entry), has_a_place(before, path)
  require lookup(before, path) is not some(:folder)
  claim is_sound(after)
}

// Whether `whole` has what `rest` has, and an entry at `path` with `contents` beneath it.
spec fn is_joined<T: Owned>(
  whole: [Item<Entry<T>>],
  path: [u8],
  entry: Entry<T>,
  contents: [Item<Entry<T>>],
  rest: [Item<Entry<T>>],
) -> Bool {
  whole.size == rest.size + contents.size + 1 and every key: Key {
    if lies_within(key.bytes, path) {
      lookup(rest, key.bytes) is none
        and lookup(whole, key.bytes)
          == if key.bytes == path {
            some(entry)
          } else {
            lookup(contents, key.bytes[path.size + 1..])
          }
    } else {
      lookup(whole, key.bytes) == lookup(rest, key.bytes)
    }
  }
}

spec fn is_vacant<T: Owned>(items: [Item<Entry<T>>], path: [u8]) -> Bool {
  every key: Key {
    if lies_within(key.bytes, path) { lookup(items, key.bytes) is none }
  }
}

proof fn removal_is_sound<T: Owned>(before: [Item<Entry<T>>], after: [Item<Entry<T>>], path: [u8]) {
  require is_sound(before), path.size > 0
  require every key: Key {
    lookup(after, key.bytes)
      == if lies_within(key.bytes, path) { none } else { lookup(before, key.bytes) }
  }

  claim is_sound(after)
}

// Whether `after` is `before`, with all that's at or beneath two paths having traded places.
spec fn is_traded<T: Owned>(
  before: [Item<Entry<T>>],
  after: [Item<Entry<T>>],
  a: [u8],
  b: [u8],
) -> Bool {
  every key: Key {
    lookup(after, key.bytes) == lookup(before, traded(key.bytes, a, b))
  }
}

proof fn trade_is_sound<T: Owned>(
  before: [Item<Entry<T>>],
  after: [Item<Entry<T>>],
  a: [u8],
  b: [u8],
) {
  require is_sound(before), has_a_place(before, a), has_a_place(before, b)
  require not lies_within(a, b), not lies_within(b, a), is_traded(before, after, a, b)
  claim is_sound(after)

  prove every key: Key { lookup(after, key.bytes) is none or is_spelled(key.bytes) } by {
    if lies_within(key.bytes, a) { paths.moved_path_is_spelled(key.bytes, a, b) }
  }

  prove every key: Key {
    every folder: Key {
      if lookup(after, key.bytes) is not none and encloses(folder.bytes, key.bytes) {
        lookup(after, folder.bytes) is some(:folder)
      }
    }
  } by {
    folder_follows_trade(key.bytes, folder.bytes, a, b)
  }
}

// A folder either moves with what's in it, or stays and is above one of the two paths.
proof fn folder_follows_trade(path: [u8], folder: [u8], a: [u8], b: [u8]) {
  require a.size > 0, b.size > 0, not lies_within(a, b), not lies_within(b, a)
  claim if encloses(folder, path) {
    encloses(traded(folder, a, b), traded(path, a, b))
      or (traded(folder, a, b) == folder and (encloses(folder, a) or encloses(folder, b)))
  }
}

proof fn paths_are_apart(path: [u8], a: [u8], b: [u8]) {
  require a.size > 0, b.size > 0, not lies_within(a, b), not lies_within(b, a)
  claim not (lies_within(path, a) and lies_within(path, b))
  claim if lies_within(path, a) {
    lies_within(moved(path, a, b), b) and (moved(path, a, b) == b) == (path == a)
  }

  claim if encloses(a, path) { moved(path, a, b)[b.size + 1..] == path[a.size + 1..] }
}

// Whether there's an entry at a path, with nothing beneath it unless it's a folder.
spec fn can_detach<T: Owned>(items: [Item<Entry<T>>], path: [u8]) -> Bool {
  is_spelled(path)
    and lookup(items, path) is some(entry)
    and (entry is :folder or has_nothing_with(items, path + "/"))
}

proof fn move_can_start<T: Owned>(items: [Item<Entry<T>>], from: [u8], to: [u8]) {
  require is_sound(items), is_spelled(to), from != to, not paths.lies_beneath(to, from)
  require entry_in(items, from) is not none
  claim can_detach(items, from) and has_a_place(items, from) and not lies_within(to, from)
  claim if lookup(items, to) is none { is_vacant(items, to) and not lies_within(from, to) }
}

proof fn move_is_a_trade<T: Owned>(
  before: [Item<Entry<T>>],
  rest: [Item<Entry<T>>],
  after: [Item<Entry<T>>],
  from: [u8],
  to: [u8],
  entry: Entry<T>,
  contents: [Item<Entry<T>>],
) {
  require is_spelled(from),
    is_spelled(to),
    not lies_within(from, to),
    not lies_within(to, from),
    is_vacant(before, to)
  require is_joined(before, from, entry, contents, rest),
    is_joined(after, to, entry, contents, rest)
  claim is_traded(before, after, from, to)
  claim every key: Key {
    lookup(after, key.bytes)
      == if lies_within(key.bytes, to) {
        lookup(before, moved(key.bytes, to, from))
      } else if lies_within(key.bytes, from) {
        none
      } else {
        lookup(before, key.bytes)
      }
  }
}

// Whether `after` is `before`, with a folder at `path` and at each path above it, where there was
// no file.
spec fn has_folders_to<T: Owned>(
  before: [Item<Entry<T>>],
  after: [Item<Entry<T>>],
  path: [u8],
) -> Bool {
  every key: Key {
    if path != paths.root and lies_within(path, key.bytes) {
      lookup(after, key.bytes) is some(:folder) and lookup(before, key.bytes) is not some(:file(_))
    } else {
      lookup(after, key.bytes) == lookup(before, key.bytes)
    }
  }
}

proof fn folder_is_made<T: Owned>(
  first: [Item<Entry<T>>],
  before: [Item<Entry<T>>],
  after: [Item<Entry<T>>],
  path: [u8],
) {
  require is_sound(before), is_spelled(path), lookup(first, path) is none
  require has_folders_to(first, before, paths.parent_of(path)), sets(before, after, path, :folder)
  claim is_sound(after) and has_folders_to(first, after, path) and after.size == before.size + 1

  paths.root_is_not_spelled()
}

spec fn is_in_reach(path: [u8], folder: [u8], reach: Reach) -> Bool {
  if reach is :deep {
    paths.lies_beneath(path, folder)
  } else {
    path != paths.root and paths.parent_of(path) == folder
  }
}

proof fn prefix_gives_reach(path: [u8], folder: [u8], prefix: [u8], reach: Reach) {
  require is_spelled(path),
    folder.size > 0,
    prefix == if folder == "/" { "/" } else { folder + "/" }
  claim tree.is_wanted(path, prefix, reach) == is_in_reach(path, folder, reach)
}

proof fn listing_is_exact<T: Owned>(
  items: [Item<Entry<T>>],
  folder: [u8],
  prefix: [u8],
  reach: Reach,
  found: [Text],
) {
  require is_sound(items), lie_in(items, all_keys()), entry_in(items, folder) is some(:folder)
  require prefix == if folder == "/" { "/" } else { folder + "/" }
  require listings.are_keys_of(found, tree.wanted(items, prefix, reach))
  claim is_rising(found)
  claim every path: Text {
    found.has(path) == (entry_in(items, path) is not none and is_in_reach(path, folder, reach))
  }

  stored_path_has_a_place(items, folder)
  tree.wanted_are_exact(items, prefix, reach)
  prove every path: Text {
    found.has(path) == (entry_in(items, path) is not none and is_in_reach(path, folder, reach))
  } by {
    if lookup(items, path) is not none { prefix_gives_reach(path, folder, prefix, reach) }
  }
}

proof fn root_has_everything<T: Owned>(items: [Item<Entry<T>>]) {
  require is_sound(items)
  claim tree.wanted(items, "/", :deep) == items

  prove every item in items { tree.is_wanted(item.key, "/", :deep) } by {
    stored_path_has_a_place(items, item.key)
  }
}

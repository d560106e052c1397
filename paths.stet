// The rules about paths: how one is spelled, and what it means to be beneath a folder.

must not panic

part proofs/paths

import ./proofs/order { Key }

pub const root = "/"

// Each place has just one spelling, so that paths can be compared as bytes. Otherwise "/a/../b/c"
// would be inside "/b" without looking like it.
pub fn is_valid(path: Str) -> Bool {
  claim result == (path == root or is_spelled(path))

  if path == root { return true }
  names = path.strip_prefix("/") else return false
  names.split('/').all(is_name)
}

// Whether a path has a slash, and a valid name after the last one.
pub fn ends_in_a_name(path: Str) -> Bool {
  claim result == (path.bytes.find_last('/') is some(slash) and is_a_name(path.bytes[slash + 1..]))

  path.cut_last('/').1 is some(name) and is_name(name)
}

fn is_name(name: Str) -> Bool {
  claim result == is_a_name(name)

  name != "" and name != "." and name != ".." and not name.has(0)
}

// Returns the folder that holds a valid path. The root is its own parent.
pub fn parent(path: Str) -> Str {
  claim if path.has('/') { result == parent_of(path) }

  (folder, _) = path.cut_last('/')
  if folder.is_empty() { root } else { folder }
}

// Whether `path` is somewhere inside `folder`, at any depth. No folder is beneath itself.
pub fn is_beneath(path: Str, folder: Str) -> Bool {
  claim result == lies_beneath(path, folder)

  rest = path.bytes.strip_prefix(folder) else return false
  not rest.is_empty() and (folder == root or rest[0] == '/')
}

// Returns what every path beneath a folder starts with. The slash is what keeps out its siblings.
pub fn contents_prefix(folder: Str) -> Text {
  claim result == if folder == root { root } else { folder + "/" }
  claim every path: Text {
    lies_beneath(path, folder) == (path.bytes.starts_with(result) and path != folder)
  }

  if folder == root { root } else { "{folder}/" }
}

// The claims' own definition of "beneath".
pub spec fn lies_beneath(path: [u8], folder: [u8]) -> Bool {
  if folder == ['/'] {
    path.size > 1 and path[0] == '/'
  } else {
    path.size > folder.size and path[..folder.size] == folder and path[folder.size] == '/'
  }
}

// Whether a folder other than the root has a path somewhere inside it.
pub spec fn encloses(folder: [u8], path: [u8]) -> Bool {
  0 < folder.size < path.size and path[..folder.size] == folder and path[folder.size] == '/'
}

// Whether a path is `top`, or is inside it. `top` can't be the root.
pub spec fn lies_within(path: [u8], top: [u8]) -> Bool { path == top or encloses(top, path) }

// Whether a path is valid, and isn't the root.
pub spec fn is_spelled(path: [u8]) -> Bool {
  path.size > 0 and path[0] == '/' and are_names(path[1..])
}

pub spec fn are_names(names: [u8]) -> Bool {
  opaque
  every name in names.parts('/') { is_a_name(name) }
}

pub spec fn is_a_name(name: [u8]) -> Bool {
  name != "" and name != "." and name != ".." and not name.has(0)
}

pub spec fn parent_of(path: [u8]) -> [u8] {
  if path.find_last('/') is some(slash) and slash > 0 { path[..slash] } else { root }
}

// Where a path that's within `from` goes when that's renamed.
pub spec fn moved(path: [u8], from: [u8], to: [u8]) -> [u8] {
  to + path[min(from.size, path.size)..]
}

// Where a path goes when two others trade places.
pub spec fn traded(path: [u8], a: [u8], b: [u8]) -> [u8] {
  if lies_within(path, a) {
    moved(path, a, b)
  } else if lies_within(path, b) {
    moved(path, b, a)
  } else {
    path
  }
}

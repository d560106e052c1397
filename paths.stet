// The rules about paths: how one is spelled, and what it means to be beneath a folder.

must not panic

pub const root = "/"

// Each place has just one spelling, so that paths can be compared as bytes. Otherwise "/a/../b/c"
// would be inside "/b" without looking like it.
pub fn is_valid(path: Str) -> Bool {
  if path == root { return true }
  names = path.strip_prefix("/") else return false
  names.split('/').all(is_name)
}

// Whether a path has a slash, and a valid name after the last one.
pub fn ends_in_a_name(path: Str) -> Bool { path.cut_last('/').1 is some(name) and is_name(name) }

fn is_name(name: Str) -> Bool {
  name != "" and name != "." and name != ".." and not name.has(0)
}

// Returns the folder that holds a valid path. The root is its own parent.
pub fn parent(path: Str) -> Str {
  (folder, _) = path.cut_last('/')
  if folder.is_empty() { root } else { folder }
}

// Whether `path` is somewhere inside `folder`, at any depth. No folder is beneath itself.
pub fn is_beneath(path: Str, folder: Str) -> Bool {
  claim result == lies_beneath(path, folder)

  rest = path.bytes.strip_prefix(folder) else return false
  not rest.is_empty() and (folder == root or rest[0] == '/')
}

// Returns what every path beneath a folder starts with. The slash is what keeps out its siblings.
pub fn contents_prefix(folder: Str) -> Text {
  claim every path: Text {
    lies_beneath(path, folder) == (path.bytes.starts_with(result) and path != folder)
  }

  if folder == root { root } else { "{folder}/" }
}

// The claims' own definition of "beneath".
pub spec fn lies_beneath(path: [u8], folder: [u8]) -> Bool {
  if folder == ['/'] {
    path.size > 1 and path[0] == '/'
  } else {
    path.size > folder.size and path[..folder.size] == folder and path[folder.size] == '/'
  }
}

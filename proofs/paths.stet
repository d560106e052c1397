// Why a path that's put together from valid parts is valid.

part of paths

pub proof fn text_can_be_sought(text: Str) {
  claim not text.bytes.has(0xff)

  prove is_utf8(text)
}

proof fn names_have_no_nul(names: [u8]) {
  require are_names(names)
  decreases names.size
  claim not names.has(0)

  end = names.find_or_end('/')
  if end < names.size { names_have_no_nul(names[end + 1..]) }
}

pub proof fn path_has_no_nul(path: [u8]) {
  require is_spelled(path)
  claim not path.has(0)

  names_have_no_nul(path[1..])
}

// A path is spelled rightly if what's on each side of one of its slashes is.
pub proof fn spelling_parts(path: [u8], slash: Int) {
  require 0 <= slash < path.size, path[slash] == '/'
  claim is_spelled(path)
    == ((slash == 0 or is_spelled(path[..slash])) and are_names(path[slash + 1..]))

  if slash > 0 {
    prove path[1..] == path[1..slash] + ['/'] + path[slash + 1..]
  }
}

pub proof fn parent_is_nearest(path: [u8]) {
  require is_spelled(path)

  spec parent = parent_of(path)

  claim lies_beneath(path, parent) and (parent == root or is_spelled(parent))
  claim every folder: Key {
    encloses(folder.bytes, path)
      == (parent != root and lies_within(parent, folder.bytes) and folder.bytes.size > 0)
  }

  slash = path.find_last('/') else 0
  spelling_parts(path, slash)
}

pub proof fn root_is_not_spelled() { claim not is_spelled(root) }

pub proof fn moved_path_is_spelled(path: [u8], from: [u8], to: [u8]) {
  require is_spelled(from), is_spelled(to), lies_within(path, from)
  claim is_spelled(moved(path, from, to)) == is_spelled(path)

  if path != from {
    spelling_parts(path, from.size)
    spelling_parts(moved(path, from, to), to.size)
  }
}

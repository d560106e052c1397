// Makes an index whose files each hold the path that they were first given.
fn index_of(files: [Str]) -> PathIndex<Text> {
  var index = PathIndex<Text>.new()
  for path in files {
    index.make_folders(paths.parent(path))
    index.put(path, path)
  }

  index
}

test "a file a dozen folders deep is put, opened, replaced and removed" {
  path = "/a/b/c/d/e/f/g/h/i/j/k/l/índice.html"
  var index = index_of([path])
  expect index.size == 13 and index.open(path) == path and index.kind(path) == :file
  expect index.open("/a/b") is none and index.kind("/a/b") == :folder
  expect index.put(path, "new") == path
  expect index.remove_file(path) == "new"
  expect index.size == 12 and index.open(path) is none and index.kind(path) is none
}

test "a path that's spelled another way finds nothing, and is refused" {
  var index = index_of(["/a/b"])
  path = each("", "a/b", "/a/", "/a/b/", "//a/b", "/a//b", "/a/./b", "/a/../a/b", "/a/b\0")
  refusal = Refusal { reason: :bad_path, path }
  expect index.open(path) is none and index.kind(path) is none
  expect index.put(path, "x") fails refusal
  expect index.make_folders(path) fails refusal
  expect index.remove_file(path) fails refusal
  expect index.remove_tree(path) fails refusal
}

test "a refusal names the path that's at fault" {
  var index = index_of(["/a/b"])
  expect index.put("/c/d", "x") fails Refusal { reason: :missing, path: "/c" }
  expect index.put("/a/b/c", "x") fails Refusal { reason: :not_a_folder, path: "/a/b" }
  expect index.put("/a", "x") fails Refusal { reason: :not_a_file, path: "/a" }
  expect index.put("/", "x") fails Refusal { reason: :not_a_file, path: "/" }
  expect index.make_folders("/a/b/c/d") fails Refusal { reason: :not_a_folder, path: "/a/b" }
  expect index.remove_file("/a") fails Refusal { reason: :not_a_file, path: "/a" }
  expect index.remove_tree("/a/b") fails Refusal { reason: :not_a_folder, path: "/a/b" }
  expect index.remove_tree("/") fails Refusal { reason: :is_root, path: "/" }
  expect "{Refusal { reason: :missing, path: "/c" }}" == "/c doesn't exist"
}

test "removing a tree spares the siblings whose names start the same way" {
  siblings: List<Str> = ["/site.bak/a", "/site0", "/site2/a", "/sit/a"]
  var index = index_of(siblings + ["/site/a", "/site/b/c"])
  index.remove_tree("/site")
  expect index.size == 7 and index.kind("/site") is none and index.open("/site/b/c") is none
  expect siblings.all(path => index.open(path) == path)
}

// The dash and the dot sort before a slash, and the zero comes right after it.
const lookalikes: List<Str> = [
  "/site/z", "/site/a/b", "/site/a.txt", "/site-1/a", "/site0/a", "/sit",
]

test "a listing has just what's beneath its folder, in byte order" {
  index = index_of(lookalikes)
  expect index.list("/site") == ["/site/a", "/site/a.txt", "/site/a/b", "/site/z"]
  expect index.list("/").size == index.size and index.list("/").is_sorted()
  expect index.list("/sit") fails Refusal { reason: :not_a_folder, .. }
  expect index.list("/si") fails Refusal { reason: :missing, .. }
  expect index.list("/site/") fails Refusal { reason: :bad_path, .. }
  expect index_of([]).list("/").is_empty()
}

test "a folder's children leave out what's deeper" {
  index = index_of(lookalikes)
  expect index.children("/") == ["/sit", "/site", "/site-1", "/site0"]
  expect index.children("/site") == ["/site/a", "/site/a.txt", "/site/z"]
  expect index.children("/sit") fails Refusal { reason: :not_a_folder, .. }
}

data Found { record: Text }

test "a walk sees records, and stops at its closure's first failure" {
  index = index_of(lookalikes)
  expect index.walk("/site", (_, entry) => {
    if entry is :file(record) { fail Found { record } }
  }) fails Found { record: "/site/a.txt" }
}

test "a rename moves a folder's contents, and leaves its lookalikes" {
  var index = index_of(lookalikes)
  index.rename("/site", "/site0/old")
  expect index.list("/") == [
    "/sit", "/site-1", "/site-1/a", "/site0", "/site0/a", "/site0/old", "/site0/old/a",
    "/site0/old/a.txt", "/site0/old/a/b", "/site0/old/z",
  ]

  expect index.open("/site0/old/a/b") == "/site/a/b" and index.open("/site/a/b") is none
}

test "a folder can't move inside itself, but it can take a longer name" {
  var index = index_of(["/a/b/c"])
  before = index.list("/")
  inside = Refusal { reason: :inside_itself, path: "/a" }
  expect index.rename("/a", each("/a/new", "/a/b", "/a/b/new")) fails inside
  expect index.exchange("/a", "/a/b") fails inside
  expect index.exchange("/a/b/c", "/a") fails inside
  expect index.rename("/", "/new") fails Refusal { reason: :inside_itself, path: "/" }
  expect index.rename("/a", "//a/new") fails Refusal { reason: :bad_path, .. }
  index.rename("/a", "/a")
  expect index.list("/") == before

  index.rename("/a", "/ab")
  expect index.list("/") == ["/ab", "/ab/b", "/ab/b/c"]
}

test "a rename replaces nothing, and makes no folder" {
  var index = index_of(["/a/file", "/b/file"])
  index.make_folders("/empty")
  taken = each("/b", "/b/file", "/empty", "/")
  expect index.rename(each("/a", "/a/file"), taken) fails Refusal { reason: :exists, path: taken }
  expect index.rename("/a", "/c/a") fails Refusal { reason: :missing, path: "/c" }
  expect index.rename("/a", "/b/file/a") fails Refusal { reason: :not_a_folder, path: "/b/file" }
  expect index.rename("/c", "/d") fails Refusal { reason: :missing, path: "/c" }
}

// This wouldn't compile if the package could copy a record.
unique type Contents { bytes: List<u8> }

test "site trees are swapped, with contents that can't be copied" {
  var index = PathIndex<Contents>.new()
  for (site, version) in [("/live", u8(1)), ("/next", u8(2))] {
    index.make_folders("{site}/css")
    for n in 0..300 {
      _ = index.put("{site}/css/{n}", Contents { bytes: [version] })
    }
  }

  index.exchange("/live", "/next")
  index.rename("/next", "/retired")
  for n in 0..300 {
    expect index.open("/live/css/{n}")?.bytes == [2]
    expect index.open("/retired/css/{n}")?.bytes == [1]
  }

  expect index.kind("/next") is none and index.size == 604
}

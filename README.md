# pathindex

An in-memory file index, as a Stet package. Every file and folder is in one ordered tree, keyed by its whole path. So a deep file opens in one descent, and a folder of a million files is renamed in microseconds.

Add it to a program with `stet add DIR local/pathindex`, where DIR is this folder.

```stet
import local/pathindex { PathIndex }

fn main() {
  var index = PathIndex<Text>.new()
  index.make_folders("/www/next/css")
  index.put("/www/next/css/main.css", "the file's contents")
  index.rename("/www/next", "/www/live")

  Console.print(index.open("/www/live/css/main.css") else "not found")
  for path in index.list("/www/live") { Console.print(path) }
}
```

A `PathIndex<T>` keeps a T for each file, such as its contents or where they're stored. demo/main.stet swaps two releases of a site: `stet build demo/main.stet -o tmp/demo && tmp/demo`.

| Call | What it does |
|-|-|
| `open(path)` | Returns a file's record, or none. |
| `kind(path)` | Returns `:file`, `:folder` or none. |
| `list(folder)` | Returns every path beneath a folder, in byte order. |
| `walk(folder, visit)` | Visits those paths and their entries, without collecting them. |
| `children(folder)` | Returns just the paths that are directly in a folder. |
| `make_folders(path)` | Makes a folder, and any that are missing above it. |
| `put(path, record)` | Stores a file in a folder that exists, and returns the record that it replaces. |
| `rename(from, to)` | Moves a file or a whole folder to a path that's free, in a folder that exists. |
| `exchange(first, second)` | Has two files or folders trade places. |
| `remove_file(path)` | Removes a file, and returns its record. |
| `remove_tree(folder)` | Removes a folder and everything beneath it. |
| `size` | Counts the files and folders, apart from the root. |

A path is spelled like `/a/b`, with no slash at its end, no NUL, and no empty, `.` or `..` name. Names and paths can be any length. A call that can't be done fails with a `Refusal`, which has a reason and the path at fault.

## How it works
The index is a B+ tree with up to 64 entries in a node (tree/). The prefix that all of a subtree's keys share is lifted into its parent, and left out of the subtree. A rename cuts the tree at both ends of the folder's range, changes the prefix at the top of the piece, and grafts it in at a third cut. The nodes inside the piece don't hold that prefix, so they stay as they are.

These times are from test/million.stet, on one core of a shared Xeon, with a million files that are a dozen folders deep.

| | Time |
|-|-|
| Open a random file | 0.8 µs. A hash map, which can't list or rename, takes 0.2 µs. |
| Rename a folder of 10 to 900,000 files | 3 to 10 µs |
| Make a file's folders and put it | 3 µs |
| Walk, for each path | 25 ns |

## What's proved
- A rename or an exchange that would put a folder inside itself is refused.
- A rename to another path is accepted exactly when its source exists, and its destination is a valid, free path in an existing folder and isn't beneath the source. An exchange is accepted exactly when both paths exist and neither is beneath the other. Looking those paths up, finding a parent and checking a spelling are only tested.
- Given those same lookups, a put is accepted exactly when its path is valid, is in an existing folder and isn't a folder itself. A removal is accepted exactly when it names the right kind of thing, and not the root.
- A refused change leaves the index as it was.
- An open searches the tree once, and allocates nothing.
- The test that ends a listing, and the bounds that a rename cuts between, take in the paths beneath the folder and no sibling. That the tree scans and cuts at the right places is only tested.

The claims on PathIndex are checked with Int or Text as the record. The compiler rules out copying a record, since the package never asks that T can be copied. A record along a cut may be moved to another node, and what it owns stays where it is.

## What's only tested
- Opening, listing and every change give the same answers as a plain model of a file system, over random runs.
- The tree stays sorted, balanced and fully lifted through puts, removals, cuts and grafts.
- Moving 4,000 keys in a tree of over 1,000 nodes rewrites at most six nodes for each level.

The tree's indexes and sums are checked as it runs, so a slip there would panic.

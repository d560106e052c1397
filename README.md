# pathindex

An in-memory file index, as a Stet package. Every file and folder is in one ordered tree, keyed by its whole path. So a deep file opens in one descent, and a folder of a million files is renamed in microseconds.

Add it to a program with `stet add DIR local/pathindex`, where DIR is this folder.

```stet
import local/pathindex { PathIndex }

fn main() {
  var index = PathIndex<Text>.new()
  index.make_folders("/www/next/css")
  index.put("/www/next/css/main.css", "the file's contents")
  index.rename("/www/next", "/www/live")

  Console.print(index.open("/www/live/css/main.css") else "not found")
  for path in index.list("/www/live") { Console.print(path) }
}
```

A `PathIndex<T>` keeps a T for each file, such as its contents or where they're stored. demo/main.stet swaps two releases of a site: `stet build demo/main.stet -o tmp/demo && tmp/demo`.

| Call | What it does |
|-|-|
| `open(path)` | Returns a file's record, or none. |
| `kind(path)` | Returns `:file`, `:folder` or none. |
| `list(folder)` | Returns every path beneath a folder, in byte order. |
| `walk(folder, visit)` | Visits those paths and their entries, without collecting them. |
| `children(folder)` | Returns just the paths that are directly in a folder. |
| `make_folders(path)` | Makes a folder, and any that are missing above it. |
| `put(path, record)` | Stores a file in a folder that exists, and returns the record that it replaces. |
| `rename(from, to)` | Moves a file or a whole folder to a path that's free, in a folder that exists. |
| `exchange(first, second)` | Has two files or folders trade places. |
| `remove_file(path)` | Removes a file, and returns its record. |
| `remove_tree(folder)` | Removes a folder and everything beneath it. |
| `size` | Counts the files and folders, apart from the root. |

A path is spelled like `/a/b`, with no slash at its end, no NUL, and no empty, `.` or `..` name. Names and paths can be any length. A call that can't be done fails with a `Refusal`, which has a reason and the path at fault.

## How it works
The index is a B+ tree (tree/), with up to 512 entries in a leaf and 128 children in a branch. The folder that holds all of a subtree's range is lifted into its parent, and left out of the subtree. A rename cuts the tree at both ends of the folder's range, changes the prefix at the top of the piece, and grafts it in at a third cut. The nodes inside the piece don't hold that prefix, so they stay as they are.

An open mostly waits for memory, so the nodes are laid out to need few reads.
- A branch compares 64 bytes of the path at once, with three of its bounds at a time. It uses AVX-512 if it's there, and opens take about a fifth longer with just AVX2.
- A leaf has a small hash table of its names, which leads to one slot with both the name and the record. Neighboring slots share one copy of their folder's path.

slow/day.stet plays an edge server's day on a million files, with paths of about 100 bytes and records of two Ints: `stet build slow/day.stet -o tmp/day && tmp/day`. These are its times on one core of a shared Xeon, where they vary by a quarter from run to run. The index then takes 55 MB once it's loaded, and under 65 MB by the day's end.

| | How many | Time for each |
|-|-|-|
| Load a file, folder by folder | 1,000,000 | 0.5 µs |
| Open a file | 10,000,000 | 0.5 µs |
| Stage, exchange, list and remove a release of 5,000 files | 100 | 4 ms |
| Rename a folder of any size | 100,000 | 16 µs |
| Put or remove a file somewhere | 100,000 | 3 µs |
| List or walk a folder of up to 1,000 paths, or get its children | 20,000 | 8 µs |

Those are mostly on nodes that have left the cache. In test/million.stet, an open among 1,000 hot files takes 0.12 µs, a repeated rename 3 to 9 µs, and a walk 14 ns for each path. An open takes two or three times as long where hundreds of neighboring files have the same name, or names that only differ after 64 bytes. A development build runs the vector code a lane at a time, and is over ten times slower.

## What's proved
- A rename or an exchange that would put a folder inside itself is refused.
- An exchange is accepted exactly when both paths exist and neither is beneath the other. `remove_tree` is accepted exactly when it names a folder other than the root. Looking those paths up is only tested.
- A refused change leaves the index as it was.
- An open searches the tree once, and allocates nothing.
- The bounds that a listing reads between, and that a rename cuts between, take in the paths beneath the folder and no sibling. That the tree scans and cuts at the right places is only tested.

The claims on PathIndex are checked with Int or Text as the record. The compiler rules out copying a record, since the package never asks that T can be copied. A record along a cut may be moved to another node, and what it owns stays where it is.

## What's only tested
- Opening, listing and every change give the same answers and refusals as a plain model of a file system, over random runs.
- A rename to another path is accepted exactly when its source exists, and its destination is a valid, free path in an existing folder and isn't beneath the source. A put is accepted exactly when its path is valid, is in an existing folder and isn't a folder itself. `remove_file` is accepted exactly when it names a file. These three are stated as `tested` claims.
- The tree stays sorted and balanced through puts, removals, cuts and grafts, with all that each node's range allows lifted out of it.
- Moving 4,000 keys in a tree of over 1,000 nodes rewrites at most six nodes for each level.

The tree's indexes and sums are checked as it runs, so a slip there would panic.

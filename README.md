# pathindex

This Stet package is a file index for a server that opens deeply buried files and swaps whole site trees. It keeps a record of your choosing for each file, in one ordered tree that's keyed by whole path. So a deep file opens in one search, and a folder of a million files is renamed in microseconds.

A `PathIndex` lives in memory. A `StoredIndex` has the same calls, and also keeps itself in a folder on the disk, its *store*, so that it comes back after a restart or a crash.

## Try it
In an empty folder, make a program and add the package to it. In place of /path/to/pathindex, write the folder that holds this file.

```sh
stet new site tool empty
cd site
stet add /path/to/pathindex local/pathindex
```

### An index in memory
Replace src/main.stet with this program, which uploads a site and then renames it to make it live.

```stet
import local/pathindex { PathIndex }

fn main() {
  var index = PathIndex<Text>.new()
  index.make_folders("/www/next/css")
  index.put("/www/next/css/main.css", "the file's contents")
  index.rename("/www/next", "/www/live")

  Console.print(index.open("/www/live/css/main.css") else "not found")
  for path in index.list("/www/live") { Console.print(path) }
}
```

Run it, and it prints the file and the site's paths.

```sh
stet run
```

```text
the file's contents
/www/live/css
/www/live/css/main.css
```

### An index on the disk
Now replace src/main.stet with this program, which swaps a new release for the live one and commits the swap.

```stet
import grants
import local/pathindex/stored { StoredIndex }

fn main() {
  var index = StoredIndex<Text>.start(grants.writable("./site-index"))
  Console.print(index.open("/www/live/index.html") else "nothing is live yet")

  index.make_folders("/www/live")
  index.make_folders("/www/next")
  index.put("/www/next/index.html", "the home page")
  index.exchange("/www/live", "/www/next")
  index.remove_tree("/www/next")
  index.commit()

  if index.bytes_since_compaction() > index.stored_bytes() / 2 { index.compact() }
}
```

A stored index needs two more lines in your package.stet. The package's entry needs `may use files` below it, and your program's `limits` need `may edit ./site-index`. That entry is at the end of the file, so these commands add both.

```sh
echo "  may use files" >> package.stet
stet needs --fix
```

Run the program twice. The second run finds what the first one committed.

```sh
stet run
stet run
```

```text
nothing is live yet
the home page
```

## What's proved, and what's only tested
**The answers of the index in memory are proved.** `open` returns the record that was last put or moved there, in one descent. `list` and `children` return exactly the paths in their folder, in order. Each change is accepted exactly when it should be, and affects just the paths that it's about. One that's refused changes nothing. A folder never gets inside itself, and no record is ever copied.

Those proofs are about calls that return, with sample types of record. The rest is only tested: that no call panics or loops forever, that the tree stays balanced, that a rename touches only the nodes near its cuts, what `walk` visits, and which reason a refusal gives.

**That a stored index survives a restart or a crash is only tested,** on a simulated disk that fails and by killing real programs. So are the answers of its calls, that a discard brings back the last commit, that damage and a second holder are noticed, and that backups work.

Some of its bookkeeping is proved. A commit hands the store exactly the changes that are waiting, and forgets them only if it succeeds. A change or a discard that fails leaves the index as it was. Once damage has been reported, no commit of changes succeeds until a compaction or a discard has.

The last two sections give [the proofs](#the-proofs-in-detail) and [the tests](#the-tests-in-detail) in detail. Before those come the calls of [an index](#using-an-index) and of [a stored index](#using-a-stored-index), [what can go wrong with a store](#looking-after-a-store), and [the timings](#speed-and-memory).

## Using an index
A `PathIndex<T>` keeps a T for each file, such as its contents or where they're stored. Keep contents in a Text, a List or a Box, which a rename leaves where they are. An array is part of the record itself, and a rename may move the bytes of a few thousand records. A program that only uses `PathIndex` needs no grant.

| Call | What it does |
|-|-|
| `open(path)` | Returns a file's record, or none. |
| `kind(path)` | Returns `:file`, `:folder` or none. |
| `list(folder)` | Returns every path beneath a folder, in byte order. |
| `walk(folder, visit)` | Visits those paths and their entries, without collecting them. |
| `children(folder)` | Returns just the paths that are directly in a folder. |
| `make_folders(path)` | Makes a folder, and any that are missing above it. |
| `put(path, record)` | Stores a file in a folder that exists, and returns the record that it replaces. |
| `rename(from, to)` | Moves a file or a whole folder to a path that's free, in a folder that exists. |
| `exchange(first, second)` | Has two files or folders trade places. |
| `remove_file(path)` | Removes a file, and returns its record. |
| `remove_tree(folder)` | Removes a folder and everything beneath it. |
| `size` | Counts the files and folders, apart from the root. |

A path is spelled like `/a/b`, with no slash at its end, no NUL, and no empty, `.` or `..` name. A call that can't be done fails with a `Refusal`, which has a reason and the path at fault.

**Limit the paths that strangers choose,** since names and paths can be any length. The time that `make_folders` takes grows with the square of the depth: 30 ms for 2,000 new levels, and 13 s for 40,000. A compacted store has every path in full, so those 40,000 levels would take 1.6 GB there. A path of 1 MB can take 1 GB of memory. Renames can lengthen paths without limit, even with short arguments.

demo/main.stet is a longer example, which swaps two releases of a site. To run it, use `stet build demo/main.stet -o tmp/demo && tmp/demo` in the package's folder.

## Using a stored index
A `StoredIndex<T>` has all the calls above, which work in memory, and these. Its `index` field is the `PathIndex`, for code that only reads.

| Call | What it does |
|-|-|
| `start(folder)` | Returns the index that was last committed there, or an empty one. It holds the store until it's dropped, or its program ends. |
| `commit()` | Makes all the changes since the last commit durable, as one. Until then they're only in memory, and dropping the index loses them. |
| `discard()` | Undoes all the changes since the last successful commit, or since the start if there's been none. It keeps its hold on the store. |
| `compact()` | Commits, and then rewrites the store to hold just what's in the index. The disk needs room for both until it's done. |
| `stored_bytes()` | Returns how many bytes the store takes. |
| `bytes_since_compaction()` | Returns how many of those were added since it was last compacted. |

`commit`, `discard` and `compact` block their core until the disk is done, so a `shared type`'s method can call them. These calls fail with a `StoreError`, and never with a `Refusal`.

| `StoreError` | What happened |
|-|-|
| `:disk(error)` | The disk failed or is full, or the store is [disturbed](#when-its-files-are-disturbed) in a way that isn't damage. The index keeps its changes, and the next successful commit stores them all, unless they're discarded. A restart before either may find the failed commit, but only whole. |
| `:in_use` | Another index holds the store, in this program or another. |
| `:damaged(damage)` | It gives the file, the offset and what's wrong. A start leaves the store untouched. A running index keeps its changes, and every commit of them fails until a compaction or a discard succeeds. |
| `:unreadable_record(path)` | A stored record isn't a T, even if it has been replaced or removed since the last compaction. The store is left untouched. |
| `:unwritable_record(path)` | `put` was given a record that can't be turned into bytes and back, such as one that nests over 256 levels deep. Nothing has changed. |

### Record types
A record can be a number, a text, or a type of yours with a line such as `Page is Bytes` (`stet doc BYTES`). What that line skips isn't stored.

**A record type that holds versioned records needs `is_saved = true`,** as in `Site is Bytes { is_saved = true }`. Without it, the records inside aren't upgraded when the store is read (`stet doc HOW.migrate`).

### Discarding
When a deploy goes wrong halfway, call `discard()`, so that the next commit doesn't store half of it. It undoes every change that's waiting, whichever site it was for, so finish one deploy before you begin another.

It builds the index again from the store, so each record comes back as a start would read it, without any part that isn't stored. The two byte counts stay as they were. A commit that failed is undone too, and no restart will find it, for which a discard may write to the disk as a start does. A compaction that failed may already have committed, and that isn't undone. To know which, call `commit()` first.

If it can't finish, it fails as a start would, with `:disk`, `:damaged` or `:unreadable_record`. The index then keeps all its changes, so **discard again before the next commit.**

With no changes, a discard returns at once and doesn't touch the disk, unless damage has been found. Otherwise **it takes about as long as a start,** however few the changes are, since it reads the whole log. A `shared type` that holds the index answers nobody meanwhile. Until it's done, it holds both the changed index and the one that it's building, and the bytes of one commit at a time.

A start or a discard repeats every slow call since the last compaction. So very many renames or exchanges are a reason to compact, however few bytes they take.

## Looking after a store
### Crashes and damage
The store is a log of the changes, and a small *head* that says how much of the log has been committed. A commit syncs its changes, and then each of the head's two copies in turn. A compaction fills a second log, turns the head to it, and empties the first.

**Whatever lies beyond the committed log is taken for a crash's leftovers, and so is one unreadable copy of the head.** A start drops those quietly, and doesn't read the gap between the two copies, so damage there isn't reported, but it loses no successful commit. A changed byte in the committed log is damage, even in the last commit. So are two unreadable copies of the head, and a file that's missing or cut short, except for a missing log that held nothing committed, which a start makes again. The checksums are CRC-32C, which is no defense against someone who means harm. A store that has lost all its data and its head looks new, and one that's restored from a backup looks as it did then.

A start rewrites 41 bytes in place, so that what it found is sure to stay. So it needs a disk that it can write, and a copy-on-write file system may refuse that when it's full.

### When its files are disturbed
A store's files are pathindex.head, and the two logs pathindex.0 and pathindex.1. A start fails with `:in_use` for as long as any of the holder's three is still in place. This is what a running index does if something else changes them.

| What happened | Commits and discards | Compactions |
|-|-|-|
| The log in use is cut short, removed or replaced, even by a copy. | Fail with `:damaged`. | Mend the store, from the index in memory. |
| The other log, which is empty, is removed or replaced. | Go on. | Fail with `:disk` until the next start, and harm nothing. |
| The head is removed or replaced. | Fail with `:damaged`. | Fail with `:damaged`, so start again. |
| The whole folder is moved. | Go with it. | Go with it. |
| The folder is moved, and any name in it has been added, removed or replaced since the index last wrote there. | Fail with `:disk` until it's moved back, or the next start. | The same. |

- **A commit doesn't read the log through,** so other damage can go unnoticed until a discard or a start reads it. It only reads back from the end to the last byte that isn't zero, which is slow just once after a record that ends in very many zeros.
- **A compaction that mends damage also commits whatever is waiting,** even half a deploy.
- Both logs are empty until the first commit. If a cleanup removes both, the index can't save anything until it's started again.
- A package can't look inside a folder that has moved, so it goes by the folder's time of modification. It misses a change there that leaves that time as it was.

### Backing up and restoring
To back up a running store, **copy its head first,** and then its logs, into a new folder. In name order the head comes last, and by then it counts commits that the copied log lacks. These commands back up the store of the example above.

```sh
mkdir backup
cp site-index/pathindex.head backup
cp site-index/pathindex.[01] backup
```

The backup starts as one whole commit, no older than the last that succeeded before the backup began. A compaction during the copying can spoil it. So, rarely, can a commit that comes while the head is half read. Its start then refuses it as `:damaged`, so start an index on each backup to check it, and make another if that fails. Hard links are no backup, since the store changes its files in place.

To restore one, stop the program that holds the store, and then:

```sh
mv site-index site-index.old
cp -R backup site-index
```

**Restore a store's files together, with no holder.** Restoring an old head alone erases the later commits.

## How it works
The index is a B+ tree (tree.stet), with up to 512 entries in a leaf and 128 children in a branch. The folder that holds all of a subtree's range is lifted into its parent, and left out of the subtree. A rename cuts the tree at both ends of the folder's range, changes the prefix at the top of the piece, and grafts it in at a third cut. The nodes inside the piece don't hold that prefix, so they stay as they are.

An open mostly waits for memory, so the nodes are laid out to need few reads.
- A branch compares 64 bytes of the path at once, with three of its bounds at a time. It uses AVX-512 if it's there, and opens take about a fifth longer with just AVX2.
- A leaf has a small hash table of its names, which leads to one slot with both the name and the record. Neighboring slots share one copy of their folder's path.

## Speed and memory
slow/day.stet plays an edge server's day on a million files, with paths of about 100 bytes and records of two Ints: `stet build slow/day.stet -o tmp/day && tmp/day`. These are its times on one core of a shared Xeon, where they vary by a quarter from run to run. The index then takes 55 MB once it's loaded, and under 65 MB by the day's end. Names of over 23 bytes, such as UUIDs, can double that.

| | How many | Time for each |
|-|-|-|
| Load a file, folder by folder | 1,000,000 | 0.5 µs |
| Open a file | 10,000,000 | 0.5 µs |
| Stage, exchange, list and remove a release of 5,000 files | 100 | 4 ms |
| Rename a folder of any size | 100,000 | 16 µs |
| Put or remove a file somewhere | 100,000 | 3 µs |
| List or walk a folder of up to 1,000 paths, or get its children | 20,000 | 8 µs |

Those are mostly on nodes that have left the cache. In test/million.stet, an open among 1,000 hot files takes 0.12 µs, a repeated rename 3 to 9 µs, and a walk 14 ns for each path. An open takes two or three times as long where hundreds of neighboring files have the same name, or names that only differ after 64 bytes. A development build runs the vector code a lane at a time, and is over ten times slower.

For a stored index, these are the times of test/stored_million.stet and slow/start.stet, built by `stet build`, for a million files with paths of about 80 bytes, on a disk that syncs in 0.1 ms. Compacted, they take 93 MB.

| | Time |
|-|-|
| Commit the million | 0.1 s |
| Commit a rename, an exchange or a removal of them, which writes about 100 bytes in three syncs | 0.4 to 0.8 ms |
| Compact | 0.2 s |
| Start once compacted, or put them afresh in memory | 0.5 s |

A discard of a million files takes about a third of a second in test/discard_million.stet, and longer if the log has grown since it was compacted. For the files in the table, it takes a program's peak memory from 86 MB to 168 MB once they're compacted, and from 175 MB to 259 MB while they're one commit. Nothing is kept for it between discards, so other calls cost no more.

## The proofs in detail
These are proved of `PathIndex`, the index in memory. The proofs are about the code that runs, including its vector searches and hash tables.
- **Opening.** `open` returns the record that was last put at a path or moved there, and none if there's none. `kind` says what's there. An open searches at most one branch for each level of the tree and then one leaf, and allocates nothing.
- **Listing.** `list` returns exactly the paths beneath its folder, and `children` exactly those directly in it, in byte order and each once. They succeed exactly when the folder exists.
- **Folders.** Everything in the index has a valid path, in folders that exist, so no folder gets inside itself. `size` is the length of the root's listing.
- **Changes.** Each one is accepted exactly as this table says, and leaves every other path as it was. One that's refused changes nothing.

| Call | Is accepted when | And then |
|-|-|-|
| `make_folders` | The path is valid, and there's no file at it or above it. | It and each path above it is a folder. |
| `put` | The path is valid, is in an existing folder, and isn't a folder itself. | It has the new record, and any old one is returned. |
| `remove_file` | The path is a file. | It's gone, and its record is returned. |
| `remove_tree` | The path is a folder other than the root. | It's gone, with all that's beneath it. |
| `rename` | The source exists, and the destination is the same path, or is a valid, free one in an existing folder and isn't beneath the source. | All that was at or beneath the source is at the same place under the destination. Nothing is replaced. |
| `exchange` | Both paths exist, and neither is beneath the other. | They've traded places, with all that's beneath them. |

The claims are in pathindex.stet, and their words for paths are in paths.stet. They rest on a claim that the tree holds a sorted list of keys (tree/rules.stet), none of which has a NUL or the byte 0xff. The lemmas are in proofs/.

A `PathIndex` never copies a record, which the compiler checks. A rename may move a record in memory, but what the record owns stays where it is. A stored index's renames copy nothing either, but its `put` does: it turns the record into bytes, reads them back as a check, and keeps the bytes until they're committed.

Of a stored index, less is proved. **That a commit survives a restart, and that a discard brings back the last commit, are only tested.** So are the answers of its calls, and its `size`. Below, a change is *waiting* until it's committed or discarded.
- **Changes.** One that fails changes nothing, in the index or in what's waiting. A rename, an exchange or a removal that succeeds adds just one entry to what's waiting, with the paths that it was given, however much it moves. Reads and changes can't reach the disk, which the compiler checks.
- **Commits.** A commit hands the store exactly what's waiting, and doesn't touch the disk if nothing is. It forgets those changes only if it succeeds. Neither a commit nor a compaction changes the index. A compaction forgets what's waiting just when the store has taken a commit or a new log, even if it then fails.
- **Discards.** One that fails leaves the index, and what's waiting, as they were. One that succeeds leaves nothing waiting. Neither changes `stored_bytes()` or `bytes_since_compaction()`. With nothing waiting and no damage found, a discard succeeds and changes nothing.
- **Damage.** Once a commit, a discard or a compaction has failed with `:damaged`, every commit with changes fails that way too, until a discard or a compaction succeeds. Finding the damage is only tested.
- **Syncs.** A commit syncs its changes before it writes the head, and syncs each copy of the head before it writes the other. Just the order of those steps is proved. That every commit takes them, and syncs the right files, is only tested.

### Where the proofs stop
- They're about calls that return. The tree's indexes and sums, and that a leaf has room, are checked as it runs, so a slip there would panic. That no call panics or loops forever is only tested.
- Each call is proved for a sample type of record, such as Int or Text, and not for yours. The claims compare records with `==`, so they can't be proved for a record that holds a float. The code never compares records, and a program that uses the package needn't prove anything.

## The tests in detail
Each of these is only tested. To run the proofs and the tests, use `stet prove` and `stet test --scripts` in the package's folder.
- Which reason and path a refusal gives. Every call is compared with a plain model of a file system over random runs, with tiny nodes and with real ones, and on 60,000 files while real branches split and merge.
- That `walk` hands its closure the paths that `list` returns, with their entries. The scan that they share is proved.
- That the tree stays balanced, with all that each node's range allows lifted out of it. A slip there could make a call slow or make it panic, but couldn't give a wrong answer.
- That an open reads no node that's off its way, and that a rename or an exchange touches none that's more than two places from a cut or from the tree's left edge. Nor does `children` go through the insides of a subfolder. test/work.py throws all the other nodes away, and finds that each call does exactly the same work.
- That a discard brings back exactly the last commit, that no restart finds what it undid, that it keeps the store, and that it leaves the disk alone when there's nothing to undo. Discards are among the steps of the random runs and the real programs below.
- What a stored index finds when it starts: that paths and records come back exactly, that a crash never leaves a mixture, and that damage and a second holder are refused. So is that its calls give `PathIndex`'s answers. It's compared with an index in memory over random runs on a simulated disk, with failed writes and syncs, kills and torn power cuts. test/holders.py kills real programs as they commit, compact and discard. No real power has been cut, and it relies on the disk to keep what it has synced.
- What happens when a store's files are disturbed. Each is removed or replaced, and each log is cut, between calls and in the middle of them, on a simulated disk. test/disturbed.stet replaces them on a real one.
- That a backup starts as one recent commit or is refused. test/backups.py runs the commands above beside a real program, and stored/simulated/backup_timings.tests tries other timings.
- That the examples in this file run as they're shown. test/readme.py follows them from an empty folder.

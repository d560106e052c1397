# Notes

## Open questions about the spec
- **Does the index have to live on a disk?** The spec says "block tree", but gives no device, format or crash rule. The tree is kept in memory, and a record is any type that the caller chooses, such as a file's bytes or where they are stored.
- **Which order is "in order"?** It's taken as the byte order of whole paths, as in S3 or `LC_ALL=C sort`. So `/a.txt` comes after the folder `/a` and before `/a/x`.
- **May a rename replace what's at its destination?** POSIX lets it replace a file or an empty folder. Here it's refused, so that a rename can never lose a record. Site trees are swapped with `exchange`.
- **Should a path have a longest length?** The spec gives none, so any is accepted. But `make_folders` takes time in the square of a path's depth, so one path of 80 KB can hold the index for 13 s. A limit such as Linux's 4,096 bytes would keep that to 30 ms. It would also refuse longer paths, and a rename would have to check the longest path beneath its folder.
- **Does "never copies file contents" cover contents that are an array in the record?** It's taken to cover what a record owns, as in a Text, a List or a Box. Records near a cut are moved in memory, so with 64 KB arrays a rename takes 2 ms, against 3 µs if they're boxed. The index could box every record itself, at the cost of an allocation for each file and another read in each open.

## Rules that must always hold
1. Opening a path gives the record that was last put there or moved there, and nothing if there's none. It takes one descent of the tree.
2. A listing has exactly the paths beneath its folder, in order. `/site` never catches `/site2` or `/site.bak`.
3. A folder never moves inside itself, and everything in the index is in a folder that exists.
4. A rename moves everything beneath the folder and nothing else. No file is lost, and no file's contents are copied.
5. A rename rewrites only the nodes along its cuts, however many files it moves.
6. A change that's refused changes nothing.

## Other rules
- Names are compared as bytes, so case and Unicode form matter.
- Renaming or exchanging a path with itself succeeds, and does nothing, if the path exists.
- The root can't be removed or moved. To empty an index, make a new one.
- `open` and `kind` return none for a path that's badly spelled, where the other calls refuse it.

# Notes

## Open questions about the spec
- **Does the index have to live on a disk?** The spec says "block tree", but gives no device, format or crash rule. The tree is kept in memory, and a record is any type that the caller chooses, such as a file's bytes or where they are stored.
- **Which order is "in order"?** It's taken as the byte order of whole paths, as in S3 or `LC_ALL=C sort`. So `/a.txt` comes after the folder `/a` and before `/a/x`.
- **May a rename replace what's at its destination?** POSIX lets it replace a file or an empty folder. Here it's refused, so that a rename can never lose a record. Site trees are swapped with `exchange`.

## Rules that must always hold
1. Opening a path gives the record that was last put there or moved there, and nothing if there's none. It takes one descent of the tree.
2. A listing has exactly the paths beneath its folder, in order. `/site` never catches `/site2` or `/site.bak`.
3. A folder never moves inside itself, and everything in the index is in a folder that exists.
4. A rename moves everything beneath the folder and nothing else. No file is lost, and no file's contents are copied.
5. A rename rewrites only the nodes along its cuts, however many files it moves.
6. A change that's refused changes nothing.

## Other rules
- Names are compared as bytes, so case and Unicode form matter.
- Renaming or exchanging a path with itself succeeds, and does nothing, if the path exists.
- The root can't be removed or moved. To empty an index, make a new one.
- `open` and `kind` return none for a path that's badly spelled, where the other calls refuse it.

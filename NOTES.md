# Notes

## Open questions about the spec
1. **Should a store whose folder has both moved and changed go on committing?** A package can only look in its folder by the path that it was given. After a move, it can tell that some name in the folder has changed, but not which, so the head or the log may have left. Rule 15 is kept, and the index's commits, discards and compactions fail until the folder is moved back or the store is started again. That happens even if it only lost its empty log, or gained someone else's file. Telling those apart would need every user to mark the package as `trusted`.

## Rules that must always hold
1. Opening a path gives the record that was last put there or moved there, and nothing if there's none. It takes one descent of the tree.
2. A listing has exactly the paths beneath its folder, in order. `/site` never catches `/site2` or `/site.bak`.
3. A folder never moves inside itself, and everything in the index is in a folder that exists.
4. A rename moves everything beneath the folder and nothing else. No file is lost, and nothing that a record owns is copied.
5. A rename rewrites only the nodes along its cuts, however many files it moves.
6. A change that's refused changes nothing, in memory or in the store.
7. Whenever the program is killed or the power fails, even while compacting or starting, a restart gives exactly the index of the last successful commit, or of one attempted after it. It's never a mixture.
8. What a commit writes depends on its changes, and its cost never depends on the index's size. So committing a rename never writes the moved files' paths or records again, and a commit with no changes writes nothing.
9. After a commit or a compaction fails, the index still has its changes, and the next successful commit stores all that haven't been discarded.
10. A store that's damaged, or whose records can't be read as the caller's type, fails to start and is left untouched. A missing log that held nothing committed isn't damage.
11. Two indexes never both commit to one store. A start fails as in use for as long as any of the holder's files is in place.
12. Reading never touches the disk, and a program that only uses the index in memory needs no access to it.
13. A discard undoes all the changes since the last successful commit, and none from before it. Once it has succeeded, no restart finds them, even if they were in a commit that failed.
14. A discard that fails leaves the index as it was.
15. A commit or a compaction never reports success for changes written to a log that's cut short or known to be damaged, or to a file that has left the store. Once the index has reported damage, every commit with changes fails as damaged until a compaction or a discard succeeds.
16. A running index goes on committing and discarding when the log that it isn't adding to is missing or replaced. Its compactions may then fail, but harm nothing. Rule 15 comes first in a folder that has moved, as the open question says.
17. A backup that's made as README.md says either starts as one whole commit, no older than the last that succeeded before it began, or is refused as damaged.

## Other rules
- Names are compared as bytes, so case and Unicode form matter.
- Renaming or exchanging a path with itself succeeds, and does nothing, if the path exists.
- The root can't be removed or moved. To empty an index, make a new one.
- `open` and `kind` return none for a path that's badly spelled, where the other calls refuse it.
- Starting a stored index makes its folder if that's missing, and leaves other files in it alone.
- A store reads back every record that was committed since it was last compacted, even one that has since been replaced or removed. So all of those have to be readable as the caller's type.
- A compaction that fails may still have committed, and then a discard doesn't undo those changes.
- A put, a rename or an exchange that's accepted is a change to commit or discard, even if it leaves the index as it was.

# Notes

## Rules that must always hold
1. Opening a path gives the record that was last put there or moved there, and nothing if there's none. It takes one descent of the tree.
2. A listing has exactly the paths beneath its folder, in order. `/site` never catches `/site2` or `/site.bak`.
3. A folder never moves inside itself, and everything in the index is in a folder that exists.
4. A rename moves everything beneath the folder and nothing else, and rewrites only the nodes along its cuts, however many files it moves. No file is lost, and nothing that a record owns is copied.
5. A call that fails loses nothing. A refused change has no effect, in memory or in the store. After a failed commit, compaction or discard, the index still has its changes, and the next successful commit stores all that haven't been discarded.
6. Whenever the program is killed or the power fails, even while compacting or starting, a restart gives exactly the index of the last successful commit, or of one attempted after it. It's never a mixture.
7. A discard undoes all the changes since the last successful commit, and none from before it. Once it has succeeded, no restart finds them, even if they were in a commit that failed.
8. What a commit writes depends on its changes, and its cost never depends on the index's size. So committing a rename never writes the moved files' paths or records again, and a commit with no changes writes nothing.
9. Reading never touches the disk, and a program that only uses the index in memory needs no access to it.
10. Two indexes never both commit to one store. A start fails as in use for as long as any of the holder's files is in place.
11. A store that's damaged, or whose records can't be read as the caller's type, fails to start and is left untouched.
12. A commit or a compaction never reports success for changes written to a log that's cut short or known to be damaged, or to a file that has left the store. So once the index has reported damage, every commit with changes fails as damaged until a compaction or a discard succeeds. And a store whose folder has both moved and changed takes no commit, discard or compaction until it's moved back or started again, since the package is untrusted and can't see there which file has left.
13. Losing a log that held nothing committed isn't damage, and a start makes it again. A running index goes on committing and discarding when the log that it isn't adding to is missing or replaced, unless rule 12 stops it. Its compactions may then fail, but harm nothing.
14. A backup that's made as README.md says either starts as one whole commit, no older than the last that succeeded before it began, or is refused as damaged.

## Other rules
- Names are compared as bytes, so case and Unicode form matter.
- The root can't be moved. To empty an index, make a new one.
- `open` and `kind` return none for a path that's badly spelled, where the other calls refuse it.
- A put, a rename or an exchange that's accepted is a change to commit or discard, even if it puts the same record again, or renames or exchanges a path with itself. Making a folder that's already there isn't one.
- Starting a stored index makes its folder if that's missing. The folder may hold other files too, which the store never touches.

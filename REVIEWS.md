# Reviews

The bugs in both reviews have been fixed, and their questions are settled as README.md describes.

## 2027-01-07, at 918ebdd

### Bugs
**1. A commit reports success on a log that was cut short while in use, and no restart can find it.**

- **Input.** On a new `StoredIndex<Text>`, put "x" at /f and commit. While it's running, cut its log with `truncate -s 10 store/pathindex.0`. Put "y" at /g and commit. Restart. Copying an older backup over a running store, with `cp backup/* store/`, does the same.
- **Right answer.** The second commit fails, or else a restart finds /f and /g. README.md says that a commit makes its changes durable, and rule 7 of NOTES.md that a restart gives the last successful commit. The program didn't do the damage, but it's the only one that still has the data: a `compact()` in place of that commit saves both files.
- **What it did.** The commit succeeds. The restart fails with "the store is damaged: pathindex.0 doesn't match its checksum, at byte 0", and /g is lost along with /f.
- **It does so even once it has seen the damage.** Call `discard()` before the second commit, and it fails with `:damaged`. The commit still succeeds, and so does a discard after that. The same goes for a changed byte in the log.

I found no bug in the index in memory, nor in a store whose files are left alone.

### For the owner to decide
1. **Should a start refuse a head that's much older than its logs?** Copy pathindex.head from a new store, commit or compact, stop, and put the copy back. The start succeeds with an empty index and erases both logs, which were intact. README.md says that what's beyond the head is dropped quietly, but here a partial restore destroys good data.
2. **What should a server do when a discard fails with `:damaged`?** README.md says to discard again, which keeps failing. `compact()` mends the store, but commits the half-done deploy too.
3. **Should a holder notice that its files have been moved?** If one is deleted, or replaced outright, a write to it fails, as it should. If the old file still has a name, the write goes there and succeeds. After `mv store old; cp -a old store`, commits go to old/, and a restart on store/ lacks them. After `cp -al store snap` and replacing pathindex.1 with a copy, `compact()` succeeds and leaves both of store/'s logs empty.
4. **Should the paths that a rename makes have a longest length?** README.md says to limit the paths that strangers choose, and that isn't enough if they can rename. Make /a, and then 5,000 times make /b, rename /a to /b/NAME and rename /b to /a, where NAME has 200 bytes. No argument is over 203 bytes, but the 5,001 folders took 200 s and 430 MB. Compacting then grew the store from 1 MB to 2.5 GB.
5. **Is it fine that a discard pays again for slow calls in the log?** Make a folder 40,000 levels deep, remove it, and commit. A discard of one put then takes 14 s, on an index that's otherwise empty.

### What I tried
All of it was through built programs that import the package, on a real disk.
- 116 random histories of 1,500 steps against a model in Python, with commits, compactions, discards and kills between calls. They had up to 80,000 paths, with lookalike, very long and non-ASCII names. All agreed.
- 1.3 million random renames and exchanges among up to 4 million paths, with no panic, and none over 6 ms.
- A record of 2 GiB and a commit of 4.3 GB, through restarts and compactions. Records that are empty, optional, 256 KB wide, partly skipped, upgraded from an older version or of the wrong type.
- Each of the store's files deleted, emptied, moved and replaced while in use, and each byte of the head's two copies changed.
- A store reached through a link, one inside another, and 200 races of six programs to start a new one. Each had just one holder.

### What's called proved
I read each sentence against its claims, and tried slips in a scratch copy. README.md now says these three things, and the rest held.
- The claims on syncs don't say which file is synced. With a commit syncing the wrong log, every claim was still proved. The tests catch it.
- No claim covers a stored index's `size` after a discard. With that left stale, every claim was still proved. The tests catch it.
- "No second copy of a record" is true of `PathIndex` alone. A stored index's `put` of 500 MB peaks at 1.5 GB.

## 2027-01-07, second review, at 1823839
The code is as the first review found it, so its bug and its questions are still open.

### Bugs
**1. If the empty pathindex.0 is replaced while in use, the store gets two holders, and a successful commit is lost without warning.**

- **Input.** On a new `StoredIndex<Text>`, put "x" at /f, compact and stop, which leaves pathindex.0 empty. Start program A on the store. Replace that file with a copy of itself: `cp -p store/pathindex.0 t; mv t store/pathindex.0`. Start program B, put "y" at /b, commit and stop. In A, put "x" at /a0, commit and stop. Restart.
- **Right answer.** B's start fails, or else A's commit does. Rule 11 of NOTES.md gives a store one holder at a time, and README.md says that a commit makes its changes durable. No byte of the store was changed from outside.
- **What it did.** B starts, and both commits succeed. The restart succeeds too, with /f and /a0, and /b is gone. If B also compacts, A's commit still succeeds, and the restart fails with "pathindex.1 doesn't match its checksum, at byte 0".
- **How a user gets there.** A cleanup such as `find store -empty -delete` removes the file. B then fails with "pathindex.0 is missing", where it had said "in use". An operator mends that with `touch`, and B starts beside A, with the same loss.

Like the first review, I found no bug in the index in memory, nor in a store whose files are left alone.

### For the owner to decide
1. **Should a store survive the loss of its empty log?** One of the two is always empty, and README.md doesn't say to keep it. Without it a start fails as damaged, though all the data is there, and `touch` mends that. A running holder goes on committing until it next compacts. From then on every commit, discard and compaction fails, even with the file put back, so its waiting changes can't be saved.
2. **How should a running store be backed up?** README.md speaks of restoring a backup, but not of making one. With a log of 90 MB and ten commits a second, 16 of 20 backups by `tar --sort=name` failed to start, as damaged. All 20 started when pathindex.head was archived first. No compaction ran meanwhile.
3. **Is README.md's rule for when to compact enough?** It counts bytes, and an exchange takes few bytes but is slow to replay. On a million files in 500 sites, a discard of one put took 0.5 s once compacted, 2.9 s after 200,000 exchanges, and 35 s after 2.1 million, just before the rule would compact. A shared index answers nobody for that long.

### What I tried
- 14,500 runs of a built program against a model, with real system calls failed or killed by `strace`, several at a time. Some 9,700 starts, commits, compactions and discards failed, and 990 runs were killed. Every discard and restart gave an index that the rules allow.
- A first start in folders that don't exist yet, killed or failed at each step, and then a commit and a simulated power cut. Also a first start whose deadline passes during a slow sync.
- 8 million random steps in a scratch copy, with the tree's balance and lifts checked after each. One million had real nodes and up to 390,000 paths, and the rest had tiny nodes, in trees up to nine levels tall. Another 117,000 ran under valgrind, which has no AVX-512. None panicked or left the tree out of shape.
- Eight tasks on four cores that deploy, compact and discard through one locked port, half of the time already past their deadline.
- Records upgraded from an older version inside lists, maps, tuples, boxes and other records. For the last, the outer type needs `is_saved = true`, which README.md doesn't mention. Without it the upgrade is skipped, but the compiler says so once the types have been accepted.
- README.md's stored example through `stet release`, in a program of its own.

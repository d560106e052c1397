// A folder that keeps batches of bytes through restarts and crashes.
//
// A batch is added to the log and synced, and only then does the head take it in. So all that a
// head takes in is on the disk, and any fault in it is damage. The rest can always be cut off.
// There are two logs. The one that the head doesn't name, the spare, is empty until a compaction
// fills it.

import grants { Writable }
import io
import system { Disk }
import ./errors { Damage, Flaw, StoreError, damaged, on_disk }
import ./files
import ./folder { Folder, Sighting }
import ./heads { Head, HeadFile, LogNumber }
import ./holding { head_name, log_names }
import ./log as logs { CutShort }

pub unique type Store {
  folder: Folder,
  head_file: HeadFile,
  logs: List<io.File>,

  // What's been committed. After a failure, the files may hold more until they're settled.
  pub readonly head: Head,
  is_settled: Bool,

  // What was last found wrong, until a reread succeeds or a replacement is finished.
  pub readonly damage: Damage? = none,
}
  claim if @is_settled { @head_file.is_settled_on(@head) }

// Takes hold of the store in a folder, which is made if there's none, and calls `replay` with each
// of its batches. A store that's there isn't written to until all of it has been read.
pub fn Store.start(take folder: Writable, replay: fn([u8]) -> Bool fails StoreError) -> Store
    fails StoreError {
  (head_file, both_logs) = on_disk(() => {
    (held_head, found_logs) = holding.hold_files(edit folder)
    read_committed(found_logs, held_head.head(), replay)
    (held_head, holding.complete_files(edit folder, found_logs))
  })

  var store = Store {
    folder: Folder.open(folder, log_names.map(name => name.text()) + [head_name]),
    head: head_file.head(),
    head_file,
    logs: both_logs,
    is_settled: false,
  }

  on_disk(() => store.settle())
  store
}

// A log that's missing is only damage if it held something committed.
fn read_committed(found_logs: [io.File?], head: Head, replay: fn([u8]) -> Bool fails StoreError)
    fails StoreError | io.Error {
  if found_logs[head.log] is some(log) {
    logs.read_batches(log, head, replay)
  } else if head.size > 0 {
    fail damaged(log_names[head.log], 0, :missing)
  }
}

// The bytes in the store's files, apart from any that a failure has left there for now.
pub fn Store.size(self) -> Int { heads.file_size + @head.size }

pub fn Store.added_size(self) -> Size { @head.size - @head.compacted_size }

// Calls `replay` with each committed batch, as a start does. If it succeeds, a restart is sure to
// find just those, and not a batch that failed. Nothing is written until all have been read.
pub fn Store.reread(edit self, replay: fn([u8]) -> Bool fails StoreError) fails StoreError {
  claim @head == old @head
  claim if succeeds { @head_file.is_settled_on(@head) }
  claim before Store.settle { logs.read_batches returned _ }
  claim if succeeds { @damage is none and logs.read_batches returned _ }
  claim if fails :damaged(_) { @damage is not none }
  claim if fails and old @damage is not none { @damage is not none }

  @attempt(:read, store => {
    logs.read_batches(store.logs[store.head.log], store.head, replay)
    store.check(store.head.log, store.head.size)
    store.settle()
    store.damage = none
  })
}

// Adds a batch durably. If this fails, a restart before the next write may still find the batch.
pub fn Store.append(edit self, batch: [u8]) fails StoreError {
  claim if succeeds {
    @head_file.is_settled_on(@head) and @head.size > old @head.size + batch.size
  }

  claim if fails { @head == old @head }
  claim if old @damage is not none { fails :damaged(_) and identical(self, old self) }
  claim if fails :damaged(_) { @damage is not none }

  if @damage is some(known) { fail StoreError.damaged(known) }
  @attempt(:write, store => {
    store.check(store.head.log, store.head.size)
    store.settle()
    store.is_settled = false
    store.advance_head(store.write_batch(store.head.log, store.head, batch))
    store.is_settled = true
  })
}

// Replaces all the batches with those that `fill` adds, by putting them in the spare log and
// turning the head to it. If this fails, a restart before the next write may find either the old
// batches or the new. The old log keeps its room, and any damage stays known, until
// `finish_replacement`.
pub fn Store.replace(
  edit self,
  fill: fn(fn([u8]) fails StoreError | io.Error) fails StoreError | io.Error,
) fails StoreError {
  claim if succeeds { @head.log != old @head.log } else { @head == old @head }
  claim if fails :damaged(_) or old @damage is not none { @damage is not none }

  spare = 1 - @head.log
  @attempt(:write, store => {
    store.check(spare, 0)
    store.settle()
    store.is_settled = false
    var head = Head {}
    fill(batch => head = store.write_batch(spare, head, batch))
    store.advance_head(Head { ..head, log: spare, compacted_size: head.size })
  })
}

// Empties the log that `replace` has left, and so mends any damage to it. The new batches count
// even if this fails.
pub fn Store.finish_replacement(edit self) fails StoreError {
  claim @head == old @head
  claim if succeeds { @damage is none }
  claim if fails :damaged(_) { @damage is not none }
  claim if fails and old @damage is not none { @damage is not none }

  @attempt(:write, store => {
    store.settle()

    // Emptying a long log is slow, and now the new one has the only copy.
    store.check(store.head.log, store.head.size)
    store.damage = none
  })
}

type Access = read | write

// Runs some work on the files. Every failure of a running store comes through here, so that damage
// is never forgotten.
fn Store.attempt(edit self, access: Access, work: fn(edit Store) fails StoreError | io.Error)
    fails StoreError {
  on_disk(() => work(edit self)) catch error {
    if error is :damaged(found) { @damage = found }

    // This frees the room that a failed write took. If it fails too, the next write tries again.
    if access is :write {
      @settle() catch _ {}
    }

    fail error
  }
}

// Writes a batch to a log, where `head` ends, and returns the head that would take it in.
fn Store.write_batch(self, log: LogNumber, head: Head, batch: [u8]) -> Head
    fails StoreError | io.Error {
  logs.write_batch(@logs[log], head, batch) catch CutShort { at } {
    fail @failure_of_log(log, at, :wrong_size)
  }
}

// Makes the batches that have been written count, by saving a head that takes them in.
//
// The files are checked before the head is saved, so that a crash can't leave a head without its
// batches, and again after, so that success means that a restart will find them.
fn Store.advance_head(edit self, head: Head) fails StoreError | io.Error {
  proved require not @is_settled
  claim before HeadFile.save { last Disk.sync returned :done }
  claim before HeadFile.save { Store.check returned _ }
  claim after HeadFile.save returned _ { Store.check called }

  files.sync(@logs[head.log])
  @check(head.log, head.size)
  @head_file.save(head)
  @check(head.log, head.size)
  @head = head
}

// Fails unless the head file and this log are in the folder, and the log is long enough.
fn Store.check(edit self, log: LogNumber, least_size: Size) fails StoreError | io.Error {
  seen = @folder.look()
  check_head_file(seen, @head_file)
  if seen.flaw_of(@logs[log]) is some(flaw) { fail @failure_of_log(log, 0, flaw) }
  size = @logs[log].size()
  if size < least_size { fail @failure_of_log(log, size, :wrong_size) }
}

fn check_head_file(seen: Sighting, head_file: HeadFile) fails StoreError | io.Error {
  if seen.flaw_of(head_file.file) is some(flaw) { fail damaged(head_name, 0, flaw) }
}

// Nothing is committed in the spare log, so a flaw there stops a write but isn't damage.
fn Store.failure_of_log(self, log: LogNumber, at: Size, flaw: Flaw) -> StoreError {
  name = log_names[log]
  if log == @head.log { return damaged(name, at, flaw) }
  :disk(io.Error { path: name, reason: if flaw is :missing { :missing } else { :changed } })
}

// Leaves the files with just what's been committed. The head goes first, since until then a restart
// could find one that needs the rest. So could a restart after the head file has been replaced.
fn Store.settle(edit self) fails StoreError | io.Error {
  if @is_settled { return }
  @head_file.save(@head)
  seen = @folder.look()
  check_head_file(seen, @head_file)
  for number, edit log in @logs {
    // A log that has left may be in a snapshot. The next start cuts whatever has taken its name.
    if seen.flaw_of(log) is not none { continue }
    files.cut(edit log, if number == @head.log { min(@head.size, log.size()) } else { 0 })
  }

  @is_settled = true
}

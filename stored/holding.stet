// Opens and locks a store's files, and makes those that it needs.
//
// Each of the files is locked until it's dropped, so that any one of them keeps a second holder out
// after the others have been removed or replaced.

import grants { Writable }
import io
import system { Disk, OpenMode }
import ./errors { StoreError, damaged }
import ./heads { HeadFile }

pub const head_name = "pathindex.head"
pub const log_names: List<Str> = ["pathindex.0", "pathindex.1"]

// Returns the head file, and each log unless it's missing. It makes an empty store if the folder
// has none, and otherwise writes nothing.
pub fn hold_files(edit folder: Writable) -> (HeadFile, List<io.File?>) fails StoreError | io.Error {
  folder.make_folders(".")

  // No file is called missing until all the others have been tried for a holder. Of those who find
  // no store, the one that holds its logs makes its head.
  mode: OpenMode = if is_blank(folder) { :open_or_create } else { :write }
  logs = log_names.map(name => hold_if_there(edit folder, name, mode))
  if is_blank(folder) { folder.save_new(head_name, heads.new_file()) }

  head = hold_if_there(edit folder, head_name, :write) else fail damaged(head_name, 0, :missing)
  (HeadFile.read(head), logs)
}

// Returns both logs, after making any that's missing. All three names then survive a power cut.
pub fn complete_files(edit folder: Writable, take found_logs: List<io.File?>) -> List<io.File>
    fails StoreError | io.Error {
  logs = List.filled_by(log_names.size, number => {
    found_logs[number].take() else hold(edit folder, log_names[number], :open_or_create)
  })

  // Even if none was made, the last holder may have been killed before it got this far.
  folder.sync_parent(head_name)
  logs
}

// Whether no store has been made here, or a crash came before it was finished.
fn is_blank(folder: Writable) -> Bool fails io.Error {
  not folder.readable.exists(head_name)
    and log_names.all(name => (folder.readable.stat(name)?.size else 0) == 0)
}

fn hold(edit folder: Writable, name: Str, mode: OpenMode) -> io.File fails StoreError | io.Error {
  file = folder.open(name, mode, like: none)
  match Disk.lock(file.handle, at: 0, count: 1, :exclusive) {
    :done => file
    :failed(:busy) => fail StoreError.in_use
    :failed(reason) => fail file.error(reason)
  }
}

fn hold_if_there(edit folder: Writable, name: Str, mode: OpenMode) -> io.File?
    fails StoreError | io.Error {
  hold(edit folder, name, mode) catch io.Error { reason: :missing, .. } { return none }
}

// How a change to an index is written in a batch, and made again when the store starts.

import bytes { Anywhere, Bytes }
import io
import ../pathindex { PathIndex, Refusal }
import ./errors { StoreError }

// A change is stored as the call that made it, so moving a folder names only the folder.
pub type Change =
  | make_folders(Str)
  | put(Str, [u8])
  | remove_file(Str)
  | remove_tree(Str)
  | rename(Str, Str)
  | exchange(Str, Str)

pub Change is Bytes

// The bytes are read back here, since a record that only failed later would stop the whole store
// from starting.
pub fn encode_record<T: Owned + Bytes<Anywhere>>(path: Str, record: T) -> List<u8>
    fails StoreError {
  var encoded = List<u8>()
  bytes.encode_deep_to(record, edit encoded) catch _ { fail :unwritable_record(path) }
  if bytes.try_decode<T>(encoded) is none { fail :unwritable_record(path) }
  encoded
}

// A compaction and a start hold one batch in memory at a time.
const batch_size = 256 * 1024

// Calls `add` with batches of the changes that would build an index from nothing. A walk reaches
// each folder before what's in it.
pub fn write_all<T: Owned + Bytes<Anywhere>>(
  index: PathIndex<T>,
  add: fn([u8]) fails StoreError | io.Error,
) fails StoreError | io.Error {
  var batch = List<u8>()
  index.walk("/", (path, entry) => {
    match entry {
      :folder => bytes.encode_to(Change.make_folders(path), edit batch)
      :file(record) => bytes.encode_to(Change.put(path, encode_record(path, record)), edit batch)
    }

    if batch.size >= batch_size {
      add(batch)
      batch.clear()
    }
  }) catch Refusal(_) {
    panic("the root always exists")
  }

  if not batch.is_empty() { add(batch) }
}

// Makes each change in a batch. Returns false at anything that the index couldn't have accepted.
pub fn replay<T: Owned + Bytes<Anywhere>>(edit index: PathIndex<T>, batch: [u8]) -> Bool
    fails StoreError {
  var at = 0
  while at < batch.size {
    change = bytes.try_decode_at<Change>(batch, edit at) else return false
    apply(edit index, change) catch Refusal(_) { return false }
  }

  true
}

fn apply<T: Owned + Bytes<Anywhere>>(edit index: PathIndex<T>, change: Change)
    fails StoreError | Refusal {
  match change {
    :make_folders(path) => index.make_folders(path)
    :put(path, encoded) => {
      record = bytes.try_decode<T>(encoded) else fail StoreError.unreadable_record(path)
      _ = index.put(path, record)
    }
    :remove_file(path) => _ = index.remove_file(path)
    :remove_tree(folder) => index.remove_tree(folder)
    :rename(from, to) => index.rename(from, to)
    :exchange(first, second) => index.exchange(first, second)
  }
}

// A file index that lives in a folder on the disk, its store. It's a PathIndex in memory, and a log
// of the changes that built it, which are made again when it starts or discards.
//
// The calls that it shares with PathIndex are described there, and none of them touches the disk.

pub module

import bytes { Anywhere, Bytes }
import grants { Writable }
import ./pathindex { Entry, Kind, PathIndex, Refusal }
import ./stored/changes { Change }
import ./stored/errors
import ./stored/store { Store }

pub type StoreError = errors.StoreError
pub type Damage = errors.Damage
pub type Flaw = errors.Flaw

// It holds its store until it's dropped, and dropping it doesn't commit.
pub unique type StoredIndex<T: Owned + Bytes<Anywhere>> {
  pub readonly index: PathIndex<T>,  // For code that only reads, and takes a PathIndex.
  pub readonly size: Size,
  uncommitted: List<u8>,  // The changes since the last successful commit, as a batch.
  store: Store,
}

// Whether what's waiting to be committed is what was waiting before, and then this one change.
spec fn StoredIndex.has_noted(self, before: [u8], change: Change) -> Bool {
  @size == @index.size
    and @uncommitted.size > before.size
    and @uncommitted[..before.size] == before
    and bytes.spells(@uncommitted[before.size..], change)
}

spec fn StoredIndex.knows_damage(self) -> Bool { @store.damage is not none }

// Returns the index that was last committed in a folder, or an empty one if there's no store there.
pub fn StoredIndex.start(take folder: Writable) -> StoredIndex<T> fails StoreError uses files {
  var index = PathIndex<T>.new()
  store = Store.start(folder, batch => changes.replay(edit index, batch))
  StoredIndex { size: index.size, index, uncommitted: [], store }
}

// Makes all the changes since the last commit durable, as one. If it fails, they're kept for the
// next, and a restart before then finds all of them or none. Once any call has found damage, it
// fails until a compaction or a discard succeeds.
pub fn StoredIndex.commit(edit self) fails StoreError uses files {
  claim identical(@index, old @index)
  claim @uncommitted == if succeeds { [] } else { old @uncommitted }

  // It writes the changes and nothing else, and succeeds only if the store has taken them.
  claim never uses files except [Store.append]
  claim before Store.append(_, batch) { batch == old @uncommitted and not batch.is_empty() }
  claim succeeds == ((old @uncommitted).is_empty() or Store.append returned _)

  // Damage that's been reported is remembered, and stops every commit that has changes.
  claim if fails :damaged(_) { @knows_damage() }
  claim if (old self).knows_damage() {
    @knows_damage() and ((old @uncommitted).is_empty() or fails :damaged(_))
  }

  if @uncommitted.is_empty() { return }
  @store.append(@uncommitted)
  @uncommitted = []
}

// Undoes all the changes since the last successful commit, by reading the store as a start does.
// The index is only replaced once the new one is whole, so if this fails, it keeps its changes.
pub fn StoredIndex.discard(edit self) fails StoreError uses files {
  claim if fails { identical(self, StoredIndex { ..old self, store: @store }) }
  claim if succeeds { @uncommitted.is_empty() }
  claim @stored_bytes() == (old self).stored_bytes()
  claim @bytes_since_compaction() == (old self).bytes_since_compaction()
  claim if (old @uncommitted).is_empty() and not (old self).knows_damage() {
    succeeds and identical(self, old self)
  }

  claim never uses files except [Store.reread]
  claim if fails :damaged(_) { @knows_damage() }
  claim if (old self).knows_damage() or succeeds { @knows_damage() == fails }

  // Only reading the store can show that its damage has gone.
  if @uncommitted.is_empty() and @store.damage is none { return }
  var index = PathIndex<T>.new()
  @store.reread(batch => changes.replay(edit index, batch))
  @index = index
  @size = @index.size
  @uncommitted = []
}

// Commits, and then rewrites the store to hold just what's in the index now. Until it's done, the
// disk needs room for both. If it fails, the commit may still have succeeded. It also mends a
// damaged log, and then it's the rewriting that commits.
pub fn StoredIndex.compact(edit self) fails StoreError uses files {
  claim identical(@index, old @index)
  claim if succeeds { @uncommitted.is_empty() and @bytes_since_compaction() == 0 }
  claim if fails :damaged(_) { @knows_damage() }
  claim if (old self).knows_damage() or succeeds { @knows_damage() == fails }

  // The changes go on waiting unless the store has taken them, so none is lost or stored twice.
  claim @uncommitted == if @store.head == old @store.head { old @uncommitted } else { [] }

  @commit_unless_damaged()
  @store.replace(add => changes.write_all(@index, add))

  // The new log holds the whole index, so any change that was still waiting is now committed.
  @uncommitted = []
  @store.finish_replacement()
}

// Damage mustn't stop a compaction, which is the way to mend it. The store remembers the damage,
// and the changes go on waiting for the new log.
fn StoredIndex.commit_unless_damaged(edit self) fails StoreError uses files {
  claim if succeeds { @uncommitted.is_empty() or @knows_damage() }

  @commit() catch :damaged(_) { return }
}

// How many bytes the store takes. Changes don't count until they're committed.
pub fn StoredIndex.stored_bytes(self) -> Int { @store.size() }

// How many of those were added since the store was last compacted, or else since it was made.
pub fn StoredIndex.bytes_since_compaction(self) -> Size { @store.added_size() }

pub fn StoredIndex.open(self, path: Str) -> read T? {
  from self

  claim result == @index.record_of(path)

  @index.open(path)
}

pub fn StoredIndex.kind(self, path: Str) -> Kind? { @index.kind(path) }

pub fn StoredIndex.list(self, folder: Str) -> List<Text> fails Refusal { @index.list(folder) }

pub fn StoredIndex.walk<T: Owned + Bytes<Anywhere>, E>(
  self,
  folder: Str,
  visit: fn(Str, Entry<T>) fails E,
) fails E | Refusal {
  @index.walk(folder, visit)
}

pub fn StoredIndex.children(self, folder: Str) -> List<Text> fails Refusal {
  @index.children(folder)
}

pub fn StoredIndex.make_folders(edit self, path: Str) fails Refusal {
  claim if fails { identical(self, old self) }
  claim if succeeds and @index.size != old @index.size {
    @has_noted(old @uncommitted, :make_folders(path))
  }

  size_before = @index.size
  @index.make_folders(path)

  // Callers often ask before each put, when there's nothing to make.
  if @index.size != size_before { @note(:make_folders(path)) }
}

// Fails with `:unwritable_record`, and changes nothing, if the record can't be turned into bytes
// and back.
pub fn StoredIndex.put(edit self, path: Str, take record: T) -> ignorable T?
    fails Refusal | StoreError {
  claim if fails { identical(self, old self) }
  claim if succeeds {
    any encoded: List<u8> { @has_noted(old @uncommitted, :put(path, encoded)) }
  }

  encoded = changes.encode_record(path, record)
  replaced = @index.put(path, record)
  @note(:put(path, encoded))
  replaced
}

pub fn StoredIndex.remove_file(edit self, path: Str) -> ignorable T fails Refusal {
  claim if fails { identical(self, old self) }
  claim if succeeds { @has_noted(old @uncommitted, :remove_file(path)) }

  record = @index.remove_file(path)
  @note(:remove_file(path))
  record
}

pub fn StoredIndex.remove_tree(edit self, folder: Str) fails Refusal {
  claim if fails { identical(self, old self) }
  claim if succeeds { @has_noted(old @uncommitted, :remove_tree(folder)) }

  @index.remove_tree(folder)
  @note(:remove_tree(folder))
}

pub fn StoredIndex.rename(edit self, from: Str, to: Str) fails Refusal {
  claim if fails { identical(self, old self) }
  claim if succeeds { @has_noted(old @uncommitted, :rename(from, to)) }

  @index.rename(from, to)
  @note(:rename(from, to))
}

pub fn StoredIndex.exchange(edit self, first: Str, second: Str) fails Refusal {
  claim if fails { identical(self, old self) }
  claim if succeeds { @has_noted(old @uncommitted, :exchange(first, second)) }

  @index.exchange(first, second)
  @note(:exchange(first, second))
}

// Call this only once the index has accepted the change.
fn StoredIndex.note(edit self, change: Change) {
  bytes.encode_to(change, edit @uncommitted)
  @size = @index.size
}

import system { FakeDisk }
import tasks
import ./errors { Damage }

with Fs, Disk, FileInfo, FileControl = FakeDisk.new()

const log_path = "store/pathindex.0"

fn held_store() -> Store { Store.start(grants.writable("store"), _ => true) }

fn stored_batches() -> List<Text> {
  var found = List<Text>()
  _ = Store.start(grants.writable("store"), batch => {
    found.push(batch.utf8_lossy())
    true
  })

  found
}

fn store_each(batches: [Str]) {
  var store = held_store()
  for batch in batches { store.append(batch) }
}

// Returns the damage that stops a start, which has to leave every byte as it was.
fn damage() -> Damage? {
  before = copy Fs.files
  _ = held_store() catch :damaged(found) {
    expect Fs.files == before
    return found
  }

  none
}

test "batches come back in order, beside a file that isn't the store's" {
  Fs.files["store/notes"] = ['x']
  expect stored_batches().is_empty()
  store_each(["one", "", "three"])
  store_each(["four"])
  Disk.restart(0)
  expect stored_batches() == ["one", "", "three", "four"] and Fs.files["store/notes"] == ['x']
}

test "whatever follows the last commit is dropped" (leftovers: List<u8>) {
  store_each(["one"])
  before = copy Fs.files
  Fs.files[log_path].extend(leftovers)
  Fs.files["store/pathindex.1"].extend(leftovers)
  expect stored_batches() == ["one"] and Fs.files == before
}

test "a change to any committed byte is damage, even in the last batch" {
  store_each(["one", "two", "six"])
  (at, bits) = (each(0..45), each(u8(1), 0x80, 0xff))
  Fs.files[log_path][at] ^= bits
  expect damage() == Damage { file: "pathindex.0", at: at / 15 * 15, flaw: :bad_checksum }
}

test "a log that's been cut short is damage, even between batches" {
  store_each(["one", "two", "six"])
  at = each(0..45)
  Fs.files[log_path].truncate(at)
  expect damage() == Damage { file: "pathindex.0", at, flaw: :wrong_size }
}

test "a missing file is damage, unless it's an empty log" {
  store_each(["one"])
  file = each("pathindex.head", "pathindex.0")
  io.remove("store/{file}")
  expect damage() == Damage { file, at: 0, flaw: :missing }
}

test "another store's log is damage" {
  store_each(["one"])
  Store.start(grants.writable("other"), _ => true).append("two")
  Fs.files[log_path] = Fs.files["other/pathindex.0"]
  expect damage() is some(Damage { flaw: :bad_checksum, .. })
}

test "a batch that makes no sense is damage" {
  store_each(["one", "two"])
  expect Store.start(grants.writable("store"), batch => batch == "one") fails :damaged(Damage {
    at: 15,
    flaw: :bad_contents,
    ..,
  })
}

test "a store has one holder until that's dropped, even one whose sync has failed" {
  var holder = held_store()
  expect held_store() fails :in_use

  Fs.failing_changes = [each(0..7)]
  expect holder.append("one") fails :disk(_)
  expect held_store() fails :in_use

  holder.append("two")
  _ = take holder
  expect stored_batches() == ["two"]
}

test "a start that fails while it makes the store says so, and the next one finishes it" {
  Disk.power_loss_after = each(0..12)
  _ = held_store() catch :disk(_) {}
  Disk.restart(each(0..4))

  Disk.failing_calls = [each(0..40)]
  _ = held_store() catch :disk(_) {}
  Disk.failing_calls = []
  store_each(["one"])
  expect stored_batches() == ["one"]
}

test "a power cut while the store is being made leaves one that starts" {
  Disk.power_loss_after = each(0..16)
  _ = held_store() catch :disk(_) {}
  Disk.restart(each(0..32))
  expect stored_batches().is_empty()
}

fn replace_with(edit store: Store, batch: Str) {
  store.replace(add => add(batch))
  store.finish_replacement()
}

test "a replacement that follows a failed one spares the log that a restart may find" {
  var store = held_store()
  store.append("old")

  // The second fault stops the store from settling after the first.
  Disk.failing_changes = [each(0..7), 0]
  expect replace_with(edit store, "new") fails :disk(_)

  Disk.power_loss_after = each(0..16)
  replace_with(edit store, "newest") catch :disk(_) {}
  Disk.restart(each(0..4))
  expect stored_batches().join(",") is "old" | "new" | "newest"
}

test "of several that start on a new folder at once, just one holds it" {
  outcomes = simulate(only: [], () => tasks.map_index(3, number => {
    var store = held_store() catch :in_use { return none }
    store.append("{number}")
    _ = tasks.sleep(1h)
    some("{number}")
  }))

  holders = outcomes.filter_map(each => each)
  expect holders.size == 1 and stored_batches() == holders
}

test "a batch that doesn't fit gives back the room that it took" {
  var store = held_store()
  Fs.free_bytes = 100
  expect store.append("x".repeat(1000)) fails :disk(io.Error { reason: :full, .. })
  expect Fs.files[log_path].is_empty()
}

fn reread_batches(edit store: Store) -> List<Text> {
  var found = List<Text>()
  store.reread(batch => {
    expect held_store() fails :in_use
    found.push(batch.utf8_lossy())
    true
  })

  found
}

test "a holder rereads what's committed, from either log, and keeps its hold" {
  var store = held_store()
  store.append("one")
  store.append("two")
  expect reread_batches(edit store) == ["one", "two"]

  replace_with(edit store, "both")
  store.append("three")
  expect reread_batches(edit store) == ["both", "three"]
  expect held_store() fails :in_use
}

// The second fault stops the store from settling after the first.
fn with_failed_batch(changes_before_fault: Int) -> Store {
  var store = held_store()
  store.append("kept")
  Disk.failing_changes = [changes_before_fault, 0]
  expect store.append("failed") fails :disk(_)
  store
}

test "after a reread, no restart finds a batch that failed" {
  Disk.false_sync_failures = each(0, 1)
  var store = with_failed_batch(each(0..7))
  expect reread_batches(edit store) == ["kept"]

  if each(false, true) { Disk.kill_process() } else { Disk.restart(each(0..4)) }
  expect stored_batches() == ["kept"]
}

test "a reread that finds damage leaves the files as they are, even with a failed batch to drop" {
  var store = with_failed_batch(each(0..7))
  Fs.files[log_path][12] ^= 1
  before = copy Fs.files
  expect store.reread(_ => true) fails damaged("pathindex.0", 0, :bad_checksum)
  expect Fs.files == before
}

// What happens when something else removes, replaces or cuts a store's files.

import file_details
import grants
import io
import system { FakeDisk }
import pathindex/stored { Damage, StoredIndex }

with Fs, Disk, FileInfo, FileControl = FakeDisk.new()

const head = "store/pathindex.head"
const first_log = "store/pathindex.0"
const second_log = "store/pathindex.1"
const store_files: List<Path> = [head, first_log, second_log]

fn started() -> StoredIndex<Text> { StoredIndex<Text>.start(grants.writable("store")) }

// The data is then in the first log, and the second is empty.
fn with_one_file() -> StoredIndex<Text> {
  var index = started()
  index.put("/f", "x")
  index.commit()
  index
}

// Returns each file that a start finds after a power cut, with its record.
fn after_a_restart() -> List<Text> {
  Disk.restart(0)
  index = started()
  index.list("/").map(path => "{path}={index.open(path) else "a folder"}")
}

type Loss = removed | made_again_empty | replaced_by_a_copy

fn lose(file: Path, loss: Loss) {
  contents = io.read(file)
  io.remove(file)
  match loss {
    :removed => {}
    :made_again_empty => io.save(file, [])
    :replaced_by_a_copy => io.save(file, contents)
  }
}

// Gives each file a second name, so that it lives on after it has left the store.
fn take_snapshot() {
  io.make_folders("snapshot")
  for name in io.list_names("store") {
    file_details.make_hard_link("store/{name}", "snapshot/{name}")
  }
}

test "losing the empty first log doesn't let in a second holder" {
  with_one_file().compact()
  var index = started()
  lose(first_log, each(Loss.all))
  expect started() fails :in_use

  index.put("/g", "y")
  index.commit()
  expect after_a_restart() == ["/f=x", "/g=y"]
}

test "a store is in use for as long as any of its holder's files is in place" {
  var holder = if each(false, true) { with_one_file() } else { started() }
  if each(false, true) { holder.compact() }
  if each(false, true) { take_snapshot() }

  kept = each(0..store_files.size)
  for at, file in store_files {
    if at != kept and each(false, true) { lose(file, each(Loss.all)) }
  }

  expect started() fails :in_use
  _ = take holder
}

test "a file stays held through a failure of the disk, and through a failure to recover" {
  var holder = with_one_file()
  holder.put("/g", "y")
  Disk.failing_changes = [each(0..14), each(0..4)]
  expect holder.compact() fails :disk(_)
  Disk.failing_changes = []

  kept = each(0..store_files.size)
  for at, file in store_files {
    if at != kept { lose(file, :replaced_by_a_copy) }
  }

  expect started() fails :in_use
  _ = take holder
}

test "a store starts and compacts without its empty log" {
  _ = with_one_file()
  io.remove(second_log)
  var index = started()
  expect index.open("/f") == "x"
  index.compact()
  expect after_a_restart() == ["/f=x"]
}

test "a store doesn't start without the log that has its data" {
  _ = with_one_file()
  io.remove(first_log)
  before = copy Fs.files
  expect started() fails :damaged(Damage { file: "pathindex.0", flaw: :missing, .. })
  expect Fs.files == before
}

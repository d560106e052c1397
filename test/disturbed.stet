// The store relies on how a real disk identifies, locks and dates its files, so this disturbs one
// there. stored/simulated/ has many more cases, on a simulated disk.

import file_details
import io
import tasks
import pathindex/stored { StoredIndex }
import ./support/common { check, failure_of, started }

const names: List<Str> = ["pathindex.head", "pathindex.0", "pathindex.1"]

// /f is committed, /g is waiting, and each of the store's files has a second name.
fn with_snapshot(top: Path) -> StoredIndex<Text> {
  var index = started("{top}/store")
  index.put("/f", "x")
  index.commit()
  index.put("/g", "y")
  for name in names {
    file_details.make_hard_link("{top}/store/{name}", "{top}/{name}")
  }

  // Some disks date a folder's changes only to the nearest few milliseconds.
  _ = tasks.sleep(20ms)
  index
}

fn replace_with_copy(store: Path, name: Str) {
  io.copy_file("{store}/{name}", "{store}/copy")
  io.rename("{store}/copy", "{store}/{name}")
}

fn check_replaced(top: Path, name: Str, is_moved: Bool) {
  var index = with_snapshot(top)
  store: Path = if is_moved { "{top}/moved" } else { "{top}/store" }
  if is_moved { io.rename("{top}/store", store) }
  replace_with_copy(store, name)

  is_committed = failure_of(() => index.commit()) is none
  check(is_committed == (name == "pathindex.1" and not is_moved), "a commit without {name}")
  is_compacted = failure_of(() => index.compact()) is none
  check(is_compacted == (name == "pathindex.0" and not is_moved), "a compaction without {name}")

  _ = take index
  check(started(store).size == if is_committed or is_compacted { 2 } else { 1 }, "the restart")
}

fn check_held_by(top: Path, kept: Str) {
  var index = with_snapshot(top)
  index.compact()
  for name in names {
    if name != kept { replace_with_copy("{top}/store", name) }
  }

  _ = started("{top}/store") catch :in_use { return }
  panic("a second holder started beside one that has {index.size} files, and holds {kept}")
}

fn check_moved(top: Path) {
  var index = with_snapshot(top)
  io.make_folders("{top}/deeper")
  io.rename("{top}/store", "{top}/deeper/moved")
  index.compact()
  _ = take index
  check(started("{top}/deeper/moved").size == 2, "a moved store")
}

fn main() {
  io.with_temp_folder(top => check_moved(top))
  for name in names {
    io.with_temp_folder(top => check_held_by(top, name))
    for is_moved in [false, true] {
      io.with_temp_folder(top => check_replaced(top, name, is_moved))
    }
  }
}

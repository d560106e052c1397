// Commits, renames, compacts and restarts a million files on the real disk, checks the answers and
// prints the times.

import io
import pathindex/stored { StoredIndex }
import ./support/common { check, started }
import ./support/million_files { MillionFiles }

fn timed<E>(label: Str, work: fn() fails E) fails E {
  start = Clock.monotonic()
  work()
  taken = Clock.monotonic() - start
  Console.print("{label.pad_end(44)}{taken.micros().with_commas().pad_start(10)} µs")
}

fn bytes_on_disk(store: Path) -> Int { io.list(store).sum(entry => entry.stat.size) }

fn commit_small_change(edit index: StoredIndex<Text>, store: Path, label: Str) {
  before = bytes_on_disk(store)
  timed("commit {label}", () => index.commit())
  check(0 < bytes_on_disk(store) - before < 100, "the bytes that {label} adds")
}

fn check_renamed(index: StoredIndex<Text>) {
  check(index.kind("/a") is none and index.open("/a2/f") == "stays", "what's outside /b")
  MillionFiles.nested_in("/b").check_in(index)
}

fn fill_and_rename(store: Path, files: MillionFiles) {
  var index = started(store)
  timed("put them in a stored index", () => files.put_in(edit index))
  index.make_folders("/a2")
  index.put("/a2/f", "stays")
  timed("commit them", () => index.commit())
  index.rename("/a", "/b")
  commit_small_change(edit index, store, "a rename")
}

fn restart_and_compact(store: Path) {
  var index = started(store)
  check_renamed(index)
  timed("exchange and commit, 100 times", () => {
    for _ in 0..100 {
      index.exchange("/b", "/a2")
      index.commit()
    }
  })

  timed("compact", () => index.compact())
  Console.print("the store takes {index.stored_bytes().with_commas()} bytes")
  check(index.stored_bytes() == bytes_on_disk(store), "the store's size")
}

fn restart_and_remove(store: Path) {
  var index = started(store)
  check_renamed(index)
  index.exchange("/b", "/a2")
  commit_small_change(edit index, store, "an exchange")
  index.remove_tree("/a2")
  commit_small_change(edit index, store, "a removal")
}

fn main() {
  io.with_temp_folder(store => {
    fill_and_rename(store, MillionFiles.nested_in("/a"))
    restart_and_compact(store)
    restart_and_remove(store)
    check(started(store).list("/") == ["/b", "/b/f"], "what's left")
  })
}

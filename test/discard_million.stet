// Discards the removal of a million files on the real disk, checks that they're back and prints
// the time.

import io
import ./support/common { check, started }
import ./support/million_files { MillionFiles }

fn main() {
  files = MillionFiles.directly_in("/a")
  io.with_temp_folder(store => {
    var index = started(store)
    files.put_in(edit index)
    index.commit()
    index.remove_tree("/a")

    start = Clock.monotonic()
    index.discard()
    Console.print("the discard took {Clock.monotonic() - start}")

    check(index.size == 1_000_001, "the size")
    files.check_in(index)
  })
}

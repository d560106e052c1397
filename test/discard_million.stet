// Discards the removal of a million files on the real disk, checks that they're back and prints
// the time.

import grants
import io
import pathindex/stored { StoredIndex }

const file_count = 1_000_000

fn main() {
  io.with_temp_folder(store => {
    var index = StoredIndex<Text>.start(grants.writable(store))
    index.make_folders("/a")
    for file in 0..file_count { index.put("/a/{file}", "record {file}") }
    index.commit()
    index.remove_tree("/a")

    start = Clock.monotonic()
    index.discard()
    Console.print("the discard took {Clock.monotonic() - start}")

    if index.size != file_count + 1 { panic("the size is wrong") }
    for file in 0..file_count {
      if index.open("/a/{file}") != "record {file}" { panic("a file isn't back") }
    }
  })
}

// Checks that starting from a compacted million files takes about as long as putting them afresh.
// Run it by `stet build slow/start.stet -o tmp/start && tmp/start`.

import io
import pathindex { PathIndex }
import /test/support/common { started }
import /test/support/million_files { MillionFiles }

fn best_of_three<E>(work: fn() fails E) -> Duration fails E {
  var best = forever
  for _ in 0..3 {
    start = Clock.monotonic()
    work()
    best = min(best, Clock.monotonic() - start)
  }

  best
}

fn main() {
  files = MillionFiles.nested_in("/a")
  afresh = best_of_three(() => {
    var index = PathIndex<Text>.new()
    for folder in files.folders { index.make_folders(folder) }
    for file, path in files.paths { index.put(path, "{file}") }
  })

  from_store = io.with_temp_folder(store => {
    var index = started(store)
    files.put_in(edit index)
    index.compact()
    _ = take index
    best_of_three(() => _ = started(store))
  })

  Console.print("putting them afresh takes {afresh}, and a start takes {from_store}")
  if from_store > afresh * 2 { panic("a start should be about as quick") }
}

// What the tests in this folder share. Each of them runs a stored index on a simulated disk.

import pathindex { PathIndex }
import system { Disk, FakeDisk }
import pathindex/stored { StoredIndex }
import /test/support/common { started }

with Fs, Disk, FileInfo, FileControl = FakeDisk.new()

// Returns every path in order, and after each file's, an equals sign and its record.
pub fn listed(index: PathIndex<Text>) -> List<Text> {
  index.list("/")
    .map(path => if index.open(path) is some(record) { "{path}={record}" } else { path })
}

// The same for a stored index, whose walk and size have to agree with that.
pub fn contents(index: StoredIndex<Text>) -> List<Text> {
  var found = List<Text>()
  index.walk("/", (path, entry) => {
    found.push(if entry is :file(record) { "{path}={record}" } else { path })
  })

  expect found == listed(index.index) and index.size == found.size
  found
}

// Returns what a start finds after a power cut that loses all that wasn't synced.
pub fn after_a_restart(folder: Path = "store") -> List<Text> {
  Disk.restart(0)
  contents(started(folder))
}

// /f has been committed as "x". That's in the first log, and the second is empty.
pub fn with_one_file() -> StoredIndex<Text> {
  var index = started()
  index.put("/f", "x")
  index.commit()
  index
}

pub fn save(edit index: StoredIndex<Text>, is_compaction: Bool) {
  if is_compaction { index.compact() } else { index.commit() }
}

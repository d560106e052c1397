// What the tests in this folder share. Each of them runs a stored index on a simulated disk.

import pathindex { PathIndex }
import system { Disk, FakeDisk }
import pathindex/stored { StoredIndex }
import /test/support/common { started }

with Fs, Disk, FileInfo, FileControl = FakeDisk.new()

// Returns every path in order, and after each file's, an equals sign and its record.
pub fn listed(index: PathIndex<Text>) -> List<Text> {
  index.list("/")
    .map(path => if index.open(path) is some(record) { "{path}={record}" } else { path })
}

// The same for a stored index, whose walk and size have to agree with that.
pub fn contents(index: StoredIndex<Text>) -> List<Text> {
  var found = List<Text>()
  index.walk("/", (path, entry) => {
    found.push(if entry is :file(record) { "{path}={record}" } else { path })
  })

  expect found == listed(index.index) and index.size == found.size
  found
}

// Returns what a start finds after a power cut that loses all that wasn't synced.
pub fn after_a_restart(folder: Path = "store") -> List<Text> {
  Disk.restart(0)
  contents(started(folder))
}

// /f has been committed as "x". That's in the first log, and the second is empty.
pub fn with_one_file() -> StoredIndex<Text> {
  var index = started()
  index.put("/f", "x")
  index.commit()
  index
}

pub fn save(edit index: StoredIndex<Text>, is_compaction: Bool) {
  if is_compaction { index.compact() } else { index.commit() }
}

pub fn byte_counts(index: StoredIndex<Text>) -> (Int, Int) {
  (index.stored_bytes(), index.bytes_since_compaction())
}

pub const first_site: List<Text> = [
  "/www", "/www/live", "/www/live.txt=two", "/www/live/css", "/www/live/css/a.css=one",
]

pub const second_site: List<Text> = [
  "/www", "/www/live", "/www/live.txt=two", "/www/live/b.css=new", "/www/live/empty",
]

pub fn with_first_site() -> StoredIndex<Text> {
  var index = started()
  index.make_folders("/www/live/css")
  index.put("/www/live/css/a.css", "one")
  index.put("/www/live.txt", "two")
  index.commit()
  index
}

pub fn swap_sites(edit index: StoredIndex<Text>) {
  index.make_folders("/www/next/empty")
  index.put("/www/next/b.css", "new")
  index.exchange("/www/live", "/www/next")
  index.remove_tree("/www/next")
  index.commit()
}

// What a compaction leaves in the store, even when it fails.

import io
import system { Disk, FakeDisk }
import pathindex/stored { StoredIndex }
import /test/support/common { started }
import ./helpers { after_a_restart, contents, first_site, second_site, swap_sites, with_first_site }

with Fs, Disk, FileInfo, FileControl = FakeDisk.new()

fn bytes_on_disk() -> Int { Fs.files.values().sum(file => file.size) }

fn numbered_record(n: Int) -> Text { "{n}".pad_start(1000, '.') }

const odd_path = "/\t\né"

fn with_rewritten_file(times: Int) -> StoredIndex<Text> {
  var index = started()
  for n in 1..=times {
    index.put("/f", numbered_record(n))
    if n % 100 == 0 { index.commit() }
  }

  index.put(odd_path, "")
  index
}

test "compacting commits, and leaves only what's in the index" {
  var index = with_rewritten_file(10_000)
  expect index.stored_bytes() == bytes_on_disk() and index.bytes_since_compaction() > 10_000_000
  index.compact()
  compacted_size = bytes_on_disk()
  expect index.stored_bytes() == compacted_size < 20_000 and index.bytes_since_compaction() == 0

  Disk.restart(0)
  index = started()
  expect index.size == 2 and index.open("/f") == numbered_record(10_000)
  expect index.open(odd_path) == "" and index.bytes_since_compaction() == 0

  index.remove_file("/f")
  index.commit()
  Disk.restart(0)
  index = started()
  expect index.stored_bytes() == bytes_on_disk()
  expect index.bytes_since_compaction() == bytes_on_disk() - compacted_size > 0
}

// The disk is changed in the same steps however long the old log is, so this one is shorter.
test "a power cut during a compaction loses no record" {
  var index = with_rewritten_file(200)
  Disk.garbles_torn_writes = true
  changes_before_cut = each(0..=24)
  Disk.power_loss_after = changes_before_cut
  is_compacted = {
    index.compact()
    true
  } catch :disk(_) {
    false
  }

  expect is_compacted or changes_before_cut < 24

  Disk.restart(each(0..6))
  index = started()
  expect index.open("/f") == numbered_record(200) and index.stored_bytes() == bytes_on_disk()
  if is_compacted {
    expect index.open(odd_path) == "" and index.stored_bytes() < 20_000
  }
}

test "a compacted store's size doesn't depend on how the index came about" {
  var index = with_first_site()
  for _ in 0..each(0..3) { index.compact() }
  swap_sites(edit index)
  index.compact()

  var direct = started("direct")
  direct.make_folders("/www/live/empty")
  direct.put("/www/live/b.css", "new")
  direct.put("/www/live.txt", "two")
  direct.compact()
  expect index.stored_bytes() == direct.stored_bytes() == bytes_on_disk() / 2
  expect after_a_restart() == second_site
}

test "an index is compacted whole, whether it fills no batch or several" {
  var index = started()
  for n in 0..each(0, 600) { index.put("/{n}", numbered_record(n)) }
  index.compact()
  expect after_a_restart() == contents(index)
}

test "a compaction with no room gives it back, and leaves nothing to commit" {
  var index = with_first_site()
  before = bytes_on_disk()
  Fs.free_bytes = 50
  expect index.compact() fails :disk(io.Error { reason: :full, .. })
  expect index.stored_bytes() == bytes_on_disk() == before

  changes_before = Disk.changes_tried
  index.commit()
  expect Disk.changes_tried == changes_before and after_a_restart() == first_site
}

test "names that differ only in case or Unicode form stay apart, through a compaction too" {
  var index = started()
  index.put("/a", "1")
  index.put("/A", "2")
  index.put("/\u{e9}", "3")
  index.put("/e\u{301}", "4")
  wanted: List<Text> = ["/A=2", "/a=1", "/e\u{301}=4", "/\u{e9}=3"]
  expect index.size == 4 and contents(index) == wanted

  index.compact()
  expect after_a_restart() == wanted
}

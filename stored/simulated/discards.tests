// What a discard undoes and what it keeps, even when it fails.

import io
import pathindex { Refusal }
import system { Disk, FakeDisk }
import pathindex/stored { StoredIndex }
import /test/support/common { started }
import ./helpers { after_a_restart, byte_counts, contents, with_one_file }

with Fs, Disk, FileInfo, FileControl = FakeDisk.new()

test "a discard brings back a site that was swapped out, and later commits don't store the swap" {
  var index = started()
  index.make_folders("/www/live/empty")
  index.put("/www/live/index.html", "old")
  index.commit()
  index.make_folders("/www/next")
  index.put("/www/next/index.html", "new")
  index.exchange("/www/live", "/www/next")
  index.remove_tree("/www/next")
  expect index.open("/www/live/index.html") == "new"

  index.discard()
  expect index.open("/www/live/index.html") == "old" and index.size == 4
  expect index.list("/") == ["/www", "/www/live", "/www/live/empty", "/www/live/index.html"]

  index.put("/www/x", "x")
  index.commit()
  expect after_a_restart()
    == ["/www", "/www/live", "/www/live/empty", "/www/live/index.html=old", "/www/x=x"]
}

test "a discard before any commit empties the index, and leaves nothing to commit" {
  var index = started()
  index.make_folders("/a/b")
  index.put("/a/b/f", "1")
  index.discard()
  expect index.size == 0
  expect index.put("/a/g", "2") fails Refusal { reason: :missing, path: "/a" }

  changes_before = Disk.changes_tried
  index.commit()
  expect Disk.changes_tried == changes_before
}

test "a discard keeps what was compacted and committed, and a second one doesn't touch the disk" {
  var index = started()
  index.put("/f", "1")
  index.put("/g", "2")
  index.compact()
  index.put("/h", "3")
  index.commit()
  counts = byte_counts(index)
  index.put("/f", "9")
  index.remove_file("/g")
  index.rename("/h", "/g")
  index.discard()
  expect contents(index) == ["/f=1", "/g=2", "/h=3"]
  expect byte_counts(index) == counts

  // Any call of the disk would fail, and use this up.
  Disk.failing_calls = [0]
  index.discard()
  expect Disk.failing_calls == [0] and contents(index) == ["/f=1", "/g=2", "/h=3"]
}

// /f has been committed as "x", and is now "y".
fn with_changed_file() -> StoredIndex<Text> {
  var index = with_one_file()
  index.put("/f", "y")
  index
}

// stored/store.tests tries a start in the middle of the reading.
test "a discard never lets go of the store" {
  var index = with_changed_file()
  lock_calls = Disk.lock.calls.size
  index.discard()
  expect Disk.lock.calls.size == lock_calls and index.open("/f") == "x"
  expect started() fails :in_use
}

test "a discard that can't read the disk keeps the changes, to be discarded or committed later" {
  var index = with_changed_file()
  Disk.failing_calls = [each(0, 1), 0, 0, 0]
  expect index.discard() fails :disk(_)
  expect contents(index) == ["/f=y"]

  Disk.failing_calls = []
  wanted: Text = each("/f=x", "/f=y")
  if wanted == "/f=x" { index.discard() } else { index.commit() }
  expect contents(index) == [wanted] and after_a_restart() == [wanted]
}

test "a discard of a damaged store fails as a start does, and keeps the changes" {
  var index = with_changed_file()
  at = each(0..Fs.files["store/pathindex.0"].size)
  if each(false, true) {
    Fs.files["store/pathindex.0"].truncate(at)
  } else {
    Fs.files["store/pathindex.0"][at] ^= 1
  }

  before = copy Fs.files
  index.discard() catch error {
    expect error is :damaged(_) and contents(index) == ["/f=y"] and Fs.files == before
    _ = take index
    expect started() fails error
    return
  }

  panic("the damage wasn't noticed")
}

test "a failed commit that's been discarded doesn't come back at a restart" {
  var index = with_changed_file()

  // The commit fails, and so do its own cleanup and the first discard's.
  Disk.failing_changes = [each(0..7), 0, 0]
  expect index.commit() fails :disk(_)
  expect index.discard() fails :disk(_)
  expect contents(index) == ["/f=y"]

  index.discard()
  expect contents(index) == ["/f=x"]
  Disk.restart(each(0..4))
  expect contents(started()) == ["/f=x"]
}

test "a discard works on a full disk, after the commit that filled it" {
  var index = with_changed_file()
  Fs.free_bytes = 0
  expect index.commit() fails :disk(io.Error { reason: :full, .. })
  index.discard()
  expect contents(index) == ["/f=x"]
}

test "a discard doesn't undo what a failed compaction has committed" {
  var index = with_changed_file()
  Fs.free_bytes = 25
  expect index.compact() fails :disk(io.Error { reason: :full, .. })
  index.put("/g", "z")
  index.discard()
  expect contents(index) == ["/f=y"] and after_a_restart() == ["/f=y"]
}

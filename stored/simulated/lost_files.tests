// What a running index does when its files are removed or replaced, or its folder is moved.

import io
import system { Disk, FakeDisk }
import pathindex/stored { Damage, Flaw, StoreError }
import /test/support/common { failure_of, started }
import ./helpers { after_a_restart, contents, save, with_one_file }
import ./meddling { Loss, Meddler, first_log, head, lose, second_log, store_files, take_snapshot }

with Fs, Disk, FileInfo, FileControl = FakeDisk.new()

test "a write to a file that's been replaced, and lives on in a snapshot, isn't lost" {
  var index = with_one_file()
  (file, is_compaction) = each((first_log, false), (head, false), (second_log, true))
  take_snapshot()
  lose(file, :replaced_by_a_copy)
  index.put("/g", "y")
  is_saved = failure_of(() => save(edit index, is_compaction)) is none

  found = after_a_restart()
  expect found == ["/f=x", "/g=y"] or (found == ["/f=x"] and not is_saved)
}

type FolderMove = stays | before_the_loss | after_the_loss

test "whichever file has left the store, a restart finds whatever has succeeded" {
  var index = with_one_file()
  if each(false, true) { index.compact() }
  if each(false, true) { take_snapshot() }

  (name, loss) = (each(io.list_names("store")), each(Loss.all))
  held_nothing = io.read("store/{name}").is_empty()
  move = each(FolderMove.all)
  folder: Path = if move is :stays { "store" } else { "moved" }
  if move is not :before_the_loss { lose("store/{name}", loss) }
  if move is not :stays { io.rename("store", folder) }
  if move is :before_the_loss { lose("moved/{name}", loss) }

  index.put("/g", "y")
  is_saved = failure_of(() => save(edit index, each(false, true))) is none
  expect contents(index) == ["/f=x", "/g=y"]

  if is_saved {
    expect after_a_restart(folder) == ["/f=x", "/g=y"]
  } else if held_nothing or loss is :replaced_by_a_copy {
    expect after_a_restart(folder).join(" ") is "/f=x" | "/f=x /g=y"
  }
}

test "nothing is lost if a file is replaced during a commit or a compaction" {
  var index = with_one_file()
  if each(false, true) { take_snapshot() }
  index.put("/g", "y")

  is_compaction = each(false, true)
  var meddler = Meddler {
    steps_to_wait: each(0..if is_compaction { 16 } else { 7 }),
    file: store_files[each(0..3)],
    disturbance: :lost(:replaced_by_a_copy),
  }

  is_saved = with Disk = edit meddler { failure_of(() => save(edit index, is_compaction)) is none }
  expect meddler.steps_to_wait < 0
  index.put("/h", "z")
  is_saved_later = failure_of(() => save(edit index, each(false, true))) is none

  found = after_a_restart().join(" ")
  expect found == "/f=x /g=y /h=z"
    or (not is_saved_later and (found == "/f=x /g=y" or (found == "/f=x" and not is_saved)))
}

test "a running index goes on without its empty log" {
  var index = with_one_file()
  lose(second_log, each(Loss.all))
  index.put("/g", "y")
  index.commit()
  index.compact() catch :disk(_) {}
  index.put("/h", "z")
  index.discard()
  index.put("/i", "w")
  index.commit()
  expect after_a_restart() == ["/f=x", "/g=y", "/i=w"]
}

test "a running index goes on if the spare log is lost as a compaction fills it" {
  var index = with_one_file()
  if each(false, true) { take_snapshot() }
  var meddler = Meddler {
    steps_to_wait: each(0..7),
    file: second_log,
    disturbance: :lost(each(Loss.all)),
  }

  with Disk = edit meddler { expect index.compact() fails :disk(_) }
  index.put("/g", "y")
  index.commit()
  index.put("/h", "z")
  index.discard()
  expect after_a_restart() == ["/f=x", "/g=y"]
}

test "a log that has left is damage, which a compaction mends without touching the snapshot" {
  var index = with_one_file()
  take_snapshot()
  (loss, flaw) = each((Loss.removed, Flaw.missing), (Loss.replaced_by_a_copy, Flaw.replaced))
  lose(first_log, loss)
  before = io.read("snapshot/pathindex.0")
  index.put("/g", "y")
  error = StoreError.damaged(Damage { file: "pathindex.0", at: 0, flaw })
  expect index.commit() fails error
  expect index.discard() fails error

  index.compact()
  index.put("/h", "z")
  index.commit()
  expect io.read("snapshot/pathindex.0") == before
  expect after_a_restart() == ["/f=x", "/g=y", "/h=z"]
}

test "a head that has left is damage, and a discard with no changes finds out that it's back" {
  var index = with_one_file()
  io.rename(head, "elsewhere")
  expect index.compact() fails :damaged(Damage { file: "pathindex.head", flaw: :missing, .. })
  io.rename("elsewhere", head)
  index.discard()
  index.put("/g", "y")
  index.commit()
  expect after_a_restart() == ["/f=x", "/g=y"]
}

test "a store goes with its folder, even if a copy takes its place" {
  var index = with_one_file()
  io.rename("store", "moved")
  has_copy = each(false, true)
  if has_copy {
    io.make_folders("store")
    for name in io.list_names("moved") { io.copy_file("moved/{name}", "store/{name}") }
  }

  index.put("/g", "y")
  index.compact()
  index.put("/h", "z")
  index.discard()
  index.put("/i", "w")
  index.commit()
  expect after_a_restart("moved") == ["/f=x", "/g=y", "/i=w"]
  if has_copy { expect after_a_restart() == ["/f=x"] }
}

test "a folder that has both moved and changed takes no commit until it's moved back" {
  var index = with_one_file()
  io.rename("store", "moved")
  io.save("moved/notes", "")
  index.put("/g", "y")
  expect index.commit() fails :disk(io.Error { reason: :changed, .. })

  io.rename("moved", "store")
  index.commit()
  io.rename("store", "moved")
  io.save("store", "a file in its place")
  index.compact()
  expect after_a_restart("moved") == ["/f=x", "/g=y"]
}

fn message_of(call: fn() fails StoreError) -> Text? { failure_of(call).map(error => "{error}") }

test "an index that loses both logs before its first commit saves nothing until it restarts" {
  var index = started()
  for log in [first_log, second_log] { lose(log, :removed) }
  index.put("/f", "x")
  expect message_of(() => index.commit()) == "the store is damaged: pathindex.0 is missing"
  expect index.compact() fails :disk(_)
  expect index.open("/f") == "x"

  _ = take index
  var again = started()
  expect again.size == 0
  again.put("/g", "y")
  again.commit()
  expect after_a_restart() == ["/g=y"]
}

test "a head that's replaced by a copy stops commits, discards and compactions" {
  var index = with_one_file()
  lose(head, :replaced_by_a_copy)
  index.put("/g", "y")
  message = "the store is damaged: pathindex.head was replaced while it was in use"
  expect message_of(() => index.commit()) == message
  expect message_of(() => index.discard()) == message
  expect message_of(() => index.compact()) == message
  expect index.open("/g") == "y"
  expect after_a_restart() == ["/f=x"]
}

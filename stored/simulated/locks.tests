// A store has one holder, even after some of its files have been removed or replaced.

import system { Disk, FakeDisk }
import /test/support/common { failure_of, started }
import ./helpers { after_a_restart, save, with_one_file }
import ./meddling { Loss, first_log, lose, store_files, take_snapshot }

with Fs, Disk, FileInfo, FileControl = FakeDisk.new()

test "losing the empty first log doesn't let in a second holder" {
  with_one_file().compact()
  var index = started()
  lose(first_log, each(Loss.all))
  expect started() fails :in_use

  index.put("/g", "y")
  index.commit()
  expect after_a_restart() == ["/f=x", "/g=y"]
}

test "a store is in use for as long as any of its holder's files is in place" {
  var holder = if each(false, true) { with_one_file() } else { started() }
  if each(false, true) { holder.compact() }
  if each(false, true) { take_snapshot() }

  kept = each(0..store_files.size)
  for at, file in store_files {
    if at != kept and each(false, true) { lose(file, each(Loss.all)) }
  }

  expect started() fails :in_use
  _ = take holder
}

test "a file stays held through a failure of the disk, and through a failure to recover" {
  var holder = with_one_file()
  holder.put("/g", "y")
  Disk.failing_changes = [each(0..14), each(0..4)]
  expect holder.compact() fails :disk(_)
  Disk.failing_changes = []

  kept = each(0..store_files.size)
  for at, file in store_files {
    if at != kept { lose(file, :replaced_by_a_copy) }
  }

  expect started() fails :in_use
  _ = take holder
}

test "once all its files have been replaced, a holder can't commit beside the next" {
  var first = with_one_file()
  if each(false, true) { take_snapshot() }
  for file in store_files { lose(file, :replaced_by_a_copy) }

  var second = started()
  second.put("/b", "y")
  second.commit()
  first.put("/a", "z")
  expect failure_of(() => save(edit first, each(false, true))) is not none
  expect after_a_restart() == ["/b=y", "/f=x"]
}

import system { FakeDisk }
import ./errors { Damage }

fn disk_with_head() -> FakeDisk {
  var disk = FakeDisk.new()
  disk.files["head"] = new_file()
  disk.garbles_torn_writes = true
  disk
}

with Fs, Disk, FileInfo, FileControl = disk_with_head()

fn reopened() -> HeadFile { HeadFile.read(io.open_to_write("head", create: false)) }

const first = Head { log: 1, compacted_size: 300, size: 5_000_000_000, checksum: 0xdead_beef }
const second = Head { size: 7, checksum: 1 }

test "a head reads back, and saving it again changes no byte" {
  var heads = reopened()
  expect heads.head() == Head {}
  heads.save(first)
  Disk.restart(0)

  before = copy Fs.files["head"]
  heads = reopened()
  expect heads.head() == first and not heads.is_settled_on(first)
  heads.save(first)
  expect heads.is_settled_on(first) and Fs.files["head"] == before
}

test "a power cut during a save leaves the old head or the new" {
  var heads = reopened()
  heads.save(first)
  Disk.power_loss_after = each(0..=4)
  heads.save(second) catch _ {}
  Disk.restart(each(0..8))

  found = reopened().head()
  expect found == second or (found == first and not heads.is_settled_on(second))
}

test "a head that was found and saved stays, though the run before left a failed sync" {
  var heads = reopened()
  heads.save(first)
  Fs.failing_changes = [each(0..4)]
  expect heads.save(second) fails io.Error { .. }
  Disk.kill_process()

  heads = reopened()
  found = heads.head()
  expect found == first or found == second
  heads.save(found)
  Disk.restart(each(0..4))
  expect reopened().head() == found
}

test "one damaged copy loses nothing, and two are refused" {
  var heads = reopened()
  heads.save(first)
  (at, copy_start) = (each(0..copy_size), each(0, block_size))
  Fs.files["head"][copy_start + at] ^= 1
  expect reopened().head() == first

  Fs.files["head"][block_size - copy_start + at] ^= 1
  expect reopened() fails StoreError.damaged(Damage { flaw: :bad_checksum, .. })
}

test "a head file that a crash has left too long is read, and cut back" {
  Fs.files["head"].push(0)
  var heads = reopened()
  heads.save(heads.head())
  expect Fs.files["head"] == new_file()
}

test "a head file that no crash could leave is refused" {
  var heads = reopened()
  heads.save(first)
  heads.save(second)
  Fs.files["head"][..copy_size].copy_from(new_file()[..copy_size])
  expect reopened() fails StoreError.damaged(Damage { flaw: :bad_contents, .. })

  Fs.files["head"].truncate(block_size)
  expect reopened() fails StoreError.damaged(Damage { flaw: :wrong_size, .. })
}

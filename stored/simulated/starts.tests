// Which stores a start accepts, and which it refuses.

import bytes
import codec
import file_details
import grants
import io
import system { Disk, FakeDisk }
import pathindex/stored { Damage, StoredIndex }
import /test/support/common { started }
import ../changes { Change }
import ../errors
import ../store { Store }
import ./helpers { after_a_restart, contents, first_site, save, with_first_site, with_one_file }
import ./meddling { first_log, second_log, store_files }

with Fs, Disk, FileInfo, FileControl = FakeDisk.new()

fn from_hex(digits: Str) -> List<u8> { codec.from_hex(digits) else panic("it's hex") }

test "a store that an earlier version wrote still starts" {
  var head =
    from_hex("060000000000000070617468696478310115000000000000002a0000000000000033a6f6c05d7e60cb")
  head.grow_to(4096, 0)
  Fs.files["store/pathindex.head"] = head
    + from_hex("070000000000000070617468696478310115000000000000002a0000000000000033a6f6c0ff0f0534")
  Fs.files["store/pathindex.0"] = []
  Fs.files["store/pathindex.1"] =
    from_hex("0900000000000000886d4d92c29cf0422f66424178090000000000000033a6f6c0c29cf0422f67424179")
  expect contents(started()) == ["/f=x", "/g=y"]
}

test "a store starts on a full disk" {
  _ = with_first_site()
  Fs.free_bytes = 0
  expect after_a_restart() == first_site
}

test "a changed record stops the start, and is left as it is" {
  var index = started()
  for name in ["first", "second", "third"] {
    index.put("/{name}", "the {name} record")
    index.commit()
  }

  _ = take index
  at = Fs.files["store/pathindex.0"].find_bytes("the first record") else panic("it was committed")
  Fs.files["store/pathindex.0"][at] = 'T'
  before = copy Fs.files
  error = errors.damaged("pathindex.0", 0, :bad_checksum)
  expect started() fails error
  expect Fs.files == before
  expect "{error}" == "the store is damaged: pathindex.0 doesn't match its checksum, at byte 0"
}

test "a change that's intact, but that no index would have accepted, stops the start" {
  batch = each(bytes.encode(Change.remove_tree("/missing")), [u8(0xff)].list())
  var store = Store.start(grants.writable("store"), _ => true)
  store.append(batch)
  _ = take store
  expect started() fails :damaged(Damage { flaw: :bad_contents, .. })
}

test "a record of another type stops the start, even with a crash's leftovers to drop" {
  _ = with_first_site()
  Fs.files["store/pathindex.0"].extend("half a batch")
  before = copy Fs.files
  expect StoredIndex<Int>.start(grants.writable("store")) fails :unreadable_record(
    "/www/live/css/a.css"
  )
  expect Fs.files == before
}

test "a store starts and compacts without its empty log" {
  _ = with_one_file()
  io.remove(second_log)
  var index = started()
  expect index.open("/f") == "x"
  index.compact()
  expect after_a_restart() == ["/f=x"]
}

test "a store doesn't start without the log that has its data" {
  _ = with_one_file()
  io.remove(first_log)
  before = copy Fs.files
  expect started() fails :damaged(Damage { file: "pathindex.0", flaw: :missing, .. })
  expect Fs.files == before
}

// A store that's new or has one file, and that may have been compacted into either log.
fn in_each_state() -> StoredIndex<Text> {
  var index = if each(false, true) { with_one_file() } else { started() }
  for _ in 0..each(0..3) { index.compact() }
  index
}

test "a start refuses a store only if a missing file held something, and then makes no file" {
  _ = in_each_state()
  committed = after_a_restart()
  var has_lost_something = false
  for file in store_files {
    if each(false, true) {
      has_lost_something = has_lost_something or not io.read(file).is_empty()
      io.remove(file)
    }
  }

  if Fs.files.values().all(file => file.is_empty()) {
    // With no head and no data, nothing shows that there was a store.
    expect after_a_restart().is_empty()
  } else if has_lost_something {
    before = copy Fs.files
    expect started() fails :damaged(Damage { flaw: :missing, .. })
    expect Fs.files == before
  } else {
    var index = started()
    index.put("/g", "y")
    save(edit index, each(false, true))
    expect started() fails :in_use
    expect after_a_restart() == committed + ["/g=y"]
  }
}

test "a missing log isn't made again by a start that refuses the other" {
  _ = with_one_file()
  io.remove(second_log)
  expect StoredIndex<Int>.start(grants.writable("store")) fails :unreadable_record("/f")
  Fs.files["store/pathindex.0"][12] ^= 1
  expect started() fails :damaged(Damage { flaw: :bad_checksum, .. })
  expect not io.exists(second_log)
}

test "a start that fails as it makes a log again leaves that for the next" {
  _ = with_one_file()
  io.remove(second_log)
  changes_before_fault = each(0..16)
  if each(false, true) {
    Disk.failing_changes = [changes_before_fault]
    _ = started() catch :disk(_) {}
    Disk.failing_changes = []
  } else {
    Disk.power_loss_after = changes_before_fault
    _ = started() catch :disk(_) {}
    Disk.restart(each(0..4))
  }

  started().compact()
  expect after_a_restart() == ["/f=x"]
}

test "a store's file can be a link to another in its folder" {
  _ = with_one_file()
  name = each(io.list_names("store"))
  io.rename("store/{name}", "store/target")
  file_details.make_symlink("target", "store/{name}")
  var index = started()
  index.put("/g", "y")
  index.compact()
  _ = take index
  expect contents(started()) == ["/f=x", "/g=y"]
}

// Which stores a start accepts, and which it refuses.

import bytes
import codec
import grants
import system { FakeDisk }
import pathindex/stored { Damage, StoredIndex }
import /test/support/common { started }
import ../changes { Change }
import ../errors
import ../store { Store }
import ./helpers { after_a_restart, contents, first_site, with_first_site }

with Fs, Disk, FileInfo, FileControl = FakeDisk.new()

fn from_hex(digits: Str) -> List<u8> { codec.from_hex(digits) else panic("it's hex") }

test "a store that an earlier version wrote still starts" {
  var head =
    from_hex("060000000000000070617468696478310115000000000000002a0000000000000033a6f6c05d7e60cb")
  head.grow_to(4096, 0)
  Fs.files["store/pathindex.head"] = head
    + from_hex("070000000000000070617468696478310115000000000000002a0000000000000033a6f6c0ff0f0534")
  Fs.files["store/pathindex.0"] = []
  Fs.files["store/pathindex.1"] =
    from_hex("0900000000000000886d4d92c29cf0422f66424178090000000000000033a6f6c0c29cf0422f67424179")
  expect contents(started()) == ["/f=x", "/g=y"]
}

test "a store starts on a full disk" {
  _ = with_first_site()
  Fs.free_bytes = 0
  expect after_a_restart() == first_site
}

test "a changed record stops the start, and is left as it is" {
  var index = started()
  for name in ["first", "second", "third"] {
    index.put("/{name}", "the {name} record")
    index.commit()
  }

  _ = take index
  at = Fs.files["store/pathindex.0"].find_bytes("the first record") else panic("it was committed")
  Fs.files["store/pathindex.0"][at] = 'T'
  before = copy Fs.files
  error = errors.damaged("pathindex.0", 0, :bad_checksum)
  expect started() fails error
  expect Fs.files == before
  expect "{error}" == "the store is damaged: pathindex.0 doesn't match its checksum, at byte 0"
}

test "so does a change that's intact, but that no index would have accepted" {
  batch = each(bytes.encode(Change.remove_tree("/missing")), [u8(0xff)].list())
  var store = Store.start(grants.writable("store"), _ => true)
  store.append(batch)
  _ = take store
  expect started() fails :damaged(Damage { flaw: :bad_contents, .. })
}

test "so does a record of another type, even with a crash's leftovers to drop" {
  _ = with_first_site()
  Fs.files["store/pathindex.0"].extend("half a batch")
  before = copy Fs.files
  expect StoredIndex<Int>.start(grants.writable("store")) fails :unreadable_record(
    "/www/live/css/a.css"
  )
  expect Fs.files == before
}

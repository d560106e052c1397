// Which records can be stored, and how they come back.

import bytes { Anywhere, Bytes }
import grants
import system { FakeDisk }
import pathindex/stored { StoreError, StoredIndex, has_waiting_changes }
import /test/support/common { failure_of, started }
import ./helpers { with_one_file }

with Fs, Disk, FileInfo, FileControl = FakeDisk.new()

fn expect_comes_back<T: Owned + Bytes<Anywhere> + Equal + Copy>(folder: Path, record: T) {
  var index = StoredIndex<T>.start(grants.writable(folder))
  index.put("/f", record)
  index.commit()
  _ = take index
  expect StoredIndex<T>.start(grants.writable(folder)).open("/f") == some(record)
}

data Asset is Bytes { etag: [u8; 4], headers: Map<Text, Text>, expires: Moment? }

test "any record that has bytes comes back" (number: Int, text: Text, asset: Asset, maybe: u8?) {
  expect_comes_back("numbers", number)
  expect_comes_back("texts", text)
  expect_comes_back("assets", asset)
  expect_comes_back("optionals", maybe)
}

type Nest = empty | holding(Nest)
Nest is Bytes

fn nest(depth: Int) -> Nest {
  if depth == 0 { :empty } else { :holding(nest(depth - 1)) }
}

// It writes any number, but only reads an even one.
type Even { number: Int }

Even is StandIn {
  fn stand_in(self) -> Int { @number }
  fn from_stand_in(take number: Int) -> Even? {
    if number % 2 == 0 { Even { number } } else { none }
  }
}

test "a record that couldn't be read back isn't accepted" {
  expect_comes_back("shallow", nest(100))
  var nests = StoredIndex<Nest>.start(grants.writable("deep"))
  expect nests.put("/f", nest(300)) fails StoreError.unwritable_record("/f")
  expect nests.size == 0 and nests.open("/f") is none and not has_waiting_changes(nests)

  var evens = StoredIndex<Even>.start(grants.writable("evens"))
  expect evens.put("/f", Even { number: 1 }) fails StoreError.unwritable_record("/f")
}

fn started_with_numbers() -> StoredIndex<Int> { StoredIndex<Int>.start(grants.writable("store")) }

test "a record that's been removed has to be readable until the next compaction" {
  var index = with_one_file()
  index.remove_file("/f")
  index.commit()
  _ = take index
  failure = failure_of(() => _ = started_with_numbers()) else panic("a text isn't an Int")
  expect "{failure}" == "the stored record of /f can't be read as this type"

  started().compact()
  expect started_with_numbers().size == 0
}

data Page { title: Text, hits: Int = 0 }
Page is Bytes { skip hits }

test "a discard resets what a record doesn't store, unless it has nothing to undo" {
  var index = StoredIndex<Page>.start(grants.writable("store"))
  index.put("/f", Page { title: "home", hits: 7 })
  index.commit()
  index.discard()
  expect index.open("/f") == Page { title: "home", hits: 7 }

  index.make_folders("/d")
  index.discard()
  expect index.open("/f") == Page { title: "home", hits: 0 }
}

data PriceV1 is Bytes { dollars: u32 }
data Price { cents: Int }

Price is Bytes {
  version = 2
  fn upgrade(take old: PriceV1) -> Price { Price { cents: Int(old.dollars) * 100 } }
}

data EarlierProduct { price: PriceV1 }
EarlierProduct is Bytes { is_saved = true }

data Product { price: Price }
Product is Bytes { is_saved = true }

test "a versioned record is upgraded inside one that says is_saved" {
  var index = StoredIndex<EarlierProduct>.start(grants.writable("store"))
  index.put("/f", EarlierProduct { price: PriceV1 { dollars: 3 } })
  index.commit()
  _ = take index
  expect StoredIndex<Product>.start(grants.writable("store")).open("/f")?.price.cents == 300
}

import codec
import io
import random
import system { FakeDisk }
import /test/support/common { failure_of, started }
import ./stored/simulated/helpers { after_a_restart, contents, listed, save, with_one_file }

with Fs, Disk, FileInfo, FileControl = FakeDisk.new()

const first_site: List<Text> = [
  "/www", "/www/live", "/www/live.txt=two", "/www/live/css", "/www/live/css/a.css=one",
]

const second_site: List<Text> = [
  "/www", "/www/live", "/www/live.txt=two", "/www/live/b.css=new", "/www/live/empty",
]

fn with_first_site() -> StoredIndex<Text> {
  var index = started()
  index.make_folders("/www/live/css")
  index.put("/www/live/css/a.css", "one")
  index.put("/www/live.txt", "two")
  index.commit()
  index
}

fn swap_sites(edit index: StoredIndex<Text>) {
  index.make_folders("/www/next/empty")
  index.put("/www/next/b.css", "new")
  index.exchange("/www/live", "/www/next")
  index.remove_tree("/www/next")
  index.commit()
}

test "what's committed comes back, and what isn't is gone" {
  var index = with_first_site()
  index.put("/www/b", "three")
  expect index.open("/www/b") == "three" and index.size == 6
  _ = take index

  again = started()
  expect again.size == 5
  expect again.list("/")
    == ["/www", "/www/live", "/www/live.txt", "/www/live/css", "/www/live/css/a.css"]
  expect again.open("/www/live/css/a.css") == "one" and again.open("/www/live.txt") == "two"
  expect again.open("/www/b") is none
  expect again.children("/www") == ["/www/live", "/www/live.txt"] and again.kind("/www") == :folder
}

test "a swapped site stays swapped" {
  _ = with_first_site()
  var index = started()
  swap_sites(edit index)
  expect after_a_restart() == second_site
}

test "a power cut during a swap leaves the old site or the new, and more can be committed" {
  _ = with_first_site()
  Disk.garbles_torn_writes = each(false, true)
  changes_before_cut = each(0..=20)
  Disk.power_loss_after = changes_before_cut
  is_committed = {
    var index = started()
    swap_sites(edit index)
    true
  } catch StoreError.disk(_) {
    false
  }

  expect is_committed or changes_before_cut < 20
  Disk.restart(each(0..6))
  var index = started()
  found = contents(index)
  expect found == second_site or (found == first_site and not is_committed)

  index.put("/z", "more")
  index.commit()
  expect after_a_restart() == found + ["/z=more"]
}

test "after refusals, a commit writes nothing" {
  var index = with_first_site()
  swap_sites(edit index)
  before = copy Fs.files
  _ = take index

  var again = started()
  changes_before = Disk.changes_tried
  expect again.rename("/www", "/www/live/x") fails Refusal { reason: :inside_itself, path: "/www" }
  expect again.put("/nope/f", "x") fails Refusal { reason: :missing, path: "/nope" }
  expect again.make_folders("/www/live.txt/x") fails Refusal { reason: :not_a_folder, .. }
  expect again.remove_file("/www") fails Refusal { reason: :not_a_file, .. }
  expect again.remove_tree("/") fails Refusal { reason: :is_root, .. }
  expect again.exchange("/www", "www") fails Refusal { reason: :bad_path, .. }
  again.commit()
  expect Disk.changes_tried == changes_before and Fs.files == before
  expect contents(again) == second_site
}

fn bytes_written() -> Int { Disk.write_at.calls.sum(call => call.args.data.size) }

// Returns how much is written to commit a rename, an exchange and a removal of one folder.
fn costs_of_moves(folder: Path, file_count: Int) -> List<Int> {
  var index = started(folder)
  index.make_folders("/a")
  index.make_folders("/c")
  for n in 0..file_count { index.put("/a/{n}", "record {n}") }
  index.commit()

  List.filled_by(3, step => {
    before = bytes_written()
    match step {
      0 => index.rename("/a", "/b")
      1 => index.exchange("/b", "/c")
      else => index.remove_tree("/c")
    }

    index.commit()
    bytes_written() - before
  })
}

test "moving or removing a folder writes as much for many files as for one" {
  costs = costs_of_moves("small", 1)
  expect costs_of_moves("large", 2000) == costs and costs.all(cost => 0 < cost < 200)
}

fn disk_calls_of_a_commit(folder: Path, file_count: Int) -> (Int, Int) {
  var index = started(folder)
  for n in 0..file_count { index.put("/{n}", "record {n}") }
  index.compact()
  index.put("/f", "x")
  (reads_before, changes_before) = (Disk.read_at.calls.size, Disk.changes_tried)
  index.commit()
  (Disk.read_at.calls.size - reads_before, Disk.changes_tried - changes_before)
}

test "a commit reads and syncs as often in a large index as in a small one" {
  expect disk_calls_of_a_commit("large", 2000) == disk_calls_of_a_commit("small", 1)
}

fn bytes_on_disk() -> Int { Fs.files.values().sum(file => file.size) }

fn numbered_record(n: Int) -> Text { "{n}".pad_start(1000, '.') }

const odd_path = "/\t\né"

fn with_rewritten_file(times: Int) -> StoredIndex<Text> {
  var index = started()
  for n in 1..=times {
    index.put("/f", numbered_record(n))
    if n % 100 == 0 { index.commit() }
  }

  index.put(odd_path, "")
  index
}

test "compacting commits, and leaves only what's in the index" {
  var index = with_rewritten_file(10_000)
  expect index.stored_bytes() == bytes_on_disk() and index.bytes_since_compaction() > 10_000_000
  index.compact()
  compacted_size = bytes_on_disk()
  expect index.stored_bytes() == compacted_size < 20_000 and index.bytes_since_compaction() == 0

  Disk.restart(0)
  index = started()
  expect index.size == 2 and index.open("/f") == numbered_record(10_000)
  expect index.open(odd_path) == "" and index.bytes_since_compaction() == 0

  index.remove_file("/f")
  index.commit()
  Disk.restart(0)
  index = started()
  expect index.stored_bytes() == bytes_on_disk()
  expect index.bytes_since_compaction() == bytes_on_disk() - compacted_size > 0
}

// The disk is changed in the same steps however long the old log is, so this one is shorter.
test "a power cut during a compaction loses no record" {
  var index = with_rewritten_file(200)
  Disk.garbles_torn_writes = true
  changes_before_cut = each(0..=24)
  Disk.power_loss_after = changes_before_cut
  is_compacted = {
    index.compact()
    true
  } catch :disk(_) {
    false
  }

  expect is_compacted or changes_before_cut < 24

  Disk.restart(each(0..6))
  index = started()
  expect index.open("/f") == numbered_record(200) and index.stored_bytes() == bytes_on_disk()
  if is_compacted {
    expect index.open(odd_path) == "" and index.stored_bytes() < 20_000
  }
}

test "a compacted store's size doesn't depend on how the index came about" {
  var index = with_first_site()
  for _ in 0..each(0..3) { index.compact() }
  swap_sites(edit index)
  index.compact()

  var direct = started("direct")
  direct.make_folders("/www/live/empty")
  direct.put("/www/live/b.css", "new")
  direct.put("/www/live.txt", "two")
  direct.compact()
  expect index.stored_bytes() == direct.stored_bytes() == bytes_on_disk() / 2
  expect after_a_restart() == second_site
}

test "an index is compacted whole, whether it fills no batch or several" {
  var index = started()
  for n in 0..each(0, 600) { index.put("/{n}", numbered_record(n)) }
  index.compact()
  expect after_a_restart() == contents(index)
}

test "a compaction with no room gives it back, and leaves nothing to commit" {
  var index = with_first_site()
  before = bytes_on_disk()
  Fs.free_bytes = 50
  expect index.compact() fails :disk(io.Error { reason: :full, .. })
  expect index.stored_bytes() == bytes_on_disk() == before

  changes_before = Disk.changes_tried
  index.commit()
  expect Disk.changes_tried == changes_before and after_a_restart() == first_site
}

test "a commit that finds the disk full is made up for by the next" {
  var index = started()
  index.put("/g", "x")
  Fs.free_bytes = each(0, 5, 15)
  expect index.commit() fails :disk(io.Error { reason: :full, .. })
  expect index.commit() fails :disk(io.Error { reason: :full, .. })
  expect index.open("/g") == "x"

  Fs.free_bytes = 1_000_000
  index.put("/h", "y")
  index.commit()
  expect after_a_restart() == ["/g=x", "/h=y"]
}

fn from_hex(digits: Str) -> List<u8> { codec.from_hex(digits) else panic("it's hex") }

test "a store that an earlier version wrote still starts" {
  var head =
    from_hex("060000000000000070617468696478310115000000000000002a0000000000000033a6f6c05d7e60cb")
  head.grow_to(4096, 0)
  Fs.files["store/pathindex.head"] = head
    + from_hex("070000000000000070617468696478310115000000000000002a0000000000000033a6f6c0ff0f0534")
  Fs.files["store/pathindex.0"] = []
  Fs.files["store/pathindex.1"] =
    from_hex("0900000000000000886d4d92c29cf0422f66424178090000000000000033a6f6c0c29cf0422f67424179")
  expect contents(started()) == ["/f=x", "/g=y"]
}

test "a store starts on a full disk" {
  _ = with_first_site()
  Fs.free_bytes = 0
  expect after_a_restart() == first_site
}

test "a changed record stops the start, and is left as it is" {
  var index = started()
  for name in ["first", "second", "third"] {
    index.put("/{name}", "the {name} record")
    index.commit()
  }

  _ = take index
  at = Fs.files["store/pathindex.0"].find_bytes("the first record") else panic("it was committed")
  Fs.files["store/pathindex.0"][at] = 'T'
  before = copy Fs.files
  error = errors.damaged("pathindex.0", 0, :bad_checksum)
  expect started() fails error
  expect Fs.files == before
  expect "{error}" == "the store is damaged: pathindex.0 doesn't match its checksum, at byte 0"
}

test "so does a change that's intact, but that no index would have accepted" {
  batch = each(bytes.encode(Change.remove_tree("/missing")), [u8(0xff)].list())
  var store = Store.start(grants.writable("store"), _ => true)
  store.append(batch)
  _ = take store
  expect started() fails :damaged(Damage { flaw: :bad_contents, .. })
}

test "so does a record of another type, even with a crash's leftovers to drop" {
  _ = with_first_site()
  Fs.files["store/pathindex.0"].extend("half a batch")
  before = copy Fs.files
  expect StoredIndex<Int>.start(grants.writable("store")) fails :unreadable_record(
    "/www/live/css/a.css"
  )
  expect Fs.files == before
}

fn expect_comes_back<T: Owned + Bytes<Anywhere> + Equal + Copy>(folder: Path, record: T) {
  var index = StoredIndex<T>.start(grants.writable(folder))
  index.put("/f", record)
  index.commit()
  _ = take index
  expect StoredIndex<T>.start(grants.writable(folder)).open("/f") == some(record)
}

data Asset is Bytes { etag: [u8; 4], headers: Map<Text, Text>, expires: Moment? }

test "any record that has bytes comes back" (number: Int, text: Text, asset: Asset, maybe: u8?) {
  expect_comes_back("numbers", number)
  expect_comes_back("texts", text)
  expect_comes_back("assets", asset)
  expect_comes_back("optionals", maybe)
}

type Nest = empty | holding(Nest)
Nest is Bytes

fn nest(depth: Int) -> Nest {
  if depth == 0 { :empty } else { :holding(nest(depth - 1)) }
}

// It writes any number, but only reads an even one.
type Even { number: Int }

Even is StandIn {
  fn stand_in(self) -> Int { @number }
  fn from_stand_in(take number: Int) -> Even? {
    if number % 2 == 0 { Even { number } } else { none }
  }
}

test "a record that couldn't be read back isn't accepted" {
  expect_comes_back("shallow", nest(100))
  var nests = StoredIndex<Nest>.start(grants.writable("deep"))
  expect nests.put("/f", nest(300)) fails StoreError.unwritable_record("/f")
  expect nests.size == 0 and nests.open("/f") is none and nests.uncommitted.is_empty()

  var evens = StoredIndex<Even>.start(grants.writable("evens"))
  expect evens.put("/f", Even { number: 1 }) fails StoreError.unwritable_record("/f")
}

test "a discard brings back a site that was swapped out, and later commits don't store the swap" {
  var index = started()
  index.make_folders("/www/live/empty")
  index.put("/www/live/index.html", "old")
  index.commit()
  index.make_folders("/www/next")
  index.put("/www/next/index.html", "new")
  index.exchange("/www/live", "/www/next")
  index.remove_tree("/www/next")
  expect index.open("/www/live/index.html") == "new"

  index.discard()
  expect index.open("/www/live/index.html") == "old" and index.size == 4
  expect index.list("/") == ["/www", "/www/live", "/www/live/empty", "/www/live/index.html"]

  index.put("/www/x", "x")
  index.commit()
  expect after_a_restart()
    == ["/www", "/www/live", "/www/live/empty", "/www/live/index.html=old", "/www/x=x"]
}

test "a discard before any commit empties the index, and leaves nothing to commit" {
  var index = started()
  index.make_folders("/a/b")
  index.put("/a/b/f", "1")
  index.discard()
  expect index.size == 0
  expect index.put("/a/g", "2") fails Refusal { reason: :missing, path: "/a" }

  changes_before = Disk.changes_tried
  index.commit()
  expect Disk.changes_tried == changes_before
}

fn byte_counts(index: StoredIndex<Text>) -> (Int, Int) {
  (index.stored_bytes(), index.bytes_since_compaction())
}

test "a discard keeps what was compacted and committed, and a second one doesn't touch the disk" {
  var index = started()
  index.put("/f", "1")
  index.put("/g", "2")
  index.compact()
  index.put("/h", "3")
  index.commit()
  counts = byte_counts(index)
  index.put("/f", "9")
  index.remove_file("/g")
  index.rename("/h", "/g")
  index.discard()
  expect contents(index) == ["/f=1", "/g=2", "/h=3"]
  expect byte_counts(index) == counts

  // Any call of the disk would fail, and use this up.
  Disk.failing_calls = [0]
  index.discard()
  expect Disk.failing_calls == [0] and contents(index) == ["/f=1", "/g=2", "/h=3"]
}

// /f has been committed as "x", and is now "y".
fn with_changed_file() -> StoredIndex<Text> {
  var index = with_one_file()
  index.put("/f", "y")
  index
}

// stored/store.tests tries a start in the middle of the reading.
test "a discard never lets go of the store" {
  var index = with_changed_file()
  lock_calls = Disk.lock.calls.size
  index.discard()
  expect Disk.lock.calls.size == lock_calls and index.open("/f") == "x"
  expect started() fails :in_use
}

test "a discard that can't read the disk keeps the changes, to be discarded or committed later" {
  var index = with_changed_file()
  Disk.failing_calls = [each(0, 1), 0, 0, 0]
  expect index.discard() fails :disk(_)
  expect contents(index) == ["/f=y"]

  Disk.failing_calls = []
  wanted: Text = each("/f=x", "/f=y")
  if wanted == "/f=x" { index.discard() } else { index.commit() }
  expect contents(index) == [wanted] and after_a_restart() == [wanted]
}

test "a discard of a damaged store fails as a start does, and keeps the changes" {
  var index = with_changed_file()
  at = each(0..Fs.files["store/pathindex.0"].size)
  if each(false, true) {
    Fs.files["store/pathindex.0"].truncate(at)
  } else {
    Fs.files["store/pathindex.0"][at] ^= 1
  }

  before = copy Fs.files
  index.discard() catch error {
    expect error is :damaged(_) and contents(index) == ["/f=y"] and Fs.files == before
    _ = take index
    expect started() fails error
    return
  }

  panic("the damage wasn't noticed")
}

test "a failed commit that's been discarded doesn't come back at a restart" {
  var index = with_changed_file()

  // The commit fails, and so do its own cleanup and the first discard's.
  Disk.failing_changes = [each(0..7), 0, 0]
  expect index.commit() fails :disk(_)
  expect index.discard() fails :disk(_)
  expect contents(index) == ["/f=y"]

  index.discard()
  expect contents(index) == ["/f=x"]
  Disk.restart(each(0..4))
  expect contents(started()) == ["/f=x"]
}

test "a discard works on a full disk, after the commit that filled it" {
  var index = with_changed_file()
  Fs.free_bytes = 0
  expect index.commit() fails :disk(io.Error { reason: :full, .. })
  index.discard()
  expect contents(index) == ["/f=x"]
}

test "a discard doesn't undo what a failed compaction has committed" {
  var index = with_changed_file()
  Fs.free_bytes = 25
  expect index.compact() fails :disk(io.Error { reason: :full, .. })
  index.put("/g", "z")
  index.discard()
  expect contents(index) == ["/f=y"] and after_a_restart() == ["/f=y"]
}

// The rest compares a stored index with one in memory, over many runs of a program on one disk.
// `possible` has what a restart may find: the index of the last commit that succeeded, and of each
// that has been attempted since and not discarded.
fn any_path(edit rng: random.Rng) -> Text {
  List.filled_by(rng.between(1, 2), _ => "/{rng.below(3)}").join("")
}

// Some records span several of the disk's blocks, which a power cut keeps or loses separately.
fn any_record(edit rng: random.Rng) -> Text {
  "{rng.below(1000)}".pad_start(if rng.chance(0.3) { rng.below(9000) } else { 0 }, '.')
}

// Returns the record that a change gives back, or its refusal.
fn answer(change: fn() -> Text? fails Refusal | StoreError) -> Text {
  (change() else "nothing") catch failure { "{failure}" }
}

fn change_both(edit index: StoredIndex<Text>, edit plain: PathIndex<Text>, edit rng: random.Rng) {
  (path, other, record) = (any_path(edit rng), any_path(edit rng), any_record(edit rng))
  match rng.below(9) {
    0..=1 => expect failure_of(() => index.make_folders(path))
      == failure_of(() => plain.make_folders(path))
    2..=4 => expect answer(() => index.put(path, record)) == answer(() => plain.put(path, record))
    5 => expect answer(() => index.remove_file(path)) == answer(() => plain.remove_file(path))
    6 => expect failure_of(() => index.remove_tree(path))
      == failure_of(() => plain.remove_tree(path))
    7 => expect failure_of(() => index.rename(path, other))
      == failure_of(() => plain.rename(path, other))
    else => expect failure_of(() => index.exchange(path, other))
      == failure_of(() => plain.exchange(path, other))
  }
}

// Faults come close together, so that one often hits the recovery from another.
fn plan_faults(edit rng: random.Rng) {
  Disk.failing_changes = List.filled_by(rng.below(4), at => rng.below(if at == 0 { 16 } else { 4 }))
  if rng.chance(0.1) { Disk.failing_calls = [rng.below(30)] }
  Disk.false_sync_failures = rng.below(2)
  Disk.free_bytes = if rng.chance(0.1) { rng.below(5000) } else { 1_000_000 }
  if rng.chance(0.3) { Disk.snapshot_at = rng.below(20) }
}

fn end_faults() {
  (Disk.failing_changes, Disk.failing_calls) = ([], [])
  (Disk.free_bytes, Disk.snapshot_at) = (1_000_000, -1)
}

// Removes the log that isn't being added to, as a cleanup of empty files would, and may make it
// again. Returns whether it did.
fn clean_up(index: StoredIndex<Text>, edit rng: random.Rng) -> Bool {
  end_faults()
  spare: Path = "store/pathindex.{1 - index.store.head.log}"
  if io.stat(spare)?.size != 0 { return false }
  io.remove(spare)
  if rng.chance(0.5) { io.save(spare, []) }
  true
}

// The program counts as killed once the disk has taken its snapshot, whatever it does afterward.
fn run_program(edit possible: List<PathIndex<Text>>, edit rng: random.Rng) {
  if rng.chance(0.5) { plan_faults(edit rng) }
  var index = started() catch :disk(_) { return }
  if Disk.has_snapshot() { return }

  // What a start has found is there to stay, since a commit with no changes wouldn't write it.
  possible.retain(each => listed(each) == contents(index))
  var plain = possible.first() else panic("no commit had this index: {contents(index)}")
  var committed = plain, has_lost_a_log = false
  for _ in 0..rng.below(6) {
    for _ in 0..rng.below(6) { change_both(edit index, edit plain, edit rng) }
    if rng.chance(0.1) and clean_up(index, edit rng) { has_lost_a_log = true }
    is_healthy = rng.chance(0.4)
    if is_healthy { end_faults() } else { plan_faults(edit rng) }

    if rng.chance(0.35) {
      counts = byte_counts(index)
      failure = failure_of(() => index.discard())
      expect failure is none | some(:disk(_))
      is_discarded = failure is none
      if is_discarded { plain = committed }
      expect contents(index) == listed(plain) and (is_discarded or not is_healthy)
      expect byte_counts(index) == counts
      if Disk.has_snapshot() { return }
      if is_discarded { possible = [committed] }
      continue
    }

    possible.push(plain)
    is_compaction = rng.chance(0.3)
    failure = failure_of(() => save(edit index, is_compaction))
    expect failure is none | some(:disk(_))
    is_stored = failure is none
    expect contents(index) == listed(plain)
    expect is_stored or not is_healthy or (is_compaction and has_lost_a_log)
    if Disk.has_snapshot() { return }

    // A compaction that failed may have got past its commit.
    if is_stored or index.uncommitted.is_empty() { (committed, possible) = (plain, [plain]) }
  }
}

test "through any faults, a restart finds the last commit or a later attempt" (seed: u32) {
  var disk = FakeDisk.new(), rng = random.new(seed), possible = [PathIndex<Text>.new()].list()
  disk.garbles_torn_writes = true
  disk.shows_freed_blocks = rng.chance(0.5)
  for _ in 0..20 {
    with Fs, Disk, FileInfo, FileControl = edit disk { run_program(edit possible, edit rng) }
    disk = disk.at_snapshot()
    match rng.below(4) {
      0..=1 => disk.restart(rng.below(1000))
      2 => disk.drop_cache()
      else => {}
    }

    with Fs, Disk, FileInfo, FileControl = edit disk { end_faults() }
  }

  found = with Fs, Disk, FileInfo, FileControl = edit disk { contents(started()) }
  expect possible.any(each => listed(each) == found)
}

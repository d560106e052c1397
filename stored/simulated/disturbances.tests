// What happens when something else removes, replaces or cuts a store's files.

import file_details
import grants
import io
import system { Disk, FakeDisk, OpenFile }
import pathindex/stored { Damage, Flaw, StoreError, StoredIndex }
import /test/support/common { failure_of, started }
import ./helpers { after_a_restart, contents, save, with_one_file }

with Fs, Disk, FileInfo, FileControl = FakeDisk.new()

const head: Path = "store/pathindex.head"
const first_log: Path = "store/pathindex.0"
const second_log: Path = "store/pathindex.1"
const store_files: List<Path> = [head, first_log, second_log]

type Loss = removed | made_again_empty | replaced_by_a_copy

// This and `lose` don't wait, as most of io's calls do, so they can run inside a call of the disk.
fn open_to_edit(file: Path) -> io.File {
  :ok(handle) = Disk.open(:path(file), :open_or_create, :private) else panic("it can be opened")
  io.File.of(handle, "")
}

fn lose(file: Path, loss: Loss) {
  draft = open_to_edit("draft")
  if loss is :replaced_by_a_copy {
    original = io.open(file)
    draft.write_at(0, original.read_exact(0, original.size()) else panic("it has that size"))
  }

  expect Disk.sync(draft.handle, whole: false) is :done
  expect Fs.rename(:path("draft"), :path(file)) is :done
  if loss is :removed { expect Fs.rename(:path(file), :path("bin")) is :done }
  expect Disk.sync_parent(file) is :done and Disk.sync_parent("draft") is :done
}

// Gives each file a second name, so that it lives on after it has left the store.
fn take_snapshot() {
  io.make_folders("snapshot")
  for name in io.list_names("store") {
    file_details.make_hard_link("store/{name}", "snapshot/{name}")
  }
}

test "losing the empty first log doesn't let in a second holder" {
  with_one_file().compact()
  var index = started()
  lose(first_log, each(Loss.all))
  expect started() fails :in_use

  index.put("/g", "y")
  index.commit()
  expect after_a_restart() == ["/f=x", "/g=y"]
}

test "a store is in use for as long as any of its holder's files is in place" {
  var holder = if each(false, true) { with_one_file() } else { started() }
  if each(false, true) { holder.compact() }
  if each(false, true) { take_snapshot() }

  kept = each(0..store_files.size)
  for at, file in store_files {
    if at != kept and each(false, true) { lose(file, each(Loss.all)) }
  }

  expect started() fails :in_use
  _ = take holder
}

test "a file stays held through a failure of the disk, and through a failure to recover" {
  var holder = with_one_file()
  holder.put("/g", "y")
  Disk.failing_changes = [each(0..14), each(0..4)]
  expect holder.compact() fails :disk(_)
  Disk.failing_changes = []

  kept = each(0..store_files.size)
  for at, file in store_files {
    if at != kept { lose(file, :replaced_by_a_copy) }
  }

  expect started() fails :in_use
  _ = take holder
}

test "a store starts and compacts without its empty log" {
  _ = with_one_file()
  io.remove(second_log)
  var index = started()
  expect index.open("/f") == "x"
  index.compact()
  expect after_a_restart() == ["/f=x"]
}

test "a store doesn't start without the log that has its data" {
  _ = with_one_file()
  io.remove(first_log)
  before = copy Fs.files
  expect started() fails :damaged(Damage { file: "pathindex.0", flaw: :missing, .. })
  expect Fs.files == before
}

// A store that's new or has one file, and that may have been compacted into either log.
fn in_each_state() -> StoredIndex<Text> {
  var index = if each(false, true) { with_one_file() } else { started() }
  for _ in 0..each(0..3) { index.compact() }
  index
}

test "a start refuses a store only if a missing file held something, and then makes no file" {
  _ = in_each_state()
  committed = after_a_restart()
  var has_lost_something = false
  for file in store_files {
    if each(false, true) {
      has_lost_something = has_lost_something or not io.read(file).is_empty()
      io.remove(file)
    }
  }

  if Fs.files.values().all(file => file.is_empty()) {
    // With no head and no data, nothing shows that there was a store.
    expect after_a_restart().is_empty()
  } else if has_lost_something {
    before = copy Fs.files
    expect started() fails :damaged(Damage { flaw: :missing, .. })
    expect Fs.files == before
  } else {
    var index = started()
    index.put("/g", "y")
    save(edit index, each(false, true))
    expect started() fails :in_use
    expect after_a_restart() == committed + ["/g=y"]
  }
}

test "a missing log isn't made again by a start that refuses the other" {
  _ = with_one_file()
  io.remove(second_log)
  expect StoredIndex<Int>.start(grants.writable("store")) fails :unreadable_record("/f")
  Fs.files["store/pathindex.0"][12] ^= 1
  expect started() fails :damaged(Damage { flaw: :bad_checksum, .. })
  expect not io.exists(second_log)
}

test "a start that fails as it makes a log again leaves that for the next" {
  _ = with_one_file()
  io.remove(second_log)
  changes_before_fault = each(0..16)
  if each(false, true) {
    Disk.failing_changes = [changes_before_fault]
    _ = started() catch :disk(_) {}
    Disk.failing_changes = []
  } else {
    Disk.power_loss_after = changes_before_fault
    _ = started() catch :disk(_) {}
    Disk.restart(each(0..4))
  }

  started().compact()
  expect after_a_restart() == ["/f=x"]
}

test "a commit fails on a log that's been cut short, and a compaction saves everything" {
  var index = with_one_file()
  Fs.files["store/pathindex.0"].truncate(10)
  index.put("/g", "y")
  expect index.commit() fails :damaged(Damage { file: "pathindex.0", at: 10, flaw: :wrong_size })
  expect index.open("/g") == "y"

  index.compact()
  index.put("/h", "z")
  index.commit()
  expect after_a_restart() == ["/f=x", "/g=y", "/h=z"]
}

test "a commit fails once a discard has found damage, until a discard succeeds" {
  var index = with_one_file()
  Fs.files["store/pathindex.0"][12] ^= 1
  index.put("/g", "y")
  expect index.discard() fails :damaged(_)
  expect index.commit() fails :damaged(_)

  Fs.files["store/pathindex.0"][12] ^= 1
  index.discard()
  expect index.open("/g") is none
  index.put("/h", "z")
  index.commit()
  expect after_a_restart() == ["/f=x", "/h=z"]
}

type Step = put | commit | discard | compact | flip_a_bit | cut(u8) | put_back_what_was_cut

test "a commit fails just while its log is cut short or known to be damaged" (steps: List<Step>) {
  var index = with_one_file(), committed = contents(index), log: Text = "store/pathindex.0"
  var is_flipped = false, cut_off = List<u8>(), has_reported = false
  for number, step in steps {
    before = contents(index)
    has_changes = before != committed
    match step {
      :put => _ = index.put("/{number}", "x")
      :commit => {
        failure = failure_of(() => index.commit())
        expect failure is none | some(:damaged(_))
        is_refused = failure is not none
        expect is_refused == (has_changes and (has_reported or not cut_off.is_empty()))
        expect contents(index) == before
        if is_refused { has_reported = true } else { committed = before }
      }
      :discard => {
        failure = failure_of(() => index.discard())
        expect failure is none | some(:damaged(_))
        has_reported = failure is not none
        expect has_reported == (has_changes and (is_flipped or not cut_off.is_empty()))
        expect contents(index) == if has_reported { before } else { committed }
      }
      :compact => {
        index.compact()
        log = if log == "store/pathindex.0" { "store/pathindex.1" } else { "store/pathindex.0" }
        (committed, is_flipped, cut_off, has_reported) = (before, false, [], false)
      }
      :flip_a_bit => {
        Fs.files[log][0] ^= 1
        is_flipped = not is_flipped
      }
      :cut(count) => {
        size = max(1, Fs.files[log].size - Int(count))
        cut_off = Fs.files[log].split_off(size) + cut_off
      }
      :put_back_what_was_cut => Fs.files[log].append(replace(edit cut_off, []))
    }
  }

  if not is_flipped and cut_off.is_empty() { expect after_a_restart() == committed }
}

test "a compaction that fails while it mends a store loses no change, and stores none twice" {
  var index = with_one_file()
  Fs.files["store/pathindex.0"].truncate(10)
  index.rename("/f", "/g")
  expect index.commit() fails :damaged(_)
  Disk.failing_changes = [each(0..9), each(0, 1, 100)]
  expect index.compact() fails :disk(_)
  Disk.failing_changes = []

  if each(false, true) {
    index.rename("/g", "/h")
    expect index.commit() fails :damaged(_)
    index.compact()
    expect after_a_restart() == ["/h=x"]
  } else {
    index.discard() catch :damaged(_) { return }

    // The compaction had got as far as its new log.
    index.rename("/g", "/i")
    index.commit()
    expect after_a_restart() == ["/i=x"]
  }
}

type Disturbance = cut_by(Int) | lost(Loss)

// Disturbs a file in the middle of a call, just before one of its writes, syncs or cuts.
type Meddler { steps_to_wait: Int, file: Path, disturbance: Disturbance }

fn Meddler.step(edit self) {
  if @steps_to_wait == 0 {
    disturb(@file, @disturbance) catch error { panic("the test's own call failed: {error}") }
  }

  @steps_to_wait -= 1
}

Meddler is Disk {
  fn write_at(edit self, f: OpenFile, at: Int, data: [u8]) -> Disk.write_at {
    @step()
    Disk.write_at(f, at, data)
  }

  fn sync(edit self, f: OpenFile, whole: Bool) -> Disk.sync {
    @step()
    Disk.sync(f, whole)
  }

  fn truncate_and_reopen(edit self, f: OpenFile, size: Int) -> Disk.truncate_and_reopen {
    @step()
    Disk.truncate_and_reopen(f, size)
  }

  forward open,
    open_like,
    open_to_change,
    open_above,
    save_target,
    draft,
    draft_in_turn,
    draft_like,
    create_to_replace,
    publish,
    copy_range,
    read_at,
    read_at_yielding,
    sync_yielding,
    resize,
    reserve,
    size,
    stat_file,
    lock,
    is_locked,
    sync_parent,
    unlink,
    keep_open,
    free_space,
    close,
    real_path
}

fn disturb(file: Path, disturbance: Disturbance) {
  match disturbance {
    :cut_by(count) => {
      opened = open_to_edit(file)
      opened.resize(max(0, opened.size() - count))
      expect Disk.sync(opened.handle, whole: false) is :done
    }
    :lost(loss) => lose(file, loss)
  }
}

// The records end in zeros, as does the gap that a write leaves after a cut.
test "a log that's cut during a commit or a compaction doesn't lose it unnoticed" {
  var index = started()
  index.put("/f", "x" + "\0".repeat(each(0, 100)))
  save(edit index, each(false, true))
  index.put("/g", "y" + "\0".repeat(100))
  wanted = contents(index)

  is_compaction = each(false, true)
  var meddler = Meddler {
    steps_to_wait: each(0..if is_compaction { 16 } else { 7 }),
    file: each(first_log, second_log),
    disturbance: :cut_by(each(1, 101, 1000)),
  }

  has_failed = with Disk = edit meddler {
    failure_of(() => save(edit index, is_compaction)) is not none
  }

  expect meddler.steps_to_wait < 0
  if has_failed { index.compact() }
  expect after_a_restart() == wanted
}

test "a write to a file that's been replaced, and lives on in a snapshot, isn't lost" {
  var index = with_one_file()
  (file, is_compaction) = each((first_log, false), (head, false), (second_log, true))
  take_snapshot()
  lose(file, :replaced_by_a_copy)
  index.put("/g", "y")
  is_saved = failure_of(() => save(edit index, is_compaction)) is none

  found = after_a_restart()
  expect found == ["/f=x", "/g=y"] or (found == ["/f=x"] and not is_saved)
}

test "a store goes with its folder, even if a copy takes its place" {
  var index = with_one_file()
  io.rename("store", "moved")
  has_copy = each(false, true)
  if has_copy {
    io.make_folders("store")
    for name in io.list_names("moved") { io.copy_file("moved/{name}", "store/{name}") }
  }

  index.put("/g", "y")
  index.compact()
  index.put("/h", "z")
  index.discard()
  index.put("/i", "w")
  index.commit()
  expect after_a_restart("moved") == ["/f=x", "/g=y", "/i=w"]
  if has_copy { expect after_a_restart() == ["/f=x"] }
}

type FolderMove = stays | before_the_loss | after_the_loss

test "whichever file has left the store, a restart finds whatever has succeeded" {
  var index = with_one_file()
  if each(false, true) { index.compact() }
  if each(false, true) { take_snapshot() }

  (name, loss) = (each(io.list_names("store")), each(Loss.all))
  held_nothing = io.read("store/{name}").is_empty()
  move = each(FolderMove.all)
  folder: Path = if move is :stays { "store" } else { "moved" }
  if move is not :before_the_loss { lose("store/{name}", loss) }
  if move is not :stays { io.rename("store", folder) }
  if move is :before_the_loss { lose("moved/{name}", loss) }

  index.put("/g", "y")
  is_saved = failure_of(() => save(edit index, each(false, true))) is none
  expect contents(index) == ["/f=x", "/g=y"]

  if is_saved {
    expect after_a_restart(folder) == ["/f=x", "/g=y"]
  } else if held_nothing or loss is :replaced_by_a_copy {
    expect after_a_restart(folder).join(" ") is "/f=x" | "/f=x /g=y"
  }
}

test "nor is anything lost if a file is replaced during a commit or a compaction" {
  var index = with_one_file()
  if each(false, true) { take_snapshot() }
  index.put("/g", "y")

  is_compaction = each(false, true)
  var meddler = Meddler {
    steps_to_wait: each(0..if is_compaction { 16 } else { 7 }),
    file: store_files[each(0..3)],
    disturbance: :lost(:replaced_by_a_copy),
  }

  is_saved = with Disk = edit meddler { failure_of(() => save(edit index, is_compaction)) is none }
  expect meddler.steps_to_wait < 0
  index.put("/h", "z")
  is_saved_later = failure_of(() => save(edit index, each(false, true))) is none

  found = after_a_restart().join(" ")
  expect found == "/f=x /g=y /h=z"
    or (not is_saved_later and (found == "/f=x /g=y" or (found == "/f=x" and not is_saved)))
}

test "once all its files have been replaced, a holder can't commit beside the next" {
  var first = with_one_file()
  if each(false, true) { take_snapshot() }
  for file in store_files { lose(file, :replaced_by_a_copy) }

  var second = started()
  second.put("/b", "y")
  second.commit()
  first.put("/a", "z")
  expect failure_of(() => save(edit first, each(false, true))) is not none
  expect after_a_restart() == ["/b=y", "/f=x"]
}

test "a running index goes on without its empty log" {
  var index = with_one_file()
  lose(second_log, each(Loss.all))
  index.put("/g", "y")
  index.commit()
  index.compact() catch :disk(_) {}
  index.put("/h", "z")
  index.discard()
  index.put("/i", "w")
  index.commit()
  expect after_a_restart() == ["/f=x", "/g=y", "/i=w"]
}

test "it goes on too if the other log is lost as a compaction fills it" {
  var index = with_one_file()
  if each(false, true) { take_snapshot() }
  var meddler = Meddler {
    steps_to_wait: each(0..7),
    file: second_log,
    disturbance: :lost(each(Loss.all)),
  }

  with Disk = edit meddler { expect index.compact() fails :disk(_) }
  index.put("/g", "y")
  index.commit()
  index.put("/h", "z")
  index.discard()
  expect after_a_restart() == ["/f=x", "/g=y"]
}

test "a log that has left is damage, which a compaction mends without touching the snapshot" {
  var index = with_one_file()
  take_snapshot()
  (loss, flaw) = each((Loss.removed, Flaw.missing), (Loss.replaced_by_a_copy, Flaw.replaced))
  lose(first_log, loss)
  before = io.read("snapshot/pathindex.0")
  index.put("/g", "y")
  error = StoreError.damaged(Damage { file: "pathindex.0", at: 0, flaw })
  expect index.commit() fails error
  expect index.discard() fails error

  index.compact()
  index.put("/h", "z")
  index.commit()
  expect io.read("snapshot/pathindex.0") == before
  expect after_a_restart() == ["/f=x", "/g=y", "/h=z"]
}

test "a head that has left is damage, and a discard with no changes finds out that it's back" {
  var index = with_one_file()
  io.rename(head, "elsewhere")
  expect index.compact() fails :damaged(Damage { file: "pathindex.head", flaw: :missing, .. })
  io.rename("elsewhere", head)
  index.discard()
  index.put("/g", "y")
  index.commit()
  expect after_a_restart() == ["/f=x", "/g=y"]
}

test "a folder that has both moved and changed takes no commit until it's moved back" {
  var index = with_one_file()
  io.rename("store", "moved")
  io.save("moved/notes", "")
  index.put("/g", "y")
  expect index.commit() fails :disk(io.Error { reason: :changed, .. })

  io.rename("moved", "store")
  index.commit()
  io.rename("store", "moved")
  io.save("store", "a file in its place")
  index.compact()
  expect after_a_restart("moved") == ["/f=x", "/g=y"]
}

test "a store's file can be a link to another in its folder" {
  _ = with_one_file()
  name = each(io.list_names("store"))
  io.rename("store/{name}", "store/target")
  file_details.make_symlink("target", "store/{name}")
  var index = started()
  index.put("/g", "y")
  index.compact()
  _ = take index
  expect contents(started()) == ["/f=x", "/g=y"]
}

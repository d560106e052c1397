// Compares a stored index with one in memory, over many runs of a program on one disk that fails.
//
// `possible` has what a restart may find: the index of the last commit that succeeded, and of each
// that has been attempted since and not discarded.

import io
import pathindex { PathIndex, Refusal }
import random
import system { Disk, FakeDisk }
import pathindex/stored { StoreError, StoredIndex, has_waiting_changes, spare_log }
import /test/support/common { failure_of, started }
import ./helpers { byte_counts, contents, listed, save }

with Fs, Disk, FileInfo, FileControl = FakeDisk.new()

fn any_path(edit rng: random.Rng) -> Text {
  List.filled_by(rng.between(1, 2), _ => "/{rng.below(3)}").join("")
}

// Some records span several of the disk's blocks, which a power cut keeps or loses separately.
fn any_record(edit rng: random.Rng) -> Text {
  "{rng.below(1000)}".pad_start(if rng.chance(0.3) { rng.below(9000) } else { 0 }, '.')
}

// Returns the record that a change gives back, or its refusal.
fn answer(change: fn() -> Text? fails Refusal | StoreError) -> Text {
  (change() else "nothing") catch failure { "{failure}" }
}

fn change_both(edit index: StoredIndex<Text>, edit plain: PathIndex<Text>, edit rng: random.Rng) {
  (path, other, record) = (any_path(edit rng), any_path(edit rng), any_record(edit rng))
  match rng.below(9) {
    0..=1 => expect failure_of(() => index.make_folders(path))
      == failure_of(() => plain.make_folders(path))
    2..=4 => expect answer(() => index.put(path, record)) == answer(() => plain.put(path, record))
    5 => expect answer(() => index.remove_file(path)) == answer(() => plain.remove_file(path))
    6 => expect failure_of(() => index.remove_tree(path))
      == failure_of(() => plain.remove_tree(path))
    7 => expect failure_of(() => index.rename(path, other))
      == failure_of(() => plain.rename(path, other))
    else => expect failure_of(() => index.exchange(path, other))
      == failure_of(() => plain.exchange(path, other))
  }
}

// Faults come close together, so that one often hits the recovery from another.
fn plan_faults(edit rng: random.Rng) {
  Disk.failing_changes = List.filled_by(rng.below(4), at => rng.below(if at == 0 { 16 } else { 4 }))
  if rng.chance(0.1) { Disk.failing_calls = [rng.below(30)] }
  Disk.false_sync_failures = rng.below(2)
  Disk.free_bytes = if rng.chance(0.1) { rng.below(5000) } else { 1_000_000 }
  if rng.chance(0.3) { Disk.snapshot_at = rng.below(20) }
}

fn end_faults() {
  (Disk.failing_changes, Disk.failing_calls) = ([], [])
  (Disk.free_bytes, Disk.snapshot_at) = (1_000_000, -1)
}

// Removes the log that isn't being added to, as a cleanup of empty files would, and may make it
// again. Returns whether it did.
fn clean_up(index: StoredIndex<Text>, edit rng: random.Rng) -> Bool {
  end_faults()
  spare: Path = "store/pathindex.{spare_log(index)}"
  if io.stat(spare)?.size != 0 { return false }
  io.remove(spare)
  if rng.chance(0.5) { io.save(spare, []) }
  true
}

// The program counts as killed once the disk has taken its snapshot, whatever it does afterward.
fn run_program(edit possible: List<PathIndex<Text>>, edit rng: random.Rng) {
  if rng.chance(0.5) { plan_faults(edit rng) }
  var index = started() catch :disk(_) { return }
  if Disk.has_snapshot() { return }

  // What a start has found is there to stay, since a commit with no changes wouldn't write it.
  possible.retain(each => listed(each) == contents(index))
  var plain = possible.first() else panic("no commit had this index: {contents(index)}")
  var committed = plain, has_lost_a_log = false
  for _ in 0..rng.below(6) {
    for _ in 0..rng.below(6) { change_both(edit index, edit plain, edit rng) }
    if rng.chance(0.1) and clean_up(index, edit rng) { has_lost_a_log = true }
    is_healthy = rng.chance(0.4)
    if is_healthy { end_faults() } else { plan_faults(edit rng) }

    if rng.chance(0.35) {
      counts = byte_counts(index)
      failure = failure_of(() => index.discard())
      expect failure is none | some(:disk(_))
      is_discarded = failure is none
      if is_discarded { plain = committed }
      expect contents(index) == listed(plain) and (is_discarded or not is_healthy)
      expect byte_counts(index) == counts
      if Disk.has_snapshot() { return }
      if is_discarded { possible = [committed] }
      continue
    }

    possible.push(plain)
    is_compaction = rng.chance(0.3)
    failure = failure_of(() => save(edit index, is_compaction))
    expect failure is none | some(:disk(_))
    is_stored = failure is none
    expect contents(index) == listed(plain)
    expect is_stored or not is_healthy or (is_compaction and has_lost_a_log)
    if Disk.has_snapshot() { return }

    // A compaction that failed may have got past its commit.
    if is_stored or not has_waiting_changes(index) { (committed, possible) = (plain, [plain]) }
  }
}

test "through any faults, a restart finds the last commit or a later attempt" (seed: u32) {
  var disk = FakeDisk.new(), rng = random.new(seed), possible = [PathIndex<Text>.new()].list()
  disk.garbles_torn_writes = true
  disk.shows_freed_blocks = rng.chance(0.5)
  for _ in 0..20 {
    with Fs, Disk, FileInfo, FileControl = edit disk { run_program(edit possible, edit rng) }
    disk = disk.at_snapshot()
    match rng.below(4) {
      0..=1 => disk.restart(rng.below(1000))
      2 => disk.drop_cache()
      else => {}
    }

    with Fs, Disk, FileInfo, FileControl = edit disk { end_faults() }
  }

  found = with Fs, Disk, FileInfo, FileControl = edit disk { contents(started()) }
  expect possible.any(each => listed(each) == found)
}

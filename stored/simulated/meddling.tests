// The ways that these tests remove, replace or cut a store's files, between calls or during one.

import file_details
import io
import system { Disk, FakeDisk, OpenFile }

with Fs, Disk, FileInfo, FileControl = FakeDisk.new()

pub const head: Path = "store/pathindex.head"
pub const first_log: Path = "store/pathindex.0"
pub const second_log: Path = "store/pathindex.1"
pub const store_files: List<Path> = [head, first_log, second_log]

pub type Loss = removed | made_again_empty | replaced_by_a_copy

// This and `lose` don't wait, as most of io's calls do, so they can run inside a call of the disk.
fn open_to_edit(file: Path) -> io.File {
  :ok(handle) = Disk.open(:path(file), :open_or_create, :private) else panic("it can be opened")
  io.File.of(handle, "")
}

pub fn lose(file: Path, loss: Loss) {
  draft = open_to_edit("draft")
  if loss is :replaced_by_a_copy {
    original = io.open(file)
    draft.write_at(0, original.read_exact(0, original.size()) else panic("it has that size"))
  }

  expect Disk.sync(draft.handle, whole: false) is :done
  expect Fs.rename(:path("draft"), :path(file)) is :done
  if loss is :removed { expect Fs.rename(:path(file), :path("bin")) is :done }
  expect Disk.sync_parent(file) is :done and Disk.sync_parent("draft") is :done
}

// Gives each file a second name, so that it lives on after it has left the store.
pub fn take_snapshot() {
  io.make_folders("snapshot")
  for name in io.list_names("store") {
    file_details.make_hard_link("store/{name}", "snapshot/{name}")
  }
}

pub type Disturbance = cut_by(Int) | lost(Loss)

// Disturbs a file in the middle of a call, just before one of its writes, syncs or cuts.
pub data Meddler { steps_to_wait: Int, file: Path, disturbance: Disturbance }

fn Meddler.step(edit self) {
  if @steps_to_wait == 0 {
    disturb(@file, @disturbance) catch error { panic("the test's own call failed: {error}") }
  }

  @steps_to_wait -= 1
}

pub Meddler is Disk {
  fn write_at(edit self, f: OpenFile, at: Int, data: [u8]) -> Disk.write_at {
    @step()
    Disk.write_at(f, at, data)
  }

  fn sync(edit self, f: OpenFile, whole: Bool) -> Disk.sync {
    @step()
    Disk.sync(f, whole)
  }

  fn truncate_and_reopen(edit self, f: OpenFile, size: Int) -> Disk.truncate_and_reopen {
    @step()
    Disk.truncate_and_reopen(f, size)
  }

  forward open,
    open_like,
    open_to_change,
    open_above,
    save_target,
    draft,
    draft_in_turn,
    draft_like,
    create_to_replace,
    publish,
    copy_range,
    read_at,
    read_at_yielding,
    sync_yielding,
    resize,
    reserve,
    size,
    stat_file,
    lock,
    is_locked,
    sync_parent,
    unlink,
    keep_open,
    free_space,
    close,
    real_path
}

fn disturb(file: Path, disturbance: Disturbance) {
  match disturbance {
    :cut_by(count) => {
      opened = open_to_edit(file)
      opened.resize(max(0, opened.size() - count))
      expect Disk.sync(opened.handle, whole: false) is :done
    }
    :lost(loss) => lose(file, loss)
  }
}

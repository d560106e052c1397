// What a commit stores, what that costs, and what happens when it fails.

import io
import pathindex { Refusal }
import system { Disk, FakeDisk }
import pathindex/stored { StoreError, StoredIndex }
import /test/support/common { started }
import ./helpers { after_a_restart, contents, first_site, second_site, swap_sites, with_first_site }

with Fs, Disk, FileInfo, FileControl = FakeDisk.new()

test "what's committed comes back, and what isn't is gone" {
  var index = with_first_site()
  index.put("/www/b", "three")
  expect index.open("/www/b") == "three" and index.size == 6
  _ = take index

  again = started()
  expect again.size == 5
  expect again.list("/")
    == ["/www", "/www/live", "/www/live.txt", "/www/live/css", "/www/live/css/a.css"]
  expect again.open("/www/live/css/a.css") == "one" and again.open("/www/live.txt") == "two"
  expect again.open("/www/b") is none
  expect again.children("/www") == ["/www/live", "/www/live.txt"] and again.kind("/www") == :folder
}

test "a swapped site stays swapped" {
  _ = with_first_site()
  var index = started()
  swap_sites(edit index)
  expect after_a_restart() == second_site
}

test "a power cut during a swap leaves the old site or the new, and more can be committed" {
  _ = with_first_site()
  Disk.garbles_torn_writes = each(false, true)
  changes_before_cut = each(0..=20)
  Disk.power_loss_after = changes_before_cut
  is_committed = {
    var index = started()
    swap_sites(edit index)
    true
  } catch StoreError.disk(_) {
    false
  }

  expect is_committed or changes_before_cut < 20
  Disk.restart(each(0..6))
  var index = started()
  found = contents(index)
  expect found == second_site or (found == first_site and not is_committed)

  index.put("/z", "more")
  index.commit()
  expect after_a_restart() == found + ["/z=more"]
}

test "after refusals, a commit writes nothing" {
  var index = with_first_site()
  swap_sites(edit index)
  before = copy Fs.files
  _ = take index

  var again = started()
  changes_before = Disk.changes_tried
  expect again.rename("/www", "/www/live/x") fails Refusal { reason: :inside_itself, path: "/www" }
  expect again.put("/nope/f", "x") fails Refusal { reason: :missing, path: "/nope" }
  expect again.make_folders("/www/live.txt/x") fails Refusal { reason: :not_a_folder, .. }
  expect again.remove_file("/www") fails Refusal { reason: :not_a_file, .. }
  expect again.remove_tree("/") fails Refusal { reason: :is_root, .. }
  expect again.exchange("/www", "www") fails Refusal { reason: :bad_path, .. }
  again.commit()
  expect Disk.changes_tried == changes_before and Fs.files == before
  expect contents(again) == second_site
}

fn bytes_written() -> Int { Disk.write_at.calls.sum(call => call.args.data.size) }

// Returns how much is written to commit a rename, an exchange and a removal of one folder.
fn costs_of_moves(folder: Path, file_count: Int) -> List<Int> {
  var index = started(folder)
  index.make_folders("/a")
  index.make_folders("/c")
  for n in 0..file_count { index.put("/a/{n}", "record {n}") }
  index.commit()

  List.filled_by(3, step => {
    before = bytes_written()
    match step {
      0 => index.rename("/a", "/b")
      1 => index.exchange("/b", "/c")
      else => index.remove_tree("/c")
    }

    index.commit()
    bytes_written() - before
  })
}

test "moving or removing a folder writes as much for many files as for one" {
  costs = costs_of_moves("small", 1)
  expect costs_of_moves("large", 2000) == costs and costs.all(cost => 0 < cost < 200)
}

fn disk_calls_of_a_commit(folder: Path, file_count: Int) -> (Int, Int) {
  var index = started(folder)
  for n in 0..file_count { index.put("/{n}", "record {n}") }
  index.compact()
  index.put("/f", "x")
  (reads_before, changes_before) = (Disk.read_at.calls.size, Disk.changes_tried)
  index.commit()
  (Disk.read_at.calls.size - reads_before, Disk.changes_tried - changes_before)
}

test "a commit reads and syncs as often in a large index as in a small one" {
  expect disk_calls_of_a_commit("large", 2000) == disk_calls_of_a_commit("small", 1)
}

test "a commit that finds the disk full is made up for by the next" {
  var index = started()
  index.put("/g", "x")
  Fs.free_bytes = each(0, 5, 15)
  expect index.commit() fails :disk(io.Error { reason: :full, .. })
  expect index.commit() fails :disk(io.Error { reason: :full, .. })
  expect index.open("/g") == "x"

  Fs.free_bytes = 1_000_000
  index.put("/h", "y")
  index.commit()
  expect after_a_restart() == ["/g=x", "/h=y"]
}

fn bytes_added_by_commit(edit index: StoredIndex<Text>) -> Int {
  before = index.stored_bytes()
  index.commit()
  index.stored_bytes() - before
}

test "a put, a rename or an exchange is stored even if it changes nothing, and make_folders isn't" {
  var index = started()
  index.make_folders("/d")
  index.put("/f", "x")
  index.commit()

  index.make_folders("/d")
  expect bytes_added_by_commit(edit index) == 0
  index.put("/f", "x")
  expect bytes_added_by_commit(edit index) > 0
  index.rename("/f", "/f")
  expect bytes_added_by_commit(edit index) > 0
  index.exchange("/", "/")
  expect bytes_added_by_commit(edit index) > 0
  expect index.list("/") == ["/d", "/f"]
}

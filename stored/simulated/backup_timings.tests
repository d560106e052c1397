// A backup copies the head and then the logs, while the store goes on changing. test/backups.py
// does that with README.md's commands, and this tries the timings that a real run seldom meets.

import system { FakeDisk }
import /test/support/common { started }

// The store's files at one instant. `calls` commits and compactions had succeeded by then.
data Instant { files: Map<Text, List<u8>>, calls: Int }

const compactions: List<Int> = [3, 5, 6]

// The calls have all finished by then.
const most_changes = 110
type Changes = Int where 0 <= it <= most_changes

// Makes eight calls, each of which stores its own number, and looks after so many changes of the
// disk.
fn instant_after(changes: Changes) -> Instant {
  var disk = FakeDisk.new(), calls = 0
  with Fs, Disk, FileInfo, FileControl = edit disk {
    var index = started()
    Disk.snapshot_at = changes
    for call in 1..=8 {
      index.put("/a", "{call}")
      index.put("/b", "{call}")
      if compactions.has(call) { index.compact() } else { index.commit() }
      if not Disk.has_snapshot() { calls = call }
    }
  }

  Instant { files: disk.at_snapshot().files, calls }
}

expect instant_after(0).calls == 0 and instant_after(most_changes).calls == 8

// The file's first bytes are read at one instant, and the rest at another.
fn copy_of(file: Str, first: Instant, count: Size, rest: Instant) -> List<u8> {
  begun = first.files[file].first_items(count)
  later = rest.files[file]
  concat([begun, later[min(begun.size, later.size)..]])
}

type Delay = Int where 0 <= it <= 20

test "a backup starts as one recent commit, or is refused if a compaction came meanwhile" (
  begin: Changes,
  delays: [Delay; 4],
  count: u8,
) {
  at = List.filled_by(5, step => instant_after(min(begin + delays[..step].sum(), most_changes)))
  var backup = FakeDisk.new()
  backup.files["store/pathindex.head"] = at[0].files["store/pathindex.head"]
  backup.files["store/pathindex.0"] = copy_of("store/pathindex.0", at[1], count, at[2])
  backup.files["store/pathindex.1"] = copy_of("store/pathindex.1", at[3], count, at[4])

  with Fs, Disk, FileInfo, FileControl = edit backup {
    index = started() catch :damaged(_) {
      expect compactions.any(call => at[0].calls < call <= at[4].calls + 1)
      return
    }

    number = (index.open("/a") else "0").to_int() else panic("only numbers were put")
    expect index.open("/a") == index.open("/b") and at[0].calls <= number <= at[0].calls + 1
  }
}

test "a head that's copied in two pieces is refused, or gives one recent commit" (
  begin: Changes,
  delay: Delay,
) {
  (first, rest) = (instant_after(begin), instant_after(min(begin + delay, most_changes)))
  var backup = FakeDisk.new()
  backup.files = rest.files
  backup.files["store/pathindex.head"] = copy_of("store/pathindex.head", first, 4096, rest)

  with Fs, Disk, FileInfo, FileControl = edit backup {
    index = started() catch :damaged(_) { return }
    number = (index.open("/a") else "0").to_int() else panic("only numbers were put")
    expect index.open("/a") == index.open("/b") and first.calls <= number
  }
}

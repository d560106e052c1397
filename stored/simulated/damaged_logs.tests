// What a running index does when its log is cut short, or has a byte changed.

import system { Disk, FakeDisk }
import pathindex/stored { Damage }
import /test/support/common { failure_of, started }
import ./helpers { after_a_restart, contents, save, with_one_file }
import ./meddling { Meddler, first_log, second_log }

with Fs, Disk, FileInfo, FileControl = FakeDisk.new()

test "a commit fails on a log that's been cut short, and a compaction saves everything" {
  var index = with_one_file()
  Fs.files["store/pathindex.0"].truncate(10)
  index.put("/g", "y")
  expect index.commit() fails :damaged(Damage { file: "pathindex.0", at: 10, flaw: :wrong_size })
  expect index.open("/g") == "y"

  index.compact()
  index.put("/h", "z")
  index.commit()
  expect after_a_restart() == ["/f=x", "/g=y", "/h=z"]
}

test "a commit fails once a discard has found damage, until a discard succeeds" {
  var index = with_one_file()
  Fs.files["store/pathindex.0"][12] ^= 1
  index.put("/g", "y")
  expect index.discard() fails :damaged(_)
  expect index.commit() fails :damaged(_)

  Fs.files["store/pathindex.0"][12] ^= 1
  index.discard()
  expect index.open("/g") is none
  index.put("/h", "z")
  index.commit()
  expect after_a_restart() == ["/f=x", "/h=z"]
}

type Step = put | commit | discard | compact | flip_a_bit | cut(u8) | put_back_what_was_cut

test "a commit fails just while its log is cut short or known to be damaged" (steps: List<Step>) {
  var index = with_one_file(), committed = contents(index), log: Text = "store/pathindex.0"
  var is_flipped = false, cut_off = List<u8>(), has_reported = false
  for number, step in steps {
    before = contents(index)
    has_changes = before != committed
    match step {
      :put => _ = index.put("/{number}", "x")
      :commit => {
        failure = failure_of(() => index.commit())
        expect failure is none | some(:damaged(_))
        is_refused = failure is not none
        expect is_refused == (has_changes and (has_reported or not cut_off.is_empty()))
        expect contents(index) == before
        if is_refused { has_reported = true } else { committed = before }
      }
      :discard => {
        failure = failure_of(() => index.discard())
        expect failure is none | some(:damaged(_))
        has_reported = failure is not none
        expect has_reported == (has_changes and (is_flipped or not cut_off.is_empty()))
        expect contents(index) == if has_reported { before } else { committed }
      }
      :compact => {
        index.compact()
        log = if log == "store/pathindex.0" { "store/pathindex.1" } else { "store/pathindex.0" }
        (committed, is_flipped, cut_off, has_reported) = (before, false, [], false)
      }
      :flip_a_bit => {
        Fs.files[log][0] ^= 1
        is_flipped = not is_flipped
      }
      :cut(count) => {
        size = max(1, Fs.files[log].size - Int(count))
        cut_off = Fs.files[log].split_off(size) + cut_off
      }
      :put_back_what_was_cut => Fs.files[log].append(replace(edit cut_off, []))
    }
  }

  if not is_flipped and cut_off.is_empty() { expect after_a_restart() == committed }
}

test "a compaction that fails while it mends a store loses no change, and stores none twice" {
  var index = with_one_file()
  Fs.files["store/pathindex.0"].truncate(10)
  index.rename("/f", "/g")
  expect index.commit() fails :damaged(_)
  Disk.failing_changes = [each(0..9), each(0, 1, 100)]
  expect index.compact() fails :disk(_)
  Disk.failing_changes = []

  if each(false, true) {
    index.rename("/g", "/h")
    expect index.commit() fails :damaged(_)
    index.compact()
    expect after_a_restart() == ["/h=x"]
  } else {
    index.discard() catch :damaged(_) { return }

    // The compaction had got as far as its new log.
    index.rename("/g", "/i")
    index.commit()
    expect after_a_restart() == ["/i=x"]
  }
}

// The records end in zeros, as does the gap that a write leaves after a cut.
test "a log that's cut during a commit or a compaction doesn't lose it unnoticed" {
  var index = started()
  index.put("/f", "x" + "\0".repeat(each(0, 100)))
  save(edit index, each(false, true))
  index.put("/g", "y" + "\0".repeat(100))
  wanted = contents(index)

  is_compaction = each(false, true)
  var meddler = Meddler {
    steps_to_wait: each(0..if is_compaction { 16 } else { 7 }),
    file: each(first_log, second_log),
    disturbance: :cut_by(each(1, 101, 1000)),
  }

  has_failed = with Disk = edit meddler {
    failure_of(() => save(edit index, is_compaction)) is not none
  }

  expect meddler.steps_to_wait < 0
  if has_failed { index.compact() }
  expect after_a_restart() == wanted
}

test "junk that's added to the end of a running index's log does no harm" {
  var index = with_one_file()
  Fs.files["store/pathindex.0"].extend("junk".repeat(10))
  index.put("/g", "y")
  index.commit()
  index.put("/h", "z")
  index.discard()
  expect after_a_restart() == ["/f=x", "/g=y"]
}

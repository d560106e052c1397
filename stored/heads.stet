// A store's head says how much of which log has been committed. Saving a new one is the single step
// that makes a commit happen, so it has to be all or nothing.
//
// The head file has two copies, which are written in turn, and each is synced before the other is
// touched. So of the copies that can be read, the older is always safe on the disk, and that's the
// one that counts. The newer may only be in the system's cache, since even a write whose sync
// failed reads back. A save ends with the same head in both, so losing either then loses nothing.

import crc
import cursor
import io
import system { Disk }
import ./errors { StoreError, damaged }
import ./files

pub type LogNumber = Int where 0 <= it <= 1

// `checksum` is that of the log's last batch, which depends on all those before it.
pub data Head { log: LogNumber = 0, compacted_size: Size = 0, size: Size = 0, checksum: u32 = 0 }
  where compacted_size <= size

type HeadCopy { turn: Size, head: Head }

const format_name = "pathidx1"
const copy_size = 41

// The copies are in different blocks, so that a torn write can't reach both.
const block_size = 4096
pub const file_size = block_size + copy_size

pub unique type HeadFile {
  pub readonly file: io.File,
  safe: HeadCopy,

  // Whether the other copy is known to be on the disk too, with the same head.
  is_mirrored: Bool,
}

// Returns the head file of an empty store.
pub fn new_file() -> List<u8> {
  var contents = HeadCopy { turn: 0, head: Head {} }.encode()
  contents.grow_to(block_size, 0)
  contents + HeadCopy { turn: 1, head: Head {} }.encode()
}

pub fn HeadFile.read(take file: io.File) -> HeadFile fails StoreError | io.Error {
  // It may be longer, since a cut lengthens a file for a moment, and a crash can come just then.
  contents = files.read_part(file, 0, file_size)
  copies = [0, block_size]
    .filter_map(at => HeadCopy.decode(contents[at..at + copy_size]) catch _ { none })
    .sorted_by(each => each.turn)
  safe = copies.first() else fail damaged(file.name, 0, :bad_checksum)
  if copies is [_, newer] and newer.turn != safe.turn + 1 {
    fail damaged(file.name, 0, :bad_contents)
  }

  HeadFile { file, safe, is_mirrored: false }
}

pub fn HeadFile.head(self) -> Head { @safe.head }

// Whether a restart is sure to find this head, whatever happens before the next save.
pub fn HeadFile.is_settled_on(self, head: Head) -> Bool { @is_mirrored and @safe.head == head }

// If this fails, a restart may find any head that was given to it since it last succeeded.
pub fn HeadFile.save(edit self, head: Head) fails io.Error {
  claim if succeeds { @is_settled_on(head) }

  // A copy is never written while the other is waiting to be synced, and nor is one left waiting.
  claim before io.File.write_at { Disk.sync.calls.size == io.File.write_at.calls.size }
  claim if succeeds { Disk.sync.calls.size == io.File.write_at.calls.size }
  claim if succeeds {
    every Disk.sync(_, _) returned answer { answer is :done }
  }

  if not @is_mirrored { files.cut(edit @file, file_size) }
  while not @is_settled_on(head) {
    next = HeadCopy { turn: @safe.turn + 1, head }
    @is_mirrored = false
    @file.write_at(next.turn % 2 * block_size, next.encode())
    files.sync(@file)
    (@is_mirrored, @safe) = (@safe.head == head, next)
  }
}

// The turn comes first, so that a write that stops partway never leaves the old copy readable.
fn HeadCopy.encode(self) -> List<u8> {
  var out = List<u8>()
  out.put_le64(u64(@turn))
  out.extend(format_name)
  out.push(u8(@head.log))
  out.put_le64(u64(@head.compacted_size))
  out.put_le64(u64(@head.size))
  out.put_le32(@head.checksum)
  out.put_le32(crc.crc32c(0, out))
  out
}

fn HeadCopy.decode(encoded: [u8]) -> HeadCopy? fails cursor.Error {
  var input = cursor.new(encoded)
  turn = try Size.of(input.le64())
  if input.bytes(format_name.size) != format_name { return none }
  log = try LogNumber.of(input.u8())
  compacted_size = try Size.of(input.le64())
  size = try Size.of(input.le64())
  checksum = input.le32()
  expected = crc.crc32c(0, encoded[..input.position()])
  if input.le32() != expected or compacted_size > size { return none }
  HeadCopy { turn, head: Head { log, compacted_size, size, checksum } }
}

// A log is a series of batches. Each is its size, a checksum, and then that many bytes. The
// checksum goes on from the batch before, so the last one vouches for the whole log.

import crc
import io
import ./errors { StoreError, damaged }
import ./files
import ./heads { Head }

const header_size = 12

// A write found that its log had been cut. Only the store knows whether that lost anything.
pub data CutShort { at: Size }

// Writes a batch where `head` ends, and returns the head that takes it in. It doesn't sync.
pub fn write_batch(file: io.File, head: Head, batch: [u8]) -> Head fails CutShort | io.Error {
  size = u64(batch.size)
  checksum = next_checksum(head.checksum, batch)
  write_at_end(file, head.size, concat([size.le_bytes(), checksum.le_bytes()]))
  write_at_end(file, head.size + header_size, batch)
  Head { ..head, size: head.size + header_size + batch.size, checksum }
}

// Fails if the file has been cut short of `end`. A write just after a cut fills the gap with zeros,
// so the size can't show that. But if the cut took anything else, it took the last byte that
// isn't 0.
fn write_at_end(file: io.File, end: Size, contents: [u8]) fails CutShort | io.Error {
  witness = find_last_nonzero(file, end)
  file.write_at(end, contents)
  if witness is some(at) and read_back(file, at, 1)[0] == 0 { fail CutShort { at } }
}

fn read_back(file: io.File, at: Size, size: Size) -> List<u8> fails CutShort | io.Error {
  file.read_exact(at, size) else fail CutShort { at: file.size() }
}

const largest_read = 64 * 1024

// The first read nearly always finds it, but a record can end in any number of zeros.
fn find_last_nonzero(file: io.File, end: Size) -> Size? fails CutShort | io.Error {
  var at = end
  while at > 0 {
    size = min(at, (end - at).clamp(header_size, largest_read))
    at -= size
    if read_back(file, at, size).find_last_where(byte => byte != 0) is some(offset) {
      return at + offset
    }
  }

  none
}

// Calls `replay` with each batch that `head` takes in, once its checksum has passed. `replay`
// returns whether the batch made sense. What comes later in the file was never committed.
pub fn read_batches(file: io.File, head: Head, replay: fn([u8]) -> Bool fails StoreError)
    fails StoreError | io.Error {
  var at: Size = 0, checksum = Head {}.checksum
  while at < head.size {
    header = files.read_part(file, at, header_size)

    // A damaged size mustn't decide how much memory is taken.
    size = Size.of(header.load_le64(0)) else fail damaged(file.name, at, :bad_checksum)
    if size > head.size - at - header_size { fail damaged(file.name, at, :bad_checksum) }

    batch = files.read_part(file, at + header_size, size)
    checksum = next_checksum(checksum, batch)
    if header.load_le32(8) != checksum { fail damaged(file.name, at, :bad_checksum) }
    if not replay(batch) { fail damaged(file.name, at, :bad_contents) }
    at += header_size + size
  }

  if checksum != head.checksum { fail damaged(file.name, 0, :bad_checksum) }
}

fn next_checksum(last: u32, batch: [u8]) -> u32 {
  crc.crc32c(crc.crc32c(last, u64(batch.size).le_bytes()), batch)
}

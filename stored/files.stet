// Calls on an open file that block and don't wait, so that a shared type's method can commit, and
// a task that's canceled can't stop halfway.

import io
import system { Disk }
import ./errors { StoreError, damaged }

// Reads bytes that have to be there.
pub fn read_part(file: io.File, at: Size, size: Size) -> List<u8> fails StoreError | io.Error {
  file.read_exact(at, size) else fail damaged(file.name, file.size(), :wrong_size)
}

pub fn sync(file: io.File) fails io.Error {
  if Disk.sync(file.handle, whole: false) is :failed(reason) { fail file.error(reason) }
}

// Durably cuts a file to a size. It's also the only way to use a file again after a failed sync.
pub fn cut(edit file: io.File, size: Size) fails io.Error {
  match Disk.truncate_and_reopen(file.handle, size) {
    :ok(handle) => file = io.File.of(handle, file.name)
    :failed(reason) => fail file.error(reason)
  }
}

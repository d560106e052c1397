// The ways that a store can fail.

import io

pub type StoreError =
  | disk(io.Error)
  | in_use
  | damaged(Damage)
  | unreadable_record(Text)  // The record that was put at this path isn't of the caller's type.
  | unwritable_record(Text)  // The record for this path can't be turned into bytes and back.

// `at` is the offset in `file` where the part that's wrong begins.
pub data Damage { file: Text, at: Size, flaw: Flaw }

pub table Flaw | message: Str {
  missing      | "is missing"
  wrong_size   | "ends in the wrong place"
  bad_checksum | "doesn't match its checksum"
  bad_contents | "holds something that doesn't belong there"
  replaced     | "was replaced while it was in use"
}

StoreError is Shown {
  fn text(self) -> Text {
    match self {
      :disk(error) => "the store's disk failed: {error}"
      :in_use => "the store is in use by another index"
      :damaged(Damage { file, at, flaw }) => {
        place: Text = if flaw is :missing | :replaced { "" } else { ", at byte {at}" }
        "the store is damaged: {file} {flaw.message}{place}"
      }
      :unreadable_record(path) => "the stored record of {path} can't be read as this type"
      :unwritable_record(path) => "the record for {path} can't be turned into bytes and back"
    }
  }
}

pub fn damaged(file: Str, at: Size, flaw: Flaw) -> StoreError {
  :damaged(Damage { file, at, flaw })
}

// Runs some work, and turns a failure of the disk into a StoreError.
pub fn on_disk<R>(work: fn() -> R fails StoreError | io.Error) -> R fails StoreError {
  work() catch io.Error(error) { fail StoreError.disk(error) }
}

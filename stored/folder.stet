// Finds out whether the files that a store has open are still in its folder. One that has been
// removed or replaced can live on under another name, and then writes to it still succeed.
//
// A package can only look in a folder by the path that it was given. Once the folder has moved,
// all that shows is its time of modification, which changes whenever a name in it does.

import grants { Writable }
import io
import system { FileTime }
import ./errors { Flaw, StoreError, on_disk }

pub unique type Folder {
  grant: Writable,
  opened: io.File,
  names: List<Text>,

  // What those names led to when they could last be looked up, and the folder's time just before.
  last_seen: Sighting = Sighting {},
  modified: FileTime? = none,
}

// What a store's names led to. Other modules can only get one by taking a look.
pub type Sighting { found: Map<Text, io.Stat> = Map() }

pub fn Folder.open(take grant: Writable, take names: List<Text>) -> Folder fails StoreError {
  Folder { opened: on_disk(() => grant.open(".", :read, like: none)), grant, names }
}

// Returns what the names lead to now. It fails if the folder can't be looked in, and has changed
// since it last could, because any of the files may then have left.
pub fn Folder.look(edit self) -> edit Sighting fails io.Error {
  own = @opened.stat()
  @last_seen = @look_by_path(own) catch error {
    if @modified == own.modified { return @last_seen }
    fail error
  }

  @modified = own.modified
  @last_seen
}

fn Folder.look_by_path(edit self, own: io.Stat) -> Sighting fails io.Error {
  var found = Map<Text, io.Stat>()
  for name in @names {
    stat = @grant.readable.stat(name) else continue
    found[name] = if stat.kind is :link { follow(edit @grant, name) else stat } else { stat }
  }

  // This comes last, so that a folder that moves meanwhile doesn't seem to have lost its files.
  if @grant.readable.stat(".") is some(at_path) and at_path.is_same_file(own) {
    return Sighting { found }
  }

  fail @opened.error(:changed)
}

// Returns none for a link that a start couldn't follow either, such as one that leaves the folder.
fn follow(edit grant: Writable, name: Str) -> io.Stat? {
  grant.open(name, :read, like: none).stat() catch _ { return none }
}

// Returns none if the file's name leads to it.
pub fn Sighting.flaw_of(self, file: io.File) -> Flaw? fails io.Error {
  named = @found.get(file.name) else return :missing
  if named.is_same_file(file.stat()) { none } else { :replaced }
}

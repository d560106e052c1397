// Runs each operation on a million files that are a dozen folders deep, checks the answers and
// prints the times. It also tries a very deep path and a very long one.

import pathindex { PathIndex }
import random
import ./support/common { check }

const file_count = 1_000_000
const words = ["assets", "static", "images", "v2", "en-US", "thumbnails", "2027", "vendor", "js"]

// Sites have 10, 100 and so on up to 100,000 files, and the last has all the rest.
fn site_of(file: Int) -> Text { "/srv/www/site-{"{file}".size}" }

// Ten files share a folder, and the nine levels between it and the site have up to four each.
fn folder_of(file: Int) -> Text {
  var folder = site_of(file)
  for level in reverse 0..9 {
    folder.add("/{words[(level + ((file / 10) >> (2 * level)) % 4) % words.size]}")
  }

  folder
}

fn path_of(file: Int) -> Text { "{folder_of(file)}/file-{file}.html" }

// Returns the nanoseconds that `work` took for each of its `count` items.
fn timed<E>(label: Str, count: Int, work: fn() fails E) -> ignorable Int fails E {
  start = Clock.monotonic()
  work()
  nanos = (Clock.monotonic() - start).micros() * 1000 / count
  Console.print("{label.pad_end(44)}{nanos.with_commas().pad_start(8)} ns")
  nanos
}

fn time_opens(index: PathIndex<Int>, files: [Int], paths: [Text]) {
  timed("open, in random order", files.size, () => {
    for at, path in paths { check(index.open(path) == files[at], path) }
  })

  timed("open, among 1,000 hot files", files.size, () => {
    for at in 0..files.size {
      check(index.open(paths[at % 1000]) == files[at % 1000], "hot file")
    }
  })

  absent = paths.map(path => "{path}.gz")
  timed("open, missing", files.size, () => {
    for path in absent { check(index.open(path) is none, path) }
  })
}

fn time_hash_map(files: [Int], paths: [Text]) {
  var map = Map<Text, Int>()
  for file in 0..file_count { map[path_of(file)] = file }
  timed("a hash map's get, for comparison", files.size, () => {
    for at, path in paths { check(map.get(path) == files[at], path) }
  })
}

fn time_renames(edit index: PathIndex<Int>) {
  var times = List<Int>()
  for first_file in [0, 100, 10_000, 100_000] {
    site = site_of(first_file)
    moved = "/srv/www/site-4/archive"
    files = index.list(site).count(path => path.ends_with(".html"))
    times.push(timed("rename, {files.with_commas()} files", 2000, () => {
      for _ in 0..1000 {
        index.rename(site, moved)
        index.rename(moved, site)
      }
    }))
  }

  // Moving the files one at a time would take a thousand times as long.
  check(times[3] < 100 * times[1], "a large rename is about as quick as a small one")
}

fn try_extremes() {
  var index = PathIndex<Int>.new()
  deep = "/d".repeat(5000)
  long = "/{"n".repeat(1 << 20)}"
  index.make_folders(deep)
  index.put("{deep}/file", 7)
  index.rename("/d", long)
  check(index.open("{long}{deep[2..]}/file") == 7, "a file under a long name")
  index.remove_tree(long)
  check(index.size == 0 and index.list("/").is_empty(), "an empty index")
}

fn main() {
  var files = List.filled_by(file_count, file => file), rng = random.new(1)
  rng.shuffle(edit files)
  paths = files.map(path_of)
  folders = files.map(folder_of)

  var index = PathIndex<Int>.new()
  timed("make_folders and put, in random order", file_count, () => {
    for at, path in paths {
      index.make_folders(folders[at])
      index.put(path, files[at])
    }
  })

  time_renames(edit index)
  time_opens(index, files, paths)
  time_hash_map(files, paths)

  var total = 0
  timed("walk, for each path", index.size, () => {
    index.walk("/", (_, entry) => if entry is :file(file) { total += file })
  })

  listed = index.list("/")
  check(total == files.sum() and listed.size == index.size and listed.is_sorted(), "the listing")

  index.exchange("/srv/www/site-6", "/srv/www/site-5")
  check(index.open(path_of(999_999).replace("site-6", "site-5")) == 999_999, "an exchanged file")
  timed("remove_tree, for each path", index.size, () => index.remove_tree("/srv"))
  check(index.size == 0, "an empty index")
  try_extremes()
}

// An edge server's day: a million files are loaded, and then opened ten million times, among
// releases, renames, edits and listings. It checks every answer, and prints where the time went.
//
// Each hundredth of the day is planned before it's played, so that only the index is timed.

import pathindex { PathIndex }
import random
import /test/support/common { check }

const folder_words = [
  "assets", "static", "images", "v2", "en-US", "thumbnails", "2027", "vendor", "js", "css",
  "components", "media", "products", "blog", "docs", "fonts", "build", "public", "themes", "dist",
  "uploads", "modules", "icons", "pages", "shared", "locales", "content", "chunks", "app", "lib",
]

const file_words = [
  "main", "vendor", "index", "app", "runtime", "chunk", "styles", "logo", "hero", "polyfills",
  "icon", "banner", "common", "page", "thumb", "font",
]

const extensions = ["js", "js", "css", "html", "png", "jpg", "svg", "woff2"]

data Record { file: Int, release: Int }

// What the server's operators know, which says what each answer should be.
type Model {
  folders: List<Folder> = [],
  sites: List<Site> = [],
  homes: List<u32> = [],  // The folder of each file that was loaded.
  rng: random.Rng = random.new(1),
}

type Folder {
  parent: Int?,
  name: Text,
  site: Int,
  depth: Int,
  first_file: Int = 0,
  file_count: Int = 0,
  child_count: Int = 0,
  beneath: Int = 0,
}

// A site's folders are numbered from `top` up to `end`.
type Site { top: Int, end: Int, file_count: Int, release: Int = 0 }

fn Site.has_releases(self) -> Bool { 4500 <= @file_count <= 5500 }

fn file_name(file: Int) -> Text {
  digest = u32(file) *% 0x9e37_79b1
  "{file_words[(digest >> 7) % 16]}.{digest.hex(8)}.{extensions[(digest >> 13) % 8]}"
}

fn Model.add_path(self, folder: Int, edit out: Text) {
  // allow(may-not-terminate): each call is one folder nearer to the top of its site
  if @folders[folder].parent is some(parent) {
    @add_path(parent, edit out)
  } else {
    out.add("/srv/www")
  }

  out.add("/{@folders[folder].name}")
}

fn Model.path(self, folder: Int) -> Text {
  var path = ""
  @add_path(folder, edit path)
  path
}

fn Model.file_path(self, file: Int) -> Text { "{@path(@homes[file])}/{file_name(file)}" }

// Notes that a folder has gained or lost some children, and some paths in all.
fn Model.count(edit self, folder: Int, children: Int, paths: Int) {
  @folders[folder].child_count += children
  var next: Int? = folder
  while next is some(at) {
    @folders[at].beneath += paths
    next = @folders[at].parent
  }
}

fn Model.free_name(edit self, parent: Int?, site: Int) -> Text {
  word = folder_words[@rng.below(folder_words.size)]
  siblings = @folders[@sites[site].top..@sites[site].end]
  var name: Text = word
  while siblings.any(other => other.parent == parent and other.name == name) {
    name = "{word}-{@rng.below(1000)}"
  }

  name
}

fn Model.any_folder(edit self, site: Int) -> Int {
  @rng.between(@sites[site].top, @sites[site].end - 1)
}

fn Model.ancestor(self, folder: Int, depth: Int) -> Int {
  var at = folder
  while @folders[at].depth > depth and @folders[at].parent is some(parent) { at = parent }
  at
}

// Each folder of files branches off from an earlier one, at any depth.
fn Model.add_site(edit self, file_count: Int) {
  (site, top, last_file) = (@sites.size, @folders.size, @homes.size + file_count)
  @sites.push(Site { top, end: top + 1, file_count })
  @folders.push(Folder {
    parent: none,
    name: "{folder_words[site % 30]}{site}.com",
    site,
    depth: 3,
  })

  while @homes.size < last_file {
    depth = @rng.between(8, 14)
    var folder = @ancestor(@any_folder(site), @rng.between(3, depth - 1))
    while @folders[folder].depth < depth {
      name = @free_name(folder, site)
      @folders.push(Folder { parent: folder, name, site, depth: @folders[folder].depth + 1 })
      @count(folder, 1, 1)
      folder = @folders.size - 1
      @sites[site].end += 1
    }

    files = min(@rng.between(1, 200), last_file - @homes.size)
    @folders[folder].first_file = @homes.size
    @folders[folder].file_count = files
    @homes.grow_by(files, u32(folder))
    @count(folder, files, files)
  }
}

type Step =
  | opens(Opens)
  | upload(Upload)
  | release(Release)
  | rename(Text, Text)
  | put(Text)
  | remove(Text)
  | list(Text, Int)
  | walk(Text, Int)
  | children(Text, Int)

// `total` is the sum of the numbers in the records that should be found.
type Opens { paths: List<Text> = [], total: Int = 0, misses: Int = 0 }
type Upload { folder: Text, files: List<(Text, Record)> }
type Release { uploads: List<Upload>, live: Text, next: Text, archived: Text, size: Int }

// Returns a site's files, folder by folder, as if the site were at `top_path`.
fn Model.uploads(self, site: Int, top_path: Str) -> List<Upload> {
  Site { top, end, release, .. } = @sites[site]
  var uploads = List<Upload>()
  for at in top..end {
    Folder { first_file, file_count, child_count, .. } = @folders[at]
    if file_count == 0 and child_count > 0 { continue }
    folder = "{top_path}{@path(at)[@path(top).size..]}"
    files = List.filled_by(file_count, n => {
      ("{folder}/{file_name(first_file + n)}", Record { file: first_file + n, release })
    })

    uploads.push(Upload { folder, files })
  }

  uploads
}

fn Model.plan_release(edit self, number: Int) -> Step {
  var site = @rng.below(@sites.size)
  while not @sites[site].has_releases() { site = @rng.below(@sites.size) }
  @sites[site].release = number
  live = @path(@sites[site].top)
  :release(Release {
    uploads: @uploads(site, "{live}.next"),
    live,
    next: "{live}.next",
    archived: "/archive/release-{number}",
    size: @folders[@sites[site].top].beneath,
  })
}

fn Model.plan_opens(edit self, popular: [Int]) -> Step {
  var opens = Opens {}
  for _ in 0..100 {
    sort = @rng.below(10)
    file = if sort < 7 { popular[@rng.below(popular.size)] } else { @rng.below(@homes.size) }
    if sort == 9 {
      opens.paths.push("{@path(@homes[file])}/{file_name(file + @homes.size)}")
      opens.misses += 1
    } else {
      opens.paths.push(@file_path(file))
      opens.total += file + @sites[@folders[@homes[file]].site].release
    }
  }

  :opens(opens)
}

// Gives a folder a new name, and half of the time a new parent in its site.
fn Model.plan_rename(edit self, folder: Int) -> Step {
  Folder { site, depth, beneath, .. } = @folders[folder]
  from = @path(folder)
  if @folders[folder].parent is some(old_parent) {
    other = @ancestor(@any_folder(site), depth - 1)
    parent = if @folders[other].depth == depth - 1 and @rng.chance(0.5) {
      other
    } else {
      old_parent
    }

    @folders[folder].name = @free_name(parent, site)
    @folders[folder].parent = parent
    @count(old_parent, -1, -1 - beneath)
    @count(parent, 1, 1 + beneath)
  } else {
    @folders[folder].name = "{folder_words[@rng.below(30)]}{site}.com"
  }

  :rename(from, @path(folder))
}

// Groups the folders by how many digits it takes to count what's beneath them, in binary.
fn Model.folders_by_size(self) -> List<List<Int>> {
  List
    .filled_by(@folders.size, at => at)
    .group_by(at => u64(@folders[at].beneath).bit_width())
    .values()
}

// Puts a new file, or removes the oldest of those that were put. Each is a folder and a number.
fn Model.plan_edit(edit self, edit added: Deque<(Int, Int)>, number: Int) -> Step {
  if added.size > 1000 and added.pop_front() is some((folder, file)) {
    @count(folder, -1, -1)
    return :remove("{@path(folder)}/{file_name(file)}")
  }

  var folder: Int = @homes[@rng.below(@homes.size)]
  while @sites[@folders[folder].site].has_releases() { folder = @homes[@rng.below(@homes.size)] }
  file = 2 * @homes.size + number
  added.push_back((folder, file))
  @count(folder, 1, 1)
  :put("{@path(folder)}/{file_name(file)}")
}

fn Model.plan_listing(edit self) -> Step {
  var folder = @rng.below(@folders.size)
  while @folders[folder].beneath > 1000 { folder = @rng.below(@folders.size) }
  match @rng.below(3) {
    0 => :list(@path(folder), @folders[folder].beneath)
    1 => :walk(@path(folder), @folders[folder].beneath)
    else => :children(@path(folder), @folders[folder].child_count)
  }
}

table Job  | count: Int {
  loads    | 1_000_000
  opens    | 10_000_000
  releases | 100
  renames  | 100_000
  edits    | 100_000
  listings | 20_000
}

fn Step.job(self) -> Job {
  match self {
    :upload(_) => :loads
    :opens(_) => :opens
    :release(_) => :releases
    :rename(_, _) => :renames
    :put(_) | :remove(_) => :edits
    :list(_, _) | :walk(_, _) | :children(_, _) => :listings
  }
}

fn store(edit index: PathIndex<Record>, upload: Upload) {
  index.make_folders(upload.folder)
  for (path, record) in upload.files { check(index.put(path, record) is none, path) }
}

fn serve(index: PathIndex<Record>, opens: Opens) {
  var total = 0, misses = 0
  for path in opens.paths {
    if index.open(path) is some(found) { total += found.file + found.release } else { misses += 1 }
  }

  check(total == opens.total and misses == opens.misses, "some opens")
}

fn perform(edit index: PathIndex<Record>, step: Step) {
  match step {
    :opens(opens) => serve(index, opens)
    :upload(upload) => store(edit index, upload)
    :release(release) => {
      for upload in release.uploads { store(edit index, upload) }
      index.exchange(release.live, release.next)
      index.rename(release.next, release.archived)
      check(index.list(release.archived).size == release.size, release.archived)
      index.remove_tree(release.archived)
    }
    :rename(from, to) => index.rename(from, to)
    :put(path) => check(index.put(path, Record { file: 0, release: -1 }) is none, path)
    :remove(path) => check(index.remove_file(path).release == -1, path)
    :list(folder, size) => check(index.list(folder).size == size, folder)
    :children(folder, size) => check(index.children(folder).size == size, folder)
    :walk(folder, size) => {
      var seen = 0
      index.walk(folder, (path, _) => seen += Int(path.size > folder.size))
      check(seen == size, folder)
    }
  }
}

// Adds each step's time to its job's.
fn play(edit index: PathIndex<Record>, steps: [Step], edit times: List<Duration>) {
  var start = Clock.monotonic()
  for step in steps {
    perform(edit index, step)
    end = Clock.monotonic()
    times[Int(step.job())] += end - start
    start = end
  }
}

fn main() {
  var model = Model {}, index = PathIndex<Record>.new(), times = List.filled(Job.all.size, 0s)
  for rank in 1..=79 { model.add_site(200_000 / rank) }
  for rank in 0..20 { model.add_site(100 + 35 * rank) }
  model.add_site(Job.loads.count - model.homes.size)

  index.make_folders("/archive")
  for site, Site { top, .. } in model.sites {
    play(
      edit index,
      model.uploads(site, model.path(top)).map(upload => :upload(upload)),
      edit times,
    )
  }

  popular = List.filled_by(20_000, _ => model.rng.below(model.homes.size))
  var added = Deque<(Int, Int)>()
  for release in 1..=100 {
    by_size = model.folders_by_size()
    var steps: List<Step> = [model.plan_release(release)]
    for round in 0..1000 {
      steps.push(model.plan_opens(popular))
      peers = by_size[model.rng.below(by_size.size)]
      steps.push(model.plan_rename(peers[model.rng.below(peers.size)]))
      steps.push(model.plan_edit(edit added, 1000 * release + round))
      if round % 5 == 0 { steps.push(model.plan_listing()) }
    }

    play(edit index, steps, edit times)
  }

  check(index.size == 3 + model.folders.size + model.homes.size + added.size, "the size")
  for job in Job.all {
    micros = times[Int(job)].micros()
    nanos = (micros * 1000 / job.count).with_commas()
    Console.print("{job.name.pad_end(9)}{"{micros / 1000}".pad_start(6)} ms, {nanos} ns each")
  }

  Console.print("the day  {"{times.sum(time => time.micros()) / 1000}".pad_start(6)} ms")
}

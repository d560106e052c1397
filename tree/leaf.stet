// A leaf: some keys in order, with their values.
//
// A key's tail is beside its value, in a slot. Its head is the start of a *stem*, which a run of
// neighboring slots share. So one stem does for a folder's files and for the folders above them,
// and a change of prefix rewrites only the stems.
//
// A search is given a whole key, and `lifted`, the number of its bytes that the leaf leaves out.

part lookup, runs

import cpu/simd512
import ./keys { Keys }
import ./table { Table }
import ./tail { Tail }
import ./window

pub const capacity = table.capacity

pub type Leaf<V: Owned> {
  table: Table,
  slots: List<Slot<V>>,
  stems: Keys,        // One for each run, in the same order.
  firsts: List<u16>,  // The position of each run's first slot.
  salt: u64 = 0,      // Keeps `whole_hash` the same through changes of prefix.
}

// The key's head is all of its stem but the last `spare` bytes.
type Slot<V: Owned> { tail: tail.Packed, spare: u8, value: V }

const most_spare = 255

// The slots grow by this many at a time, since doubling would leave a quarter of them unused.
const slot_step = 16

pub fn Leaf.new() -> Leaf<V> {
  Leaf { table: Table.new(), slots: [], stems: Keys.new(), firsts: [] }
}

pub fn Leaf.count(self) -> Size { @slots.size }

pub fn Leaf.value_at(self, at: Int) -> read V { @slots[at].value }

fn Leaf.head(self, at: Int) -> [u8] {
  stem = @stems.get(@run_of(at))
  stem[..stem.size - @slots[at].spare]
}

pub fn Leaf.add_key(self, at: Int, edit out: List<u8>) {
  out.extend(@head(at))
  out.extend(tail.bytes_of(@slots[at].tail))
}

// Visits the entries from `first` up to `end`, putting each key together after what `key` holds. If
// `no_slash_from` is given, it leaves out the keys that have a slash there or later.
pub fn Leaf.scan<V: Owned, E>(
  self,
  first: Int,
  end: Int,
  no_slash_from: Size?,
  edit key: List<u8>,
  visit: fn([u8], V) fails E,
) fails E {
  if first == end { return }

  start = key.size
  for run in @run_of(first)..=@run_of(end - 1) {
    stem = @stems.get(run)
    longest_head = if no_slash_from is some(from) {
      from + stem[from..].find_or_end('/')
    } else {
      stem.size
    }

    key.grow_to(start + stem.size + tail.packed_size, 0)
    var written = 0  // How much of the stem is in `key`. A tail overwrites what's after its head.
    for slot in @slots[max(@firsts[run], first)..min(@run_end(run), end)] {
      head_size = stem.size - slot.spare
      if head_size > longest_head { continue }
      if written < head_size {
        key[start + written..start + head_size].copy_from(stem[written..head_size])
      }

      written = head_size
      key[start + head_size..start + head_size + tail.packed_size].copy_from(slot.tail)
      visit(key[..start + head_size + tail.bytes_of(slot.tail).size], slot.value)
    }
  }
}

// Returns how many keys sort before `key`, which is the position that it has or would have.
pub fn Leaf.count_before(self, key: [u8], lifted: Size = 0) -> Int {
  var runs = 0, end = @firsts.size
  while runs < end {
    middle = (runs + end) >> 1
    if Gauge.of(@stems.get(middle), key, lifted).is_past(@slots[@firsts[middle]]) {
      runs = middle + 1
    } else {
      end = middle
    }
  }

  if runs == 0 { return 0 }
  gauge = Gauge.of(@stems.get(runs - 1), key, lifted)
  rest = Tail.starting(key, gauge.shared_end)

  // The choice in each step is a coin toss, so it takes no branch, and both next slots are fetched.
  var low: Int = @firsts[runs - 1], count = @run_end(runs - 1) - low
  while count > 1 {
    half = count >> 1
    @slots.prefetch(low + (half >> 1))
    @slots.prefetch(low + half + (half >> 1))
    slot = @slots[low + half]
    is_past = if gauge.head_end(slot) == gauge.shared_end {
      Tail.unpack(slot.tail).is_before(rest)
    } else {
      gauge.is_past(slot)
    }

    low += half * Int(is_past)
    count -= half
  }

  low + 1
}

// A key that has been compared with a run's stem, so that it's quick to compare with each slot.
type Gauge {
  key: [u8],
  stem_end: Int,    // Where in the key the stem would end.
  shared_end: Int,  // Where in the key they stop being the same.
  is_past_stem: Bool,
}

inline fn Gauge.of(stem: [u8], key: [u8], lifted: Size) -> Gauge {
  from key

  shared = stem.common_prefix(key[lifted..]).size
  shared_end = lifted + shared
  is_past_stem = shared < stem.size and shared_end < key.size and stem[shared] < key[shared_end]
  Gauge { key, stem_end: lifted + stem.size, shared_end, is_past_stem }
}

inline fn Gauge.head_end<V: Owned>(self, slot: Slot<V>) -> Int { @stem_end - slot.spare }

// Whether the key sorts after a slot's.
inline fn Gauge.is_past<V: Owned>(self, slot: Slot<V>) -> Bool {
  head_end = @head_end(slot)
  if head_end > @shared_end { return @is_past_stem }
  Tail.unpack(slot.tail).is_before(Tail.starting(@key, head_end))
}

// Whether a key next to position `at` starts with all of `key` up to its last slash.
pub fn Leaf.has_neighbor(self, at: Int, key: [u8]) -> Bool {
  folder = if key.find_last('/') is some(slash) { key[..=slash] } else { key[..0] }
  (at > 0 and @head(at - 1).starts_with(folder))
    or (at < @count() and @head(at).starts_with(folder))
}

pub fn Leaf.replace(edit self, at: Int, take value: V) -> V {
  replace(edit @slots[at].value, value)
}

pub fn Leaf.insert(edit self, at: Int, key: [u8], lifted: Size, take value: V) {
  added = Tail.of(key)
  @insert_slot(at, key[lifted..key.size - added.size()], added, value)
  @table.shift(at, at, at + 1)
  @enter(at, added)
}

fn Leaf.insert_slot(edit self, at: Int, head: [u8], added: Tail, take value: V) {
  @slots.reserve_exact(slot_step - @count() % slot_step)
  for near in max(at - 1, 0)..min(at + 1, @count()) {
    run = @run_of(near)
    if @stems.get(run).strip_prefix(head) is some(rest) and rest.size <= most_spare {
      shift(edit @firsts[run + 1..], 1)
      return @slots.insert(at, Slot { tail: added.packed(), spare: u8(rest.size), value })
    }
  }

  run = @break_run(at)
  @stems.insert(run, head)
  @firsts.insert(run, u16(at))
  shift(edit @firsts[run + 1..], 1)
  @slots.insert(at, Slot { tail: added.packed(), spare: 0, value })
  @join_runs(run + 1)
  @join_runs(run)
}

pub fn Leaf.remove(edit self, at: Int) -> V {
  @forget(at, at + 1)
  Slot { value, .. } = take @slots.remove(at)
  @close_gap(at, 1)
  value
}

// Removes the entries from `first` up to `end`, and returns them.
pub fn Leaf.take_range(edit self, first: Int, end: Int) -> Box<Leaf<V>> {
  var taken = Box.of(Leaf<V>.new())
  if first == end { return taken }

  (first_run, end_run) = (@run_of(first), @run_of(end - 1) + 1)
  taken.stems = @stems.copy_range(first_run, end_run)
  taken.firsts = @firsts[first_run..end_run].map(at => u16(max(Int(at) - first, 0)))

  @forget(first, end)
  after = @slots.split_off(end)
  taken.slots = @slots.split_off(first)
  @slots.append(after)
  @close_gap(first, end - first)
  taken.enter_all(0, taken.count())

  // After a split, spare room is given back, and so are the marks of old overflows.
  if 2 * taken.count() >= @count() {
    @stems.shrink_to_fit()
    if @table.has_overflowed() { @rehash() }
  }

  taken
}

// Removes the entries from position `at` on, and returns them.
pub fn split_off<V: Owned>(edit leaf: Box<Leaf<V>>, at: Int) -> Box<Leaf<V>> {
  if at == 0 { replace(edit leaf, Box.of(Leaf.new())) } else { leaf.take_range(at, leaf.count()) }
}

// Adds the entries of the next leaf. It's the smaller of the two that's moved and hashed again.
pub fn append<V: Owned>(edit leaf: Box<Leaf<V>>, take next: Box<Leaf<V>>) {
  if next.count() <= leaf.count() { return leaf.splice(leaf.count(), next) }
  before = replace(edit leaf, next)
  leaf.splice(0, before)
}

// Inserts all of another leaf's entries, which belong at one position.
pub fn Leaf.splice(edit self, at: Int, take more: Box<Leaf<V>>) {
  count = more.count()
  if count == 0 { return }

  run = @break_run(at)
  end_run = run + more.firsts.size
  @stems.splice(run, more.stems)
  shift(edit @firsts[run..], count)
  shift(edit more.firsts, at)
  @firsts.replace_range(run, run, more.firsts.take())
  @slots.reserve_exact(count)
  @slots.replace_range(at, at, more.slots.take())
  @join_runs(end_run)
  @join_runs(run)
  @table.shift(at, at, at + count)
  @enter_all(at, at + count)
}

// Replaces the first `size` bytes of every key with `prefix`. Both have to be whole folders.
pub fn Leaf.replace_prefix(edit self, size: Size, prefix: [u8]) {
  if @table.has_overflowed() and @count() > 0 {
    @salt = @salt +% hash_names(@stems.get(0)[..size]) -% hash_names(prefix)
  }

  @stems.replace_prefix(size, prefix)
}

// Takes some positions out of the table and the runs, before their slots are removed.
fn Leaf.forget(edit self, first: Int, end: Int) {
  @table.shift(first, end, first)
  (first_run, last_run) = (@run_of(first), @run_of(end - 1))
  first_unused = first_run + Int(@firsts[first_run] < first)
  next_used = max(last_run + Int(@run_end(last_run) == end), first_unused)
  for edit at in @firsts[next_used..] { at = u16(max(Int(at), end) - (end - first)) }
  @remove_runs(first_unused, next_used)
}

// Tidies up after `count` slots were removed at position `at`.
fn Leaf.close_gap(edit self, at: Int, count: Int) {
  if at < @count() and @firsts[@run_of(at)] == at { @join_runs(@run_of(at)) }
  if @count() / (2 * slot_step) < (@count() + count) / (2 * slot_step) { @slots.shrink_to_fit() }
}

// Returns the best position to split at, among those with at least `margin` keys on each side.
// That's where two runs share least, if any meet there.
pub fn Leaf.widest_gap(self, margin: Size) -> Int {
  var best = @count() / 2, least_shared = @shared_size(best)
  for gap in @firsts {
    if margin <= gap <= @count() - margin and @shared_size(gap) < least_shared {
      (best, least_shared) = (gap, @shared_size(gap))
    }
  }

  best
}

fn Leaf.shared_size(self, at: Int) -> Size { @head(at - 1).common_prefix(@head(at)).size }

// Evens out this leaf and the next, and adds the new bound between them to `out`.
pub fn Leaf.share_with(edit self, edit next: Leaf<V>, edit out: List<u8>) {
  half = (@count() + next.count()) / 2
  if @count() > half {
    next.splice(0, @take_range(half, @count()))
  } else {
    @splice(@count(), next.take_range(0, half - @count()))
  }

  add_bound_between(self, half - 1, next, 0, edit out)
}

// Adds the bound for a split just before position `at`.
pub fn Leaf.add_bound(self, at: Int, edit out: List<u8>) {
  add_bound_between(self, at - 1, self, at, edit out)
}

// Adds the shortest bound that's after one key, and not after another.
fn add_bound_between<V: Owned>(
  left: Leaf<V>,
  last: Int,
  right: Leaf<V>,
  first: Int,
  edit out: List<u8>,
) {
  start = out.size
  right.add_key(first, edit out)
  end = out.size
  left.add_key(last, edit out)
  out.truncate(start + out[start..end].common_prefix(out[end..]).size + 1)
}

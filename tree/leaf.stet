// A leaf: some keys in order, with their values.
//
// A key's tail is beside its value, in a slot. Its head is the start of a *stem*, which a run of
// neighboring slots share. So one stem does for a folder's files and for the folders above them,
// and a change of prefix rewrites only the stems.
//
// A search is given a whole key, and `lifted`, the number of its bytes that the leaf leaves out.

import hint
import masks
import ./keys { Keys }
import ./tail { Tail }

pub const capacity = 128

pub type Leaf<V: Owned> {
  slots: List<Slot<V>>,
  stems: Keys,            // One for each run, in the same order.
  tags: [u16; capacity],  // The hash of each slot's tail, and then zeros.
}

// The key's head is all of its stem but the last `spare` bytes.
type Slot<V: Owned> { tail: Tail, stem: u8, spare: u8, value: V }

const most_spare = 255

// The slots grow by this many at a time, since doubling would leave a quarter of them unused.
const slot_step = 8

pub fn Leaf.new() -> Leaf<V> { Leaf { slots: [], stems: Keys.new(), tags: [0; capacity] } }

pub fn Leaf.count(self) -> Size { @slots.size }

pub fn Leaf.value_at(self, at: Int) -> read V { @slots[at].value }

inline fn Leaf.head(self, at: Int) -> [u8] {
  stem = @stems.get(@slots[at].stem)
  stem[..stem.size - @slots[at].spare]
}

pub fn Leaf.add_key(self, at: Int, edit out: List<u8>) {
  out.extend(@head(at))
  end = out.size + @slots[at].tail.size()
  out.grow_by(tail.room, 0)
  @slots[at].tail.write(edit out, out.size - tail.room)
  out.truncate(end)
}

// Goes by the tags, so it nearly always reads just the one slot that it's after.
pub inline fn Leaf.find(self, key: [u8], lifted: Size) -> Int? {
  sought = Tail.of(key)
  tag = sought.tag()
  head = key[lifted..key.size - sought.size()]
  @stems.prefetch()
  low = masks.bitmask_x64(at => @tags[at] == tag)
  high = masks.bitmask_x64(at => @tags[64 + at] == tag)
  if (low | high) == 0 { return none }

  // A branch on which half it's in would be a guess, and a wrong one would wait for memory.
  first = low.trailing_zeros() + (high.trailing_zeros() & -Int(low == 0))
  if @holds(first, head, sought) { return first }
  @find_namesake(first + 1, head, sought)
}

fn Leaf.find_namesake(self, start: Int, head: [u8], sought: Tail) -> Int? {
  hint.no_inline()
  tag = sought.tag()
  for at in start..@count() {
    if @tags[at] == tag and @holds(at, head, sought) { return at }
  }

  none
}

inline fn Leaf.holds(self, at: Int, head: [u8], sought: Tail) -> Bool {
  @slots[at].tail.equals(sought) and head == @head(at)
}

// Returns how many keys sort before `key`, which is the position that it has or would have.
pub fn Leaf.count_before(self, key: [u8], lifted: Size = 0) -> Int {
  sought = Tail.of(key)
  head = key[lifted..key.size - sought.size()]
  var low = 0, high = @count()
  while low < high {
    middle = (low + high) >> 1
    is_before = if @head(middle) == head {
      @slots[middle].tail.is_before(sought)
    } else {
      @sorts_before(middle, key[lifted..])
    }

    if is_before { low = middle + 1 } else { high = middle }
  }

  low
}

fn Leaf.sorts_before(self, at: Int, key: [u8]) -> Bool {
  rest = key.strip_prefix(@head(at)) else return @head(at).less(key)
  var bytes = [u8(0); tail.room]
  @slots[at].tail.write(edit bytes, 0)
  bytes[..@slots[at].tail.size()].less(rest)
}

pub fn Leaf.replace(edit self, at: Int, take value: V) -> V {
  replace(edit @slots[at].value, value)
}

pub fn Leaf.insert(edit self, at: Int, key: [u8], lifted: Size, take value: V) {
  added = Tail.of(key)
  head = key[lifted..key.size - added.size()]
  @tags.copy_items(at, at + 1, @count() - at)
  @tags[at] = added.tag()
  @slots.reserve_exact(slot_step - @count() % slot_step)
  for near in max(at - 1, 0)..min(at + 1, @count()) {
    stem = @slots[near].stem
    if @stems.get(stem).strip_prefix(head) is some(rest) and rest.size <= most_spare {
      return @slots.insert(at, Slot { tail: added, stem, spare: u8(rest.size), value })
    }
  }

  stem = @break_run(at)
  @stems.insert(stem, head)
  renumber(edit @slots[at..], 1)
  @slots.insert(at, Slot { tail: added, stem: u8(stem), spare: 0, value })
  @join_runs(at + 1)
  @join_runs(at)
}

pub fn Leaf.remove(edit self, at: Int) -> V {
  Slot { value, .. } = take @slots.remove(at)
  @close_gap(at, 1)
  value
}

// Removes the entries from `first` up to `end`, and returns them.
pub fn Leaf.take_range(edit self, first: Int, end: Int) -> Leaf<V> {
  var taken = Leaf<V>.new()
  if first == end { return taken }

  first_stem: Int = @slots[first].stem
  taken.stems = @stems.copy_range(first_stem, Int(@slots[end - 1].stem) + 1)
  taken.tags[..end - first].copy_from(@tags[first..end])
  after = @slots.split_off(end)
  taken.slots = @slots.split_off(first)
  renumber(edit taken.slots, -first_stem)
  @slots.append(after)
  @close_gap(first, end - first)
  taken
}

// Inserts entries that all belong at one position.
pub fn Leaf.splice(edit self, at: Int, take more: Leaf<V>) {
  count = more.count()
  if count == 0 { return }

  @tags.copy_items(at, at + count, @count() - at)
  @tags[at..at + count].copy_from(more.tags[..count])
  stem = @break_run(at)
  @stems.splice(stem, more.stems)
  renumber(edit @slots[at..], more.stems.count())
  renumber(edit more.slots, stem)
  @slots.reserve_exact(count)
  @slots.replace_range(at, at, take more.slots)
  @join_runs(at + count)
  @join_runs(at)
}

// Replaces the first `size` bytes of every key with `prefix`. Both have to be whole folders.
pub fn Leaf.replace_prefix(edit self, size: Size, prefix: [u8]) {
  @stems.replace_prefix(size, prefix)
}

// Tidies up after `count` slots were removed at position `at`.
fn Leaf.close_gap(edit self, at: Int, count: Int) {
  @tags.copy_items(at + count, at, @count() - at)
  @tags[@count()..@count() + count].fill(0)
  first_unused = if at == 0 { 0 } else { Int(@slots[at - 1].stem) + 1 }
  next_used = if at == @count() { @stems.count() } else { Int(@slots[at].stem) }
  if first_unused < next_used {
    @stems.remove_range(first_unused, next_used)
    renumber(edit @slots[at..], first_unused - next_used)
    @join_runs(at)
  }

  if @count() / (2 * slot_step) < (@count() + count) / (2 * slot_step) { @slots.shrink_to_fit() }
}

// Makes a run start at position `at`, and returns the number of its stem.
fn Leaf.break_run(edit self, at: Int) -> Int {
  if at == @count() { return @stems.count() }
  stem: Int = @slots[at].stem
  if at == 0 or @slots[at - 1].stem != stem { return stem }
  @stems.insert(stem, copy @stems.get(stem))
  renumber(edit @slots[at..], 1)
  stem + 1
}

// If two runs meet at position `at`, and either stem would do for both, makes them one run.
fn Leaf.join_runs(edit self, at: Int) {
  if at == 0 or at == @count() or @slots[at - 1].stem == @slots[at].stem { return }

  left: Int = @slots[at - 1].stem
  dropped = if @can_move(at - 1, -1, left + 1) {
    left
  } else if @can_move(at, 1, left) {
    left + 1
  } else {
    return
  }

  growth = @stems.get(2 * left + 1 - dropped).size - @stems.get(dropped).size
  for edit slot in if dropped == left { @slots[..at] } else { @slots[at..] } {
    if slot.stem == dropped { slot.spare = u8(slot.spare + growth) }
  }

  @stems.remove_range(dropped, dropped + 1)
  renumber(edit @slots[at..], -1)
}

// Whether every head in a run could use another stem. The run is read from `start`, by `step`.
fn Leaf.can_move(self, start: Int, step: Int, other: Int) -> Bool {
  stem = @slots[start].stem
  (old_stem, new_stem) = (@stems.get(stem), @stems.get(other))
  shared = old_stem.common_prefix(new_stem).size
  var at = start
  while @slots.get(at) is some(slot) and slot.stem == stem {
    if not new_stem.size - most_spare <= old_stem.size - slot.spare <= shared { return false }
    at += step
  }

  true
}

fn renumber<V: Owned>(edit slots: [Slot<V>], change: Int) {
  if change == 0 { return }
  for edit slot in slots { slot.stem = u8(slot.stem + change) }
}

// Returns the best position to split at, among those with at least `margin` keys on each side.
// That's where two runs share least, if any meet there.
pub fn Leaf.widest_gap(self, margin: Size) -> Int {
  var best = @count() / 2, least_shared = @shared_size(best)
  for gap in margin..=@count() - margin {
    (left, right) = (@slots[gap - 1], @slots[gap])
    if (left.stem != right.stem or left.spare != right.spare) and @shared_size(gap) < least_shared {
      (best, least_shared) = (gap, @shared_size(gap))
    }
  }

  best
}

fn Leaf.shared_size(self, at: Int) -> Size { @head(at - 1).common_prefix(@head(at)).size }

// Evens out this leaf and the next, and adds the new bound between them to `out`.
pub fn Leaf.share_with(edit self, edit next: Leaf<V>, edit out: List<u8>) {
  half = (@count() + next.count()) / 2
  if @count() > half {
    next.splice(0, @take_range(half, @count()))
  } else {
    @splice(@count(), next.take_range(0, half - @count()))
  }

  add_bound_between(self, half - 1, next, 0, edit out)
}

// Adds the bound for a split just before position `at`.
pub fn Leaf.add_bound(self, at: Int, edit out: List<u8>) {
  add_bound_between(self, at - 1, self, at, edit out)
}

// Adds the shortest bound that's after one key, and not after another.
fn add_bound_between<V: Owned>(
  left: Leaf<V>,
  last: Int,
  right: Leaf<V>,
  first: Int,
  edit out: List<u8>,
) {
  start = out.size
  right.add_key(first, edit out)
  end = out.size
  left.add_key(last, edit out)
  out.truncate(start + out[start..end].common_prefix(out[end..]).size + 1)
}

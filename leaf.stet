// A leaf: some keys in order, with their values.
//
// A key's tail is beside its value, in a slot. Its head is the start of a *stem*, which a run of
// neighboring slots share. So one stem does for a folder's files and for the folders above them,
// and a change of prefix rewrites only the stems.
//
// A search is given a whole key, and `lifted`, the number of its bytes that the leaf leaves out.

part leaf/lookup, leaf/runs, proofs/leaf

import cpu/simd512
import ./keys { Keys }
import ./leaf/table { Table }
import ./leaf/tail { Tail, head_of, head_size, tail_of }
import ./listing { Listing }
import ./proofs/items { Item, is_position, is_sorted, prefixed, share_a_folder, stripped }
import ./proofs/order { folder_of, is_folder }
import ./window

pub const capacity = table.capacity

pub type Leaf<V: Owned> {
  table: Table,
  slots: List<Slot<V>>,
  stems: Keys,  // One for each run, in the same order.
  firsts: List<u16>,  // The position of each run's first slot.
  salt: u64 = 0,  // Keeps `whole_hash` the same through changes of prefix.
  keys: ProofOnly<List<List<u8>>> = proof_only([]),  // The key that each slot stands for.
}

internal spec fn Leaf.items(self) -> [Item<V>] {
  opaque

  claim result.size == @slots.size
  claim every at in 0..@slots.size {
    result[at].key == (@keys.get(at) else []) and result[at].value == @slots[at].value
  }

  range_list(0, @slots.size).map(at => Item { key: @keys.get(at) else [], value: @slots[at].value })
}

// Whether the stems and the slots spell out the keys, and the table accounts for each of them.
internal spec fn Leaf.is_valid(self) -> Bool {
  opaque
  @count() <= capacity and @has_runs() and table_holds(@table, @salt, @keys)
}

// The key's head is all of its stem but the last `spare` bytes.
type Slot<V: Owned> { tail: tail.Packed, spare: u8, value: V }

const most_spare = 255

// The slots grow by this many at a time, since doubling would leave a quarter of them unused.
const slot_step = 16

internal fn Leaf.new() -> Leaf<V> {
  claim result.is_valid() and result.count() == 0

  Leaf { table: Table.new(), slots: [], stems: Keys.new(), firsts: [] }
}

internal fn Leaf.count(self) -> Size { @slots.size }

internal fn Leaf.value_at(self, at: Int) -> read V { @slots[at].value }

fn Leaf.head(self, at: Int) -> [u8] {
  proved require @has_runs()
  claim 0 <= at < @count() and result == head_of(@keys[at])

  stem = @stems.get(@run_of(at))
  stem[..stem.size - @slots[at].spare]
}

internal fn Leaf.add_key(self, at: Int, edit out: List<u8>) {
  proved require @is_valid()
  claim 0 <= at < @count() and out == old out + @items()[at].key

  out.extend(@head(at))
  out.extend(tail.bytes_of(@slots[at].tail))
}

// Visits the entries from `first` up to `end`, putting each key together after what `key` holds. If
// `no_slash_from` is given, it leaves out the keys that have a slash there or later.
internal fn Leaf.scan<V: Owned, E>(
  self,
  first: Int,
  end: Int,
  no_slash_from: Size?,
  edit key: List<u8>,
  edit listing: Listing<V>,
  visit: fn([u8], V) fails E,
) fails E {
  proved require @is_valid() and 0 <= first <= end <= @count()
  claim if succeeds { key.starts_with(old key) }
  claim if succeeds {
    listing.seen
      == old listing.seen + prefixed(old key, reached(@items()[first..end], no_slash_from))
  }

  spec (lifted, seen) = (key, listing.seen)
  prove reached(@items()[first..first], no_slash_from) == []
  if first == end { return }

  start = key.size
  var next = first
  for run in @run_of(first)..@run_of(end - 1) + 1 {
    invariant first <= next <= end
      and (if next < end { is_in_run(@firsts, run, next) } else { run > @run_of(end - 1) })
    invariant key.starts_with(lifted)
    invariant listing.seen == seen + prefixed(lifted, reached(@items()[first..next], no_slash_from))

    stem = @stems.get(run)
    longest_head = if no_slash_from is some(from) {
      from + stem[from..].find_or_end('/')
    } else {
      stem.size
    }

    key.grow_to(start + stem.size + tail.packed_size, 0)
    var written = 0  // How much of the stem is in `key`. A tail overwrites what's after its head.
    stop = min(@run_end(run), end)
    for at in next..stop {
      invariant 0 <= written <= stem.size and key.size >= start + stem.size + tail.packed_size
      invariant key[..start] == lifted and key[start..start + written] == stem[..written]
      invariant listing.seen == seen + prefixed(lifted, reached(@items()[first..at], no_slash_from))

      slot = @slots[at]
      size = stem.size - slot.spare
      proof slot_gives_tail(slot.tail, slot.spare, stem, @keys[at])
      proof head_shows_slash(@keys[at], stem, no_slash_from, longest_head)
      proof one_more_is_reached(lifted, @items(), first, at, no_slash_from)
      if size > longest_head { continue }
      if written < size {
        key[start + written..start + size].copy_from(stem[written..size])
      }

      written = size
      key[start + size..start + size + tail.packed_size].copy_from(slot.tail)
      whole = key[..start + size + tail.bytes_of(slot.tail).size]
      prove whole == lifted + head_of(@keys[at]) + tail_of(@keys[at])
      listing.add(whole, slot.value, visit)
    }

    next = stop
  }
}

// The items that a scan doesn't leave out.
internal spec fn reached<V: Owned>(items: [Item<V>], no_slash_from: Int?) -> [Item<V>] {
  opaque
  items.filter(item => not has_slash(item.key, no_slash_from))
}

spec fn has_slash(key: [u8], start: Int?) -> Bool {
  start is some(from) and order.skip(key, from).has('/')
}

// Returns how many keys sort before `key`, which is the position that it has or would have.
internal fn Leaf.count_before(self, key: [u8], lifted: Size = 0) -> Int {
  proved require @is_valid() and is_sorted(@items()) and lifted <= key.size
  claim is_position(@items(), key[lifted..], result)

  var runs = 0, end = @firsts.size
  while runs < end {
    invariant 0 <= runs <= end <= @firsts.size
    invariant runs == 0 or @keys[@firsts[runs - 1]].less(key[lifted..])
    invariant end == @firsts.size or not @keys[@firsts[end]].less(key[lifted..])

    middle = (runs + end) >> 1
    first = @firsts[middle]
    if Gauge.of(@stems.get(middle), key, lifted).is_past(@slots[first], proof_only(@keys[first])) {
      runs = middle + 1
    } else {
      end = middle
    }
  }

  if runs == 0 { return 0 }
  gauge = Gauge.of(@stems.get(runs - 1), key, lifted)
  rest = Tail.starting(key, gauge.shared_end)

  // The choice in each step is a coin toss, so it takes no branch, and both next slots are fetched.
  var low: Int = @firsts[runs - 1], count = @run_end(runs - 1) - low
  while count > 1 {
    invariant @firsts[runs - 1] <= low < low + count <= @run_end(runs - 1)
    invariant @keys[low].less(key[lifted..])
    invariant low + count == @count() or not @keys[low + count].less(key[lifted..])

    half = count >> 1
    @slots.prefetch(low + (half >> 1))
    @slots.prefetch(low + half + (half >> 1))
    slot = @slots[low + half]
    spec stored = @keys[low + half]
    proof slot_gives_tail(slot.tail, slot.spare, gauge.stem, stored)
    proof head_or_tail_decides(stored, gauge.stem, key[lifted..], gauge.shared_end - lifted)
    is_past = if gauge.head_end(slot) == gauge.shared_end {
      Tail.unpack(slot.tail).is_before(rest)
    } else {
      gauge.is_past(slot, proof_only(stored))
    }

    prove is_past == @items()[low + half].key.less(key[lifted..])
    prove is_past or count == half or not @items()[low + count - half].key.less(key[lifted..])
    low += half * Int(is_past)
    count -= half
  }

  low + 1
}

// A key that has been compared with a run's stem, so that it's quick to compare with each slot.
type Gauge {
  key: [u8],
  stem_end: Int,    // Where in the key the stem would end.
  shared_end: Int,  // Where in the key they stop being the same.
  is_past_stem: Bool,
  stem: ProofOnly<List<u8>>,
}

spec fn Gauge.lifted(self) -> Int { @stem_end - @stem.size }

spec fn Gauge.is_valid(self) -> Bool {
  (lifted, shared) = (@lifted(), @shared_end - @lifted())
  0 <= lifted <= @shared_end <= min(@stem_end, @key.size)
    and @stem[..shared] == @key[lifted..@shared_end]
    and if @shared_end == min(@stem_end, @key.size) {
      not @is_past_stem
    } else {
      @stem[shared] != @key[@shared_end] and @is_past_stem == (@stem[shared] < @key[@shared_end])
    }
}

inline fn Gauge.of(stem: [u8], key: [u8], lifted: Size) -> Gauge {
  from key

  claim result.is_valid()
    and result.key == key
    and result.stem == stem
    and result.lifted() == lifted

  shared = stem.common_prefix(key[lifted..]).size
  shared_end = lifted + shared
  is_past_stem = shared < stem.size and shared_end < key.size and stem[shared] < key[shared_end]
  Gauge { key, stem_end: lifted + stem.size, shared_end, is_past_stem, stem: proof_only(stem) }
}

inline fn Gauge.head_end<V: Owned>(self, slot: Slot<V>) -> Int { @stem_end - slot.spare }

// Whether the key sorts after a slot's.
inline fn Gauge.is_past<V: Owned>(self, slot: Slot<V>, stored: ProofOnly<List<u8>>) -> Bool {
  proved require @is_valid() and spells(slot.tail, slot.spare, @stem, stored)
  claim result == stored.less(@key[@lifted()..])

  proof head_or_tail_decides(stored, @stem, @key[@lifted()..], @shared_end - @lifted())
  head_end = @head_end(slot)
  if head_end > @shared_end { return @is_past_stem }
  Tail.unpack(slot.tail).is_before(Tail.starting(@key, head_end))
}

// Whether a key next to position `at` starts with all of `key` up to its last slash.
internal fn Leaf.has_neighbor(self, at: Int, key: [u8]) -> Bool {
  proved require @is_valid()
  claim if result {
    any item in @items() { item.key.starts_with(folder_of(key)) }
  }

  folder = if key.find_last('/') is some(slash) { key[..=slash] } else { key[..0] }
  (at > 0 and @head(at - 1).starts_with(folder))
    or (at < @count() and @head(at).starts_with(folder))
}

internal fn Leaf.replace(edit self, at: Int, take value: V) -> V {
  spec was = (old self).items()

  proved require @is_valid()
  claim @is_valid() and 0 <= at < was.size and result == was[at].value
  claim @items() == was[..at] + [Item { key: was[at].key, value }] + was[at + 1..]

  replace(edit @slots[at].value, value)
}

internal fn Leaf.insert(edit self, at: Int, key: [u8], lifted: Size, take value: V) {
  spec was = (old self).items()

  require @count() < capacity
  proved require @is_valid() and 0 <= at <= @count()
  proved require lifted <= key.size and (lifted == 0 or key[lifted - 1] == '/')
  claim @is_valid() and @items() == was[..at] + [Item { key: key[lifted..], value }] + was[at..]

  added = Tail.of(key)
  @insert_slot(at, key[lifted..], added, value)
  @table.shift(at, at, at + 1)
  @enter(at, added)
}

fn Leaf.insert_slot(edit self, at: Int, key: [u8], added: Tail, take value: V) {
  spec was = (old self).items()

  proved require @has_runs() and 0 <= at <= @count() and is_sought(added, key, 0)
  claim @has_runs() and @keys == (old @keys)[..at] + [key] + (old @keys)[at..]
  claim @items() == was[..at] + [Item { key, value }] + was[at..]

  (head, packed) = (key[..key.size - added.size()], added.packed())
  proof tail.spelling_is_unique(added, packed, tail.pack(tail_of(key)))
  @slots.reserve_exact(slot_step - @count() % slot_step)
  for near in max(at - 1, 0)..min(at + 1, @count()) {
    run = @run_of(near)
    if @stems.get(run).strip_prefix(head) is some(rest) and rest.size <= most_spare {
      prove spells(packed, rest.size, @stems.key(run), key)
      shift(edit @firsts[run + 1..], 1)
      @keys = proof_only(@keys[..at] + [key] + @keys[at..])
      return @slots.insert(at, Slot { tail: packed, spare: u8(rest.size), value })
    }
  }

  run = @break_run(at)
  prove spells(packed, 0, head, key)
  @stems.insert(run, head)
  @firsts.insert(run, u16(at))
  shift(edit @firsts[run + 1..], 1)
  @keys = proof_only(@keys[..at] + [key] + @keys[at..])
  @slots.insert(at, Slot { tail: packed, spare: 0, value })
  @join_runs(run + 1)
  @join_runs(run)
}

internal fn Leaf.remove(edit self, at: Int) -> V {
  spec was = (old self).items()

  proved require @is_valid() and 0 <= at < @count()
  claim @is_valid() and result == was[at].value and @items() == was[..at] + was[at + 1..]

  @forget(at, at + 1)
  Slot { value, .. } = take @slots.remove(at)
  @close_gap(at, 1)
  value
}

// Removes the entries from `first` up to `end`, and returns them.
internal fn Leaf.take_range(edit self, first: Int, end: Int) -> Box<Leaf<V>> {
  spec was = (old self).items()

  proved require @is_valid() and 0 <= first <= end <= @count()
  claim @is_valid() and @items() == was[..first] + was[end..]
  claim result.is_valid() and result.items() == was[first..end]

  var taken = Box.of(Leaf<V>.new())
  if first == end { return taken }

  (first_run, end_run) = (@run_of(first), @run_of(end - 1) + 1)
  taken.stems = @stems.copy_range(first_run, end_run)
  taken.firsts = @firsts[first_run..end_run].map(at => u16(max(Int(at) - first, 0)))
  taken.keys = proof_only(@keys[first..end])
  prove runs_hold(taken.stems, taken.firsts, @slots[first..end], taken.keys)

  @forget(first, end)
  after = @slots.split_off(end)
  taken.slots = @slots.split_off(first)
  @slots.append(after)
  @close_gap(first, end - first)
  taken.enter_all(0, taken.count())

  // After a split, spare room is given back, and so are the marks of old overflows.
  if 2 * taken.count() >= @count() {
    @stems.shrink_to_fit()
    if @table.has_overflowed() { @rehash() }
  }

  taken
}

// Removes the entries from position `at` on, and returns them.
internal fn split_off<V: Owned>(edit leaf: Box<Leaf<V>>, at: Int) -> Box<Leaf<V>> {
  spec was = (old leaf).items()

  proved require leaf.is_valid() and 0 <= at <= leaf.count()
  claim leaf.is_valid() and leaf.items() == was[..at]
  claim result.is_valid() and result.items() == was[at..]

  if at == 0 { replace(edit leaf, Box.of(Leaf.new())) } else { leaf.take_range(at, leaf.count()) }
}

// Adds the entries of the next leaf. It's the smaller of the two that's moved and hashed again.
internal fn append<V: Owned>(edit leaf: Box<Leaf<V>>, take next: Box<Leaf<V>>) {
  proved require leaf.is_valid() and next.is_valid()
  claim leaf.is_valid() and leaf.items() == (old leaf).items() + next.items()

  if next.count() <= leaf.count() { return leaf.splice(leaf.count(), next) }
  before = replace(edit leaf, next)
  leaf.splice(0, before)
}

// Inserts all of another leaf's entries, which belong at one position.
internal fn Leaf.splice(edit self, at: Int, take more: Box<Leaf<V>>) {
  spec was = (old self).items()

  require @count() + more.count() <= capacity
  proved require @is_valid() and more.is_valid() and 0 <= at <= @count()
  claim @is_valid() and @items() == was[..at] + more.items() + was[at..]

  count = more.count()
  if count == 0 { return }

  run = @break_run(at)
  end_run = run + more.firsts.size
  @stems.splice(run, more.stems)
  shift(edit @firsts[run..], count)
  shift(edit more.firsts, at)
  @firsts.replace_range(run, run, more.firsts.take())
  @slots.reserve_exact(count)
  @slots.replace_range(at, at, more.slots.take())
  @keys = proof_only(@keys[..at] + more.keys + @keys[at..])
  @join_runs(end_run)
  @join_runs(run)
  @table.shift(at, at, at + count)
  @enter_all(at, at + count)
}

// Replaces the first `size` bytes of every key with `prefix`. Both have to be whole folders.
internal fn Leaf.replace_prefix(edit self, size: Size, prefix: [u8]) {
  proved require @is_valid() and share_a_folder(@items(), size) and is_folder(prefix)
  claim @is_valid() and @items() == prefixed(prefix, stripped(size, (old self).items()))

  spec was = self
  spec folder = if @count() > 0 { @items()[0].key[..size] } else { [] }

  if @table.has_overflowed() and @count() > 0 {
    proof spelling_survives(
      @slots[0].tail,
      @slots[0].spare,
      @stems.key(0),
      @keys[0],
      folder,
      prefix,
    )
    @salt = @salt +% hash_names(@stems.get(0)[..size]) -% hash_names(prefix)
  }

  @stems.replace_prefix(size, prefix)
  @keys = proof_only(@keys.map(key => prefix + key[min(size, key.size)..]))
  prove every at in 0..@count() { is_entered(@table, @salt, @keys[at], at) } by {
    hashes_survive(was.keys[at], folder, prefix, was.salt)
  }

  prove every run in 0..@firsts.size {
    every at in 0..@count() {
      if is_in_run(@firsts, run, at) {
        spells(@slots[at].tail, @slots[at].spare, @stems.key(run), @keys[at])
      }
    }
  } by {
    spelling_survives(
      @slots[at].tail,
      @slots[at].spare,
      was.stems.key(run),
      was.keys[at],
      folder,
      prefix,
    )
  }
}

// Takes some positions out of the table and the runs, before their slots are removed.
fn Leaf.forget(edit self, first: Int, end: Int) {
  proved require @is_valid() and 0 <= first < end <= @count()
  claim @keys == (old @keys)[..first] + (old @keys)[end..] and table_holds(@table, @salt, @keys)
  claim runs_hold(@stems, @firsts, @slots[..first] + @slots[end..], @keys)

  @table.shift(first, end, first)
  (first_run, last_run) = (@run_of(first), @run_of(end - 1))
  first_unused = first_run + Int(@firsts[first_run] < first)
  next_used = max(last_run + Int(@run_end(last_run) == end), first_unused)
  for edit at in @firsts[next_used..] { at = u16(max(Int(at), end) - (end - first)) }
  @remove_runs(first_unused, next_used)
  @keys = proof_only(@keys[..first] + @keys[end..])
}

// Tidies up after `count` slots were removed at position `at`.
fn Leaf.close_gap(edit self, at: Int, count: Int) {
  proved require @has_runs()
  claim @has_runs() and @items() == (old self).items()

  if at < @count() and @firsts[@run_of(at)] == at { @join_runs(@run_of(at)) }
  if @count() / (2 * slot_step) < (@count() + count) / (2 * slot_step) { @slots.shrink_to_fit() }
}

// Returns the best position to split at, among those with at least `margin` keys on each side.
// That's where two runs share least, if any meet there.
internal fn Leaf.widest_gap(self, margin: Size) -> Int {
  proved require @is_valid()
  claim 0 <= result <= @count()

  var best = @count() / 2, least_shared = @shared_size(best)
  for gap in @firsts {
    if margin <= gap <= @count() - margin and @shared_size(gap) < least_shared {
      (best, least_shared) = (gap, @shared_size(gap))
    }
  }

  best
}

fn Leaf.shared_size(self, at: Int) -> Size {
  proved require @has_runs()

  @head(at - 1).common_prefix(@head(at)).size
}

// Evens out this leaf and the next, and adds the new bound between them to `out`.
internal fn Leaf.share_with(edit self, edit next: Leaf<V>, edit out: List<u8>) {
  spec both = (old self).items() + (old next).items()

  proved require @is_valid() and next.is_valid() and is_sorted(@items() + next.items())
  claim @is_valid() and next.is_valid() and @items() + next.items() == both
  claim adds_a_bound(old out, out, both, @count())

  half = (@count() + next.count()) / 2
  if @count() > half {
    next.splice(0, @take_range(half, @count()))
  } else {
    @splice(@count(), next.take_range(0, half - @count()))
  }

  add_bound_between(self, half - 1, next, 0, edit out)
}

// Adds the bound for a split just before position `at`.
internal fn Leaf.add_bound(self, at: Int, edit out: List<u8>) {
  proved require @is_valid() and is_sorted(@items())
  claim adds_a_bound(old out, out, @items(), at)

  add_bound_between(self, at - 1, self, at, edit out)
}

// Whether `after` is `before` and then a bound that parts the items at a position.
internal spec fn adds_a_bound<V: Owned>(
  before: [u8],
  after: [u8],
  items: [Item<V>],
  at: Int,
) -> Bool {
  after.starts_with(before)
    and 0 < at < items.size
    and items[at - 1].key.less(after[before.size..])
    and items[at].key.starts_with(after[before.size..])
}

// Adds the shortest bound that's after one key, and not after another.
fn add_bound_between<V: Owned>(
  left: Leaf<V>,
  last: Int,
  right: Leaf<V>,
  first: Int,
  edit out: List<u8>,
) {
  proved require left.is_valid() and right.is_valid()
  claim 0 <= last < left.count() and 0 <= first < right.count() and out.starts_with(old out)
  claim if left.items()[last].key.less(right.items()[first].key) {
    left.items()[last].key.less(out[(old out).size..])
      and right.items()[first].key.starts_with(out[(old out).size..])
  }

  start = out.size
  right.add_key(first, edit out)
  end = out.size
  left.add_key(last, edit out)
  spec (lower, upper) = (left.items()[last].key, right.items()[first].key)
  shared = out[start..end].common_prefix(out[end..]).size
  proof less_past(lower, upper, shared)
  out.truncate(start + shared + 1)
}

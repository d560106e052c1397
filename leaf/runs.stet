// Runs of slots that share a stem: finding, breaking and joining them.

part of leaf

// Returns the run that a slot is in. How many steps it takes doesn't depend on which slot that is.
inline fn Leaf.run_of(self, at: Int) -> Int {
  claim if @has_runs() and 0 <= at < @count() { is_in_run(@firsts, result, at) }

  var low = 0, count = @firsts.size
  while count > 1 {
    invariant if @has_runs() and 0 <= at < @count() {
      0 <= low < low + count <= @firsts.size
        and @firsts[low] <= at
        and (low + count == @firsts.size or at < @firsts[low + count])
    }

    half = count >> 1
    low = if @firsts[low + half] <= at { low + half } else { low }
    count -= half
  }

  low
}

fn Leaf.run_end(self, run: Int) -> Int {
  if run + 1 < @firsts.size { @firsts[run + 1] } else { @count() }
}

fn Leaf.remove_runs(edit self, first: Int, end: Int) {
  if first == end { return }
  @stems.remove_range(first, end)
  @firsts.remove_range(first, end)
}

// Makes a run start at position `at`, and returns it.
fn Leaf.break_run(edit self, at: Int) -> Int {
  proved require @has_runs() and 0 <= at <= @count()
  claim @has_runs() and 0 <= result <= @firsts.size
  claim if result == @firsts.size { at == @count() } else { @firsts[result] == at }

  if at == @count() { return @firsts.size }
  run = @run_of(at)
  if @firsts[run] == at { return run }
  @stems.insert(run, copy @stems.get(run))
  @firsts.insert(run + 1, u16(at))
  run + 1
}

// Joins a run to the one before it, if either of their stems would do for both.
fn Leaf.join_runs(edit self, run: Int) {
  proved require @has_runs()
  claim @has_runs() and @items() == (old self).items()

  if run == 0 or run == @firsts.size { return }
  _ = @move_run(run - 1, run) or @move_run(run, run - 1)
}

// Removes a run and has its slots use a neighbor's stem, if all their heads are in that too.
fn Leaf.move_run(edit self, run: Int, neighbor: Int) -> Bool {
  proved require @has_runs() and (neighbor == run - 1 or neighbor == run + 1)
  claim @has_runs() and @items() == (old self).items()

  spec was = self
  (stem, other) = (@stems.get(run), @stems.get(neighbor))
  if stem != other {
    (growth, unshared) = (other.size - stem.size, stem.size - stem.common_prefix(other).size)
    edit slots = @slots[@firsts[run]..@run_end(run)]

    // A run's longest heads tend to be in its middle, so that's the quickest place to find one.
    if slots[slots.size / 2].spare < unshared { return false }
    if not slots.all(slot => unshared <= slot.spare <= most_spare - growth) { return false }
    for edit slot in slots { slot.spare = u8(slot.spare + growth) }
  }

  prove every at in 0..@count() {
    if is_in_run(@firsts, run, at) {
      spells(@slots[at].tail, @slots[at].spare, was.stems.key(neighbor), @keys[at])
    } else {
      @slots[at] == was.slots[at]
    }
  }

  @stems.remove_range(run, run + 1)
  @firsts.remove(max(run, neighbor))
  true
}

fn shift(edit positions: [u16], distance: Int) {
  claim every i in 0..positions.size { positions[i] == (old positions)[i] + distance }

  for edit at in positions { at = u16(at + distance) }
}

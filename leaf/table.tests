fn positions(table: Table, hash: u64) -> List<Int> {
  var found = List<Int>(), search = table.search(hash)
  while table.next(edit search) is some(position) { found.push(position) }
  found.sorted()
}

// A bucket has room for two positions with one tag.
fn table_of(hash: u64, pair: [Int]) -> Table {
  var table = Table.new()
  for position in pair { expect table.add(hash, position) }
  table
}

test "positions are found by their hash, and follow a shift" (hash: u64) {
  for (before, after) in [
    ([0, 3], [1, 4]),
    ([4, 5], [5, 6]),
    ([3, capacity - 2], [4, capacity - 1]),
  ] {
    var table = table_of(hash, before)
    expect positions(table, hash) == before[..] and positions(table, ~hash).is_empty()
    table.shift(0, 0, 1)
    expect positions(table, hash) == after[..]
    table.shift(4, 6, 4)
    expect positions(table, hash)
      == after.filter(at => not 4 <= at < 6).map(at => if at < 4 { at } else { at - 2 })
    table.shift(0, capacity, 0)
    expect table == Table.new()
  }
}

test "a bucket that overflows says so, even once it has room" (hash: u64) {
  var table = Table.new()
  for position in 0..=bucket_size {
    expect table.is_complete(hash)
    expect table.add(hash ^ (u64(position) << 52), position) == (position < bucket_size)
  }

  table.shift(0, 1, 0)
  expect not table.is_complete(hash) and table.is_complete(~hash)
}

test "a third position with one tag is left out" (hash: u64) {
  var table = table_of(hash, [1, 2])
  expect not table.add(hash, 3) and not table.is_complete(hash) and positions(table, hash) == [1, 2]
}

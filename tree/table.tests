fn positions(table: Table, hash: u64) -> List<Int> {
  var found = List<Int>()
  _ = table.find(hash, position => {
    found.push(position)
    false
  })

  found.sorted()
}

test "positions are found by their hash, and follow a shift" (hash: u64) {
  var table = Table.new()
  for position in [0, 3, 4, 5, capacity - 2] { table.add(hash, position) }
  expect positions(table, hash) == [0, 3, 4, 5, capacity - 2] and positions(table, ~hash).is_empty()
  table.shift(0, 0, 1)
  expect positions(table, hash) == [1, 4, 5, 6, capacity - 1]
  table.shift(4, 6, 4)
  expect positions(table, hash) == [1, 4, capacity - 3]
  table.shift(0, capacity, 0)
  expect table == Table.new()
}

test "a bucket that overflows says so, even once it has room" (hash: u64) {
  var table = Table.new()
  for position in 0..=bucket_size {
    expect table.is_complete(hash)
    table.add(hash, position)
  }

  table.shift(0, 1, 0)
  expect not table.is_complete(hash) and table.is_complete(~hash)
}

// Finding a key in a leaf by its hash.
//
// A key is entered in the table by its tail, which no change of prefix affects. If the table
// refuses that, as it does when many folders have an index.html, it's entered by its head and tail
// together. If that's refused too, it's left to the ordered search.

part of leaf

// Goes by the table, so it nearly always reads just the one slot that it's after. No branch here
// is hard to predict from the key alone, so the processor can start on its caller's next search
// while this one waits for memory. The key has to be padded.
internal inline fn Leaf.find(self, key: [u8], lifted: Size) -> Int? {
  require key.size >= window.width, lifted <= key.size, lifted == 0 or key[lifted - 1] == '/'
  proved require @is_valid() and is_sorted(@items())
  claim @is_answer(key[lifted..], result)

  proof lift_is_in_the_head(key, lifted)
  sought = Tail.of(key)
  @firsts.prefetch(0)
  @stems.prefetch()
  prove sought.hash() == tail_hash(key[lifted..])
  var search = @table.search(sought.hash())
  if @table.next(edit search) is some(at) {
    if @holds(at, sought, key, lifted) { return at }
  } else if @table.is_complete(sought.hash()) {
    return none
  }

  @find_slowly(key, lifted)
}

// Whether `found` is the position of a key, or is none and the leaf doesn't have it.
internal spec fn Leaf.is_answer(self, key: [u8], found: Int?) -> Bool {
  if found is some(at) {
    0 <= at < @items().size and @items()[at].key == key
  } else {
    every item in @items() { item.key != key }
  }
}

inline fn Leaf.holds(self, at: Int, sought: Tail, key: [u8], lifted: Size) -> Bool {
  claim 0 <= at < @count()
  claim if @has_runs() and is_sought(sought, key, lifted) { result == (@keys[at] == key[lifted..]) }

  proof {
    if @has_runs() and is_sought(sought, key, lifted) and 0 <= at < @count() {
      run = @run_of(at)
      slot_gives_tail(@slots[at].tail, @slots[at].spare, @stems.key(run), @keys[at])
    }
  }

  size = key.size - sought.size() - lifted
  Tail.unpack(@slots[at].tail).equals(sought)
    and @stems.is_cut_to(@run_of(at), @slots[at].spare, key, lifted, size)
}

spec fn is_sought(sought: Tail, key: [u8], lifted: Int) -> Bool {
  0 <= lifted <= key.size
    and (lifted == 0 or key[lifted - 1] == '/')
    and sought == tail.words_of(tail_of(key))
    and sought.size() == tail_of(key).size
}

// This is for a key that shares its tag with another, or whose bucket has overflowed.
simd fn Leaf.find_slowly(self, key: [u8], lifted: Size) -> Int? {
  proved require lifted <= key.size and (lifted == 0 or key[lifted - 1] == '/')
  proved require @is_valid() and is_sorted(@items())
  claim @is_answer(key[lifted..], result)

  simd512.enable()
  sought = Tail.of(key)
  proof lift_is_in_the_head(key, lifted)
  prove sought.hash() == tail_hash(key[lifted..])
  if @table.is_complete(sought.hash()) { return @find_by(sought.hash(), sought, key, lifted) }

  whole_hash = @whole_hash(key[lifted..key.size - sought.size()], sought)
  prove whole_hash == key_hash(key[lifted..], @salt)
  if @find_by(whole_hash, sought, key, lifted) is some(at) { return at }
  if @find_by(sought.hash(), sought, key, lifted) is some(at) { return at }

  if @table.is_complete(whole_hash) { return none }
  at = @count_before(key, lifted)
  if at < @count() and @holds(at, sought, key, lifted) { at } else { none }
}

inline fn Leaf.find_by(self, hash: u64, sought: Tail, key: [u8], lifted: Size) -> Int? {
  proved require @has_runs() and @count() <= capacity and is_sought(sought, key, lifted)
  claim if result is some(at) {
    0 <= at < @count() and @keys[at] == key[lifted..]
  } else {
    every at in 0..@count() { not (@table.has(hash, at) and @keys[at] == key[lifted..]) }
  }

  var search = @table.search(hash)
  loop {
    invariant every at in 0..@count() {
      if @table.has(hash, at) and @keys[at] == key[lifted..] { @table.is_ahead(search, at) }
    }

    at = try @table.next(edit search)
    if @holds(at, sought, key, lifted) { return at }
  }
}

inline fn Leaf.enter(edit self, at: Int, ending: Tail) {
  proved require @has_runs() and 0 <= at < @count() and ending == tail.words_of(tail_of(@keys[at]))
  claim is_entered(@table, @salt, @keys[at], at) and @table.extends(old @table)

  if not @table.add(ending.hash(), at) { _ = @table.add(@whole_hash(@head(at), ending), at) }
}

simd fn Leaf.enter_all(edit self, first: Int, end: Int) {
  proved require @has_runs() and @count() <= capacity and 0 <= first <= end <= @count()
  proved require every at in 0..@count() {
    first <= at < end or is_entered(@table, @salt, @keys[at], at)
  }

  claim table_holds(@table, @salt, @keys)

  for at in first..end {
    invariant every i in 0..@count() { at <= i < end or is_entered(@table, @salt, @keys[i], i) }

    proof slot_gives_tail(@slots[at].tail, @slots[at].spare, @stems.key(@run_of(at)), @keys[at])
    @enter(at, Tail.unpack(@slots[at].tail))
  }
}

fn Leaf.rehash(edit self) {
  proved require @has_runs() and @count() <= capacity
  claim table_holds(@table, @salt, @keys)

  @table = Table.new()
  @enter_all(0, @count())
}

fn Leaf.whole_hash(self, head: [u8], ending: Tail) -> u64 {
  mix(ending.hash(), hash_names(head) +% @salt)
}

// Sums a hash of each name. So a change of prefix adds the same amount to every head's sum, and a
// leaf's salt can make up for it.
fn hash_names(head: [u8]) -> u64 {
  claim result == names_hash(head)

  var sum: u64 = 0
  for name in head.split('/') { sum +%= hash_name(name) }

  sum
}

inline fn hash_name(name: [u8]) -> u64 {
  claim result == name_hash(name, 0, 0)

  var hash: u64 = 0, at = 0
  while at < name.size {
    invariant at >= 0 and name_hash(name, at, hash) == name_hash(name, 0, 0)

    hash = mix(hash, name[at..].load_le64_padded())
    at += 8
  }

  hash
}

fn mix(state: u64, word: u64) -> u64 {
  product = (state ^ word) *% 0x9e37_79b9_7f4a_7c15
  (product ^ (product >> 29)) *% 0xbf58_476d_1ce4_e5b9
}

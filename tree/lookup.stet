// Finding a key in a leaf by its hash.
//
// A key is entered in the table by its tail, which no change of prefix affects. If the table
// refuses that, as it does when many folders have an index.html, it's entered by its head and tail
// together. If that's refused too, it's left to the ordered search.

part of leaf

// Goes by the table, so it nearly always reads just the one slot that it's after. No branch here
// is hard to predict from the key alone, so the processor can start on its caller's next search
// while this one waits for memory. The key has to be padded.
pub inline fn Leaf.find(self, key: [u8], lifted: Size) -> Int? {
  require key.size >= window.width, lifted <= key.size, lifted == 0 or key[lifted - 1] == '/'

  sought = Tail.of(key)
  @firsts.prefetch(0)
  @stems.prefetch()
  if @table.first(sought.hash()) is some(at) {
    if @holds(at, sought, key, lifted) { return at }
  } else if @table.is_complete(sought.hash()) {
    return none
  }

  @find_slowly(key, lifted)
}

inline fn Leaf.holds(self, at: Int, sought: Tail, key: [u8], lifted: Size) -> Bool {
  head_size = key.size - sought.size() - lifted
  Tail.unpack(@slots[at].tail).equals(sought)
    and @stems.is_cut_to(@run_of(at), @slots[at].spare, key, lifted, head_size)
}

// This is for a key that shares its tag with another, or whose bucket has overflowed.
simd fn Leaf.find_slowly(self, key: [u8], lifted: Size) -> Int? {
  simd512.enable()
  sought = Tail.of(key)
  if @table.is_complete(sought.hash()) {
    return @table.find(sought.hash(), at => @holds(at, sought, key, lifted))
  }

  whole_hash = @whole_hash(key[lifted..key.size - sought.size()], sought)
  for hash in [whole_hash, sought.hash()] {
    if @table.find(hash, at => @holds(at, sought, key, lifted)) is some(at) { return at }
  }

  if @table.is_complete(whole_hash) { return none }
  at = @count_before(key, lifted)
  if at < @count() and @holds(at, sought, key, lifted) { at } else { none }
}

inline fn Leaf.enter(edit self, at: Int, ending: Tail) {
  if not @table.add(ending.hash(), at) { _ = @table.add(@whole_hash(@head(at), ending), at) }
}

simd fn Leaf.enter_all(edit self, first: Int, end: Int) {
  for at in first..end { @enter(at, Tail.unpack(@slots[at].tail)) }
}

fn Leaf.rehash(edit self) {
  @table = Table.new()
  @enter_all(0, @count())
}

fn Leaf.whole_hash(self, head: [u8], ending: Tail) -> u64 {
  mix(ending.hash(), hash_names(head) +% @salt)
}

// Sums a hash of each name. So a change of prefix adds the same amount to every head's sum, and a
// leaf's salt can make up for it.
fn hash_names(head: [u8]) -> u64 {
  var sum: u64 = 0
  for name in head.split('/') {
    var hash: u64 = 0
    for at in 0..name.size by 8 { hash = mix(hash, name[at..].load_le64_padded()) }
    sum +%= hash
  }

  sum
}

fn mix(state: u64, word: u64) -> u64 {
  product = (state ^ word) *% 0x9e37_79b9_7f4a_7c15
  (product ^ (product >> 29)) *% 0xbf58_476d_1ce4_e5b9
}

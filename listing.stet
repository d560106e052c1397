// What a scan has visited. A proof can't follow a closure into the scan's recursion, so a list of
// paths is collected here, and not by a closure.

import ./proofs/items { Item }

pub type Listing<V: Owned> {
  pub readonly keeps_paths: Bool,
  paths: List<Text>,
  pub readonly seen: ProofOnly<List<Item<V>>>,
}
  claim if @keeps_paths { are_keys_of(@paths, @seen) }

pub spec fn are_keys_of<V: Owned>(paths: [Text], items: [Item<V>]) -> Bool {
  paths.size == items.size and every at in 0..paths.size { paths[at] == items[at].key }
}

pub fn Listing.new(keeps_paths: Bool) -> Listing<V> {
  Listing { keeps_paths, paths: [], seen: proof_only([]) }
}

// A scan only ever calls `visit` through this.
pub inline fn Listing.add<V: Owned, E>(edit self, key: [u8], value: V, visit: fn([u8], V) fails E)
    fails E {
  claim @seen == old @seen + [Item { key, value }]

  if @keeps_paths { @paths.push(path_of(key)) }
  @seen = proof_only(@seen + [Item { key, value }])
  visit(key, value)
}

pub fn Listing.into_paths(take self) -> List<Text> {
  claim if @keeps_paths { are_keys_of(result, @seen) }

  take @paths
}

pub fn path_of(key: [u8]) -> Str {
  claim result == key

  key.utf8() else panic("every key was put together from text")
}

// An ordered map from paths to values, kept as a B+ tree with lifted prefixes.
//
// A branch has a *bound* between each two of its children, which gives every node a range of keys.
// A child's *lift* is the folder that both ends of its range are in, up to its last slash. The
// child leaves those bytes out of all its keys and bounds, so a subtree doesn't know its own
// prefix. Any key in the range starts with them too, so a search can skip them without a look.
//
// Between calls, all leaves are at the same depth, and every node but the root is within its Fill.
//
// Its functions are `internal`, as are those of Leaf and Bounds. If one with a `proved require`
// were `pub`, every program that used the package would have to prove the tree again for its own
// records.

part tree/node, tree/rules, tree/scan, tree/surgery
part proofs/node, proofs/scan, proofs/surgery

import cpu/simd512
import ./bounds { Bounds }
import ./leaf as leaves { Leaf, capacity }
import ./listing { Listing }
import ./proofs/items as lists {
  divides, has_nothing_with, sets, Item, has_key_with, inside, is_position, is_sorted, lie_in,
  lookup, on_from, prefixed, spliced, stripped, up_to,
}
import ./proofs/order {
  Span, all_keys, beneath, folder_of, is_bound, is_folder, is_searchable, is_storable, only, skip,
}
import ./window

// How many entries a node may have. Half of a full node has to be full enough.
pub data Fill { least: Size, most: Size } where 2 <= least and 2 * least <= most

pub data Shape { leaves: Fill, branches: Fill }
  where leaves.most <= capacity and branches.most <= 256

pub type Tree<V: Owned> { root: Node<V>, shape: Shape }
  claim @root.fits(all_keys())

// All the keys and their values. The claims on a tree's methods are in terms of this list.
internal spec fn Tree.items(self) -> [Item<V>] { @root.items() }

// The most branches that are above any leaf.
internal spec fn Tree.branch_levels(self) -> Int { @root.branch_levels() }

internal proof fn Tree.is_in_order(self) {
  claim lie_in(@items(), all_keys())

  items_are_in_order(@root, all_keys())
}

internal fn Tree.new(shape: Shape) -> Tree<V> {
  claim result.items() == []

  Tree { root: Node.empty(), shape }
}

// Reads one node at each level, and never goes back.
internal simd fn Tree.get(self, key: [u8]) -> read V? {
  from self

  proved require not key.has(0xff)
  claim result == lookup(@items(), key)
  claim Bounds.search.calls.size <= @branch_levels() and Leaf.find.calls.size == 1

  simd512.enable()
  room = window.room_for(key)
  padded = window.pad(key, room)
  var node: read Node<V> = @root, lifted = padded.size - key.size
  spec var place = start_of(key)
  proof order.beneath_has_prefix([], key)
  loop {
    invariant node.is_at(place)
      and place.key == key
      and lifted == padded.size - key.size + place.lifted
    invariant lookup(@items(), key) == lookup(node.items(), place.rest())
    invariant Bounds.search.calls.size + node.branch_levels() <= @branch_levels()
    invariant Leaf.find.calls.size == 0

    prove padded[lifted..] == place.rest()
    proof node_can_be_searched(node, place.span)
    match node {
      :leaf(leaf) => return leaf.value_at(try leaf.find(padded, lifted))
      :branch(branch) => {
        at = branch.bounds.search(padded, lifted)
        proof search_takes_a_step(node, place, at)
        spec place = node.place_in(place, at)
        child = branch.children[at]
        lifted += child.lift
        node = child.node
      }
    }
  }
}

// Where a key is, or would go. It's good until the tree is next changed.
pub type Spot {
  route: [u8; most_levels],  // Which child to take at each level.
  at: Int,
  lifted: Size,  // How many of the key's bytes its leaf leaves out.
  leaf_count: Size,
  pub readonly is_found: Bool,

  // If this is true, a stored key starts with all of this one up to its last slash.
  pub readonly has_neighbor: Bool,
  pub readonly key: ProofOnly<List<u8>>,
}

// Whether a spot is still good.
internal spec fn Tree.has_spot(self, spot: Spot) -> Bool {
  @root.leads_to(spot, 0, start_of(spot.key))
}

// A branch has at least two children, so no tree that fits in memory is this tall.
const most_levels = 64

// Finds a key's spot, in one descent.
internal simd fn Tree.seek(self, key: [u8]) -> Spot {
  proved require not key.has(0xff)
  claim result.key == key and @has_spot(result)
  claim result.is_found == (lookup(@items(), key) is not none)
  claim if result.has_neighbor { has_key_with(@items(), folder_of(key)) }

  simd512.enable()
  room = window.room_for(key)
  padded = window.pad(key, room)
  start = padded.size - key.size
  var node: read Node<V> = @root, lifted = start, route = [u8(0); most_levels], level = 0
  spec var place = start_of(key)
  loop {
    invariant node.is_at(place) and place.key == key and lifted == start + place.lifted
    invariant every spot: Spot {
      if (every i in 0..level { spot.route[i] == route[i] }) and node.leads_to(spot, level, place) {
        @root.leads_to(spot, 0, start_of(key))
      }
    }

    prove padded[lifted..] == place.rest()
    proof node_can_be_searched(node, place.span)
    match node {
      :leaf(leaf) => {
        found = leaf.find(padded, lifted)
        at = found else leaf.count_before(padded, lifted)
        spot = Spot {
          route,
          at,
          lifted: lifted - start,
          leaf_count: leaf.count(),
          is_found: found is not none,
          has_neighbor: found is not none or leaf.has_neighbor(at, key[lifted - start..]),
          key: proof_only(key),
        }

        prove node.leads_to(spot, level, place)
        proof spot_is_right(@root, spot, 0, start_of(key))
        return spot
      }
      :branch(branch) => {
        at = branch.bounds.search(padded, lifted)
        proof search_takes_a_step(node, place, at)
        spec place = node.place_in(place, at)
        route[level] = u8(at)
        level += 1
        lifted += branch.children[at].lift
        node = branch.children[at].node
      }
    }
  }
}

internal fn Tree.value_at(self, spot: Spot) -> read V? {
  from self

  proved require @has_spot(spot)
  claim result == lookup(@items(), spot.key)

  spec var place = start_of(spot.key)
  proof spot_is_right(@root, spot, 0, place)
  if not spot.is_found { return none }
  var node: read Node<V> = @root, level = 0
  loop {
    invariant node.leads_to(spot, level, place)
    invariant lookup(@items(), spot.key) == lookup(node.items(), place.rest())

    proof node_can_be_searched(node, place.span)
    match node {
      :leaf(leaf) => return leaf.value_at(spot.at)
      :branch(branch) => {
        at = spot.route[level]
        proof search_takes_a_step(node, place, at)
        spec place = node.place_in(place, at)
        node = branch.children[at].node
      }
    }

    level += 1
  }
}

// Stores a value at its key's spot. Returns the value that the key had before, if any.
internal fn Tree.put_at(edit self, spot: Spot, key: [u8], take value: V) -> V? {
  proved require @has_spot(spot) and spot.key == key and is_storable(key)
  claim result == lookup((old self).items(), key)
  claim sets((old self).items(), @items(), key, some(value))

  proof @is_in_order()
  proof lists.splice_sets_a_key(@items(), key, some(value))
  if spot.is_found or spot.leaf_count < @shape.leaves.most {
    return @root.put(spot, 0, key, value, proof_only(start_of(key)))
  }

  if @root is :leaf(_) { @add_level() }
  @mend(key)
  @root.put(@seek(key), 0, key, value, proof_only(start_of(key)))
}

internal fn Tree.put(edit self, key: [u8], take value: V) -> V? {
  proved require is_storable(key)
  claim result == lookup((old self).items(), key)
  claim sets((old self).items(), @items(), key, some(value))

  @put_at(@seek(key), key, value)
}

// Removes the key that was found at a spot, and returns its value.
internal fn Tree.remove_at(edit self, spot: Spot, key: [u8]) -> V {
  require spot.is_found
  proved require @has_spot(spot) and spot.key == key and not key.has(0xff)
  claim lookup((old self).items(), key) == some(result)
  claim sets((old self).items(), @items(), key, none)

  proof @is_in_order()
  proof lists.splice_sets_a_key(@items(), key, none)
  value = @root.remove(spot, 0, proof_only(start_of(key)))
  if spot.leaf_count <= @shape.leaves.least { @mend(key) }
  value
}

internal fn Tree.remove(edit self, key: [u8]) -> V? {
  proved require not key.has(0xff)
  claim result == lookup((old self).items(), key)
  claim sets((old self).items(), @items(), key, none)

  spot = @seek(key)
  if spot.is_found { @remove_at(spot, key) } else { none }
}

// Splits a key's leaf if that's full, or merges it if it's underfull.
fn Tree.mend(edit self, key: [u8]) {
  proved require is_searchable(key)
  claim @items() == (old self).items()

  if edit @root is :branch(branch) { branch.mend(key, everything(), @shape) }
  @settle_root()
}

// Adds levels while the root is overfull, and drops them while it has just one child.
fn Tree.settle_root(edit self) {
  claim @items() == (old self).items()

  while @root.count() > @root.fill(@shape).most {
    invariant @root.fits(all_keys()) and @root.items() == (old self).items()

    @add_level()
    if edit @root is :branch(branch) { branch.settle(0, everything(), @shape) }
  }

  while edit @root is :branch(branch) and branch.children.size == 1 {
    proof only_child_will_do(branch.value)
    Child { node, .. } = take branch.children.remove(0)
    @root = node
  }
}

fn Tree.add_level(edit self) {
  claim @items() == (old self).items()

  @root = :branch(Box.of(Branch.around(replace(edit @root, Node.empty()))))
}

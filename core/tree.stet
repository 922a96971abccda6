// A B+ tree of extents, ordered by their place in the file. It keeps the extents that it's given,
// and leaves merging them to its caller.

import ./device { Device }
import ./extent { Extent }
import ./node { Entry }
import ./spec/extent_list { is_ordered }
import ./spec/forest {
  below, branch, branch_sums_up, node_at, row, row_around, row_of_none, row_sums_up, search_around,
  starts_ascend, leaf_row, nodes_of_low_row,
}
import ./store { Store }

// The root stays in the same block however the tree grows or shrinks.
pub data Tree { root: Int }

// The last extent that starts at or before some block, and the first that starts after it.
pub data Neighbors { before: Extent?, after: Extent? }

pub spec fn Neighbors.surround(self, extents: [Extent], block: Int) -> Bool {
  (if @before is some(before) { extents.has(before) and before.start <= block })
    and (if @after is some(after) { extents.has(after) and after.start > block })
    and every extent in extents {
      if extent.start <= block {
        @before is some(before) and extent.start <= before.start
      } else {
        @after is some(after) and after.start <= extent.start
      }
    }
}

pub fn Tree.neighbors(self, device: Device, block: Int) -> Neighbors {
  spec all = below(device, @root).extents
  proved require below(device, @root).is_searchable()
  claim result.surround(all, block)

  var current = device.block(@root), next_subtree: Int? = none
  spec var address = @root
  spec var front: List<Extent> = []
  spec var back: List<Extent> = []
  while node.level(current) > 0 {
    spec here = below(device, address)

    invariant current == device.contents(address) and here.is_searchable()
    invariant all == front + here.extents + back
    invariant front.size == 0 or (here.extents.size > 0 and here.extents[0].start <= block)
    invariant if next_subtree is some(next) {
      spec later = below(device, next)
      later.is_sound
        and later.extents.size > 0
        and back.size > 0
        and back[0] == later.extents[0]
        and back[0].start > block
    } else {
      back.size == 0
    }

    spec entries = node_at(device, address).entries
    spec level = node_at(device, address).level
    proof starts_ascend(device, entries, level)
    index = node.index_for(current, block)
    if index + 1 < node.count(current) {
      next_subtree = node.entry(current, index + 1).address
      proof search_around(device, entries, level, index + 1)
      proof row_around(device, entries, level, index + 1)
      proof branch_sums_up(device, entries[index + 1], level)
    }

    current = device.block(node.entry(current, index).address)
    proof search_around(device, entries, level, index)
    proof branch_sums_up(device, entries[index], level)
    spec address = entries[index].address
    spec front = front + row(device, entries[..index], level).extents
    spec back = row(device, entries[index + 1..], level).extents + back
  }

  proof starts_ascend(device, node_at(device, address).entries, 0)
  proof leaf_row(device, node_at(device, address).entries)
  rank = node.rank(current, block)
  near = Neighbors {
    before: if rank > 0 { node.entry(current, rank - 1).extent() } else { none },
    after: if rank < node.count(current) {
      node.entry(current, rank).extent()
    } else {
      next_subtree.map(subtree => first_extent(device, subtree))
    },
  }

  proof next_to_each_other(near, all, block, front.size + rank)
  near
}

fn first_extent(device: Device, address: Int) -> Extent {
  spec all = below(device, address)
  proved require all.is_sound and all.extents.size > 0
  claim result == all.extents[0]

  var current = device.block(address)
  spec var at = address
  while node.level(current) > 0 {
    spec here = below(device, at)

    invariant current == device.contents(at) and here.is_sound
    invariant here.extents.size > 0 and here.extents[0] == all.extents[0]

    current = device.block(node.entry(current, 0).address)
    spec parent = node_at(device, at)
    proof row_around(device, parent.entries, parent.level, 0)
    proof row_of_none(device, parent.level)
    proof branch_sums_up(device, parent.entries[0], parent.level)
    spec at = parent.entries[0].address
  }

  proof leaf_row(device, node_at(device, at).entries)
  node.entry(current, 0).extent()
}

proof fn next_to_each_other(near: Neighbors, extents: [Extent], block: Int, rank: Int) {
  require is_ordered(extents), 0 <= rank <= extents.size
  require if rank > 0 {
    near.before == extents[rank - 1] and extents[rank - 1].start <= block
  } else {
    near.before is none
  }

  require if rank < extents.size {
    near.after == extents[rank] and extents[rank].start > block
  } else {
    near.after is none
  }

  claim near.surround(extents, block)

  unfold is_ordered(extents)
}

pub fn Tree.extents(self, device: Device) -> List<Extent> {
  proved require below(device, @root).is_sound
  claim result == below(device, @root).extents

  var extents = List<Extent>()
  collect(device, @root, edit extents)
  extents
}

// allow(may-not-terminate): each call is one level nearer the leaves.
fn collect(device: Device, address: Int, edit extents: List<Extent>) {
  proved require below(device, address).is_sound
  claim extents == old extents + below(device, address).extents

  spec entries = node_at(device, address).entries
  spec level = node_at(device, address).level
  proof row_of_none(device, level)
  current = device.block(address)
  for index in 0..node.count(current) {
    invariant extents == old extents + row(device, entries[..index], level).extents

    entry = node.entry(current, index)
    proof row_around(device, entries, level, index)
    proof branch_sums_up(device, entry, level)
    if node.level(current) == 0 {
      extents.push(entry.extent())
    } else {
      collect(device, entry.address, edit extents)
    }
  }
}

// Counts the nodes, including the root, without reading any leaf below it.
pub fn Tree.node_count(self, device: Device) -> Int {
  proved require below(device, @root).is_sound
  claim result == 1 + below(device, @root).nodes.size

  count_nodes(device, @root)
}

// allow(may-not-terminate): each call is one level nearer the leaves.
fn count_nodes(device: Device, address: Int) -> Int {
  proved require below(device, address).is_sound
  claim result == 1 + below(device, address).nodes.size

  spec entries = node_at(device, address).entries
  spec level = node_at(device, address).level
  proof if level <= 1 { nodes_of_low_row(device, entries, level) }
  proof row_of_none(device, level)
  current = device.block(address)
  if node.level(current) == 0 { return 1 }
  if node.level(current) == 1 { return 1 + node.count(current) }
  var total = 1
  for index in 0..node.count(current) {
    invariant total == 1 + row(device, entries[..index], level).nodes.size

    proof row_around(device, entries, level, index)
    proof branch_sums_up(device, entries[index], level)
    total += count_nodes(device, node.entry(current, index).address)
  }

  total
}

// Adds an extent, which mustn't overlap any other. A full node is split on the way down, so its
// parent always has room for the new half.
pub fn Tree.insert(self, edit store: Store, extent: Extent) {
  if node.is_full(store.device.block(@root)) {
    add_level(edit store, @root)
    split_child(edit store, @root, 0)
  }

  insert_below(edit store, @root, extent)
}

// allow(may-not-terminate): each call is one level nearer the leaves.
fn insert_below(edit store: Store, address: Int, extent: Extent) {
  added = Entry.of_extent(extent)
  current = store.device.block(address)
  if node.level(current) == 0 {
    rank = node.rank(current, added.start)
    node.insert(edit store.device.edit_block(address), rank, added)
    return
  }

  var (index, child) = child_for(current, added.start)
  if node.is_full(store.device.block(child.address)) {
    split_child(edit store, address, index)
    (index, child) = child_for(store.device.block(address), added.start)
  }

  insert_below(edit store, child.address, extent)
  child.start = min(child.start, added.start)
  child.weight += added.written()
  node.set_entry(edit store.device.edit_block(address), index, child)
}

fn child_for(parent: [u8], block: Int) -> (Int, Entry) {
  index = node.index_for(parent, block)
  (index, node.entry(parent, index))
}

// Swaps an extent in the tree for one that lies between the same neighbors.
pub fn Tree.replace(self, edit store: Store, outgoing: Extent, incoming: Extent) {
  replace_below(edit store, @root, outgoing, incoming)
}

// allow(may-not-terminate): each call is one level nearer the leaves.
fn replace_below(edit store: Store, address: Int, outgoing: Extent, incoming: Extent) {
  current = store.device.block(address)
  var (index, entry) = child_for(current, outgoing.start)
  if node.level(current) == 0 {
    entry = Entry.of_extent(incoming)
  } else {
    replace_below(edit store, entry.address, outgoing, incoming)
    if entry.start == outgoing.start { entry.start = incoming.start }
    entry.weight += Entry.of_extent(incoming).written() - Entry.of_extent(outgoing).written()
  }

  node.set_entry(edit store.device.edit_block(address), index, entry)
}

// Removes an extent that's in the tree, and frees the nodes that are no longer needed.
pub fn Tree.remove(self, edit store: Store, extent: Extent) {
  remove_below(edit store, @root, extent)

  top = store.device.block(@root)
  if node.level(top) > 0 and node.count(top) == 1 { remove_level(edit store, @root) }
}

// allow(may-not-terminate): each call is one level nearer the leaves.
fn remove_below(edit store: Store, address: Int, removed: Extent) {
  current = store.device.block(address)
  index = node.index_for(current, removed.start)
  if node.level(current) == 0 {
    node.remove(edit store.device.edit_block(address), index, index + 1)
    return
  }

  var child = node.entry(current, index)
  remove_below(edit store, child.address, removed)

  shrunk = store.device.block(child.address)
  if node.count(shrunk) < node.min_entries(store.device.block_size) {
    rebalance(edit store, address, max(index - 1, 0))
    return
  }

  child.start = node.entry(shrunk, 0).start
  child.weight -= Entry.of_extent(removed).written()
  node.set_entry(edit store.device.edit_block(address), index, child)
}

// Joins the child at an index with the next one, or evens them out if one node can't hold both.
fn rebalance(edit store: Store, parent: Int, index: Int) {
  left = node.entry(store.device.block(parent), index).address
  right = node.entry(store.device.block(parent), index + 1).address
  left_count = node.count(store.device.block(left))
  total = left_count + node.count(store.device.block(right))

  if total <= node.max_entries(store.device.block_size) {
    move_head(edit store.device, right, total - left_count, left)
    node.remove(edit store.device.edit_block(parent), index + 1, index + 2)
    store.free_node(right)
  } else {
    if left_count < total / 2 {
      move_head(edit store.device, right, total / 2 - left_count, left)
    } else {
      move_tail(edit store.device, left, total / 2, right)
    }

    refresh(edit store.device, parent, index + 1)
  }

  refresh(edit store.device, parent, index)
}

// Moves all of the root's entries down to a new child.
fn add_level(edit store: Store, root: Int) {
  level = node.level(store.device.block(root))
  child = store.add_node(level)
  move_tail(edit store.device, root, 0, child)

  entry = summarize(store.device, child)
  edit top = store.device.edit_block(root)
  node.set_level(edit top, level + 1)
  node.insert(edit top, 0, entry)
}

// Moves the entries of the root's only child up to the root.
fn remove_level(edit store: Store, root: Int) {
  edit top = store.device.edit_block(root)
  child = node.entry(top, 0).address
  node.remove(edit top, 0, 1)
  node.set_level(edit top, node.level(top) - 1)

  move_tail(edit store.device, child, 0, root)
  store.free_node(child)
}

fn split_child(edit store: Store, parent: Int, index: Int) {
  left = node.entry(store.device.block(parent), index).address
  right = store.add_node(node.level(store.device.block(left)))
  move_tail(edit store.device, left, node.count(store.device.block(left)) / 2, right)

  entry = summarize(store.device, right)
  node.insert(edit store.device.edit_block(parent), index + 1, entry)
  refresh(edit store.device, parent, index)
}

// Moves a node's first few entries to the back of another node.
fn move_head(edit device: Device, from: Int, moved: Int, to: Int) {
  entries = node.cut(edit device.edit_block(from), 0, moved)
  edit target = device.edit_block(to)
  node.paste(edit target, node.count(target), entries)
}

// Moves all but the first few of a node's entries to the front of another node.
fn move_tail(edit device: Device, from: Int, kept: Int, to: Int) {
  edit source = device.edit_block(from)
  entries = node.cut(edit source, kept, node.count(source))
  node.paste(edit device.edit_block(to), 0, entries)
}

// Brings what a node says about one of its children up to date.
fn refresh(edit device: Device, parent: Int, index: Int) {
  entry = summarize(device, node.entry(device.block(parent), index).address)
  node.set_entry(edit device.edit_block(parent), index, entry)
}

fn summarize(device: Device, address: Int) -> Entry { node.summary(device.block(address), address) }

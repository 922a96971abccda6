// A B+ tree of extents, ordered by their place in the file. It keeps the extents that it's given,
// and leaves merging them to its caller.

part proofs/tree

import ./device { Device }
import ./extent { Extent }
import ./node { Entry, capacity, total_weight }
import ./spec/change { Change, adding, place_of, removing, replacing }
import ./spec/extent_list { is_ordered, written_blocks }
import ./spec/forest {
  Forest, below, branch, branch_of, branch_sums_up, extents_per_node, leaf, leaf_row, node_at,
  nodes_are_few, parent_of, row, row_around, row_is_kept, row_of_join, row_of_none, row_of_one,
  row_sums_up, search_around, starts_ascend,
}
import ./store { Store }

// The root stays in the same block however the tree grows or shrinks.
pub data Tree { root: Int }

// Its nodes keep the rules, its extents are in order, and no node is free or is in it twice.
pub spec fn Tree.is_intact(self, store: Store) -> Bool {
  @is_sound(store.device) and is_apart(store, @root)
}

pub spec fn Tree.is_sound(self, device: Device) -> Bool {
  top = node_at(device, @root)
  below(device, @root).is_searchable()
    and top.entries.size <= capacity(device.block_size)
    and (top.level == 0 or top.entries.size >= 2)
}

// There are blocks enough, between its own nodes and the free space, for a tree of so many extents.
pub spec fn Tree.has_room_for(self, store: Store, extents: Int) -> Bool {
  extents / extents_per_node(store.device.block_size)
    <= below(store.device, @root).nodes.size + store.space.size()
}

// The store's totals for it are what a walk over all of its nodes would find.
pub spec fn Tree.is_counted(self, store: Store) -> Bool {
  store.totals.get(@root) is some(totals)
    and totals.written == written_blocks(below(store.device, @root).extents)
    and totals.nodes == below(store.device, @root).nodes.size
}

// Its totals have kept up with it, and no other tree's have changed.
pub spec fn Tree.stays_counted(self, before: Store, after: Store) -> Bool {
  (not @is_counted(before) or @is_counted(after)) and after.keeps_other_totals(before, @root)
}

// It's intact again, with just this change to its extents, and has touched no block of another's.
pub spec fn Tree.has_changed(self, before: Store, after: Store, change: Change) -> Bool {
  @is_intact(after)
    and is_reshaped(before, after, @root)
    and @stays_counted(before, after)
    and change.turns(below(before.device, @root).extents, below(after.device, @root).extents)
}

// Only a node, those below it and free blocks have changed, and its header still says the same.
pub spec fn is_reshaped(before: Store, after: Store, address: Int) -> Bool {
  is_traded(before, after, below(before.device, address), below(after.device, address), address)
    and node_at(after.device, address).file_size == node_at(before.device, address).file_size
    and node_at(after.device, address).held_blocks == node_at(before.device, address).held_blocks
}

// Each node that came was free, and each that went is free. No other block has changed, apart from
// the nodes and their parent, and no node that went still takes memory.
pub spec fn is_traded(before: Store, after: Store, was: Forest, now: Forest, parent: Int) -> Bool {
  after.device.is_like(before.device)
    and after.available == before.available
    and now.nodes.size + after.space.size() == was.nodes.size + before.space.size()
    and (every address: Int {
      now.uses(address) + after.free(address) == was.uses(address) + before.free(address)
    })
    and (every address: Int {
      address == parent
        or was.uses(address) + before.free(address) > 0
        or after.device.contents(address) == before.device.contents(address)
    })
    and every address: Int {
      not after.device.stores(address)
        or address == parent
        or now.uses(address) > 0
        or (before.device.stores(address) and was.uses(address) == 0)
    }
}

// The last extent that starts at or before some block, and the first that starts after it.
pub data Neighbors { before: Extent?, after: Extent? }

pub spec fn Neighbors.surround(self, extents: [Extent], block: Int) -> Bool {
  (if @before is some(before) { extents.has(before) and before.start <= block })
    and (if @after is some(after) { extents.has(after) and after.start > block })
    and every extent in extents {
      if extent.start <= block {
        @before is some(before) and extent.start <= before.start
      } else {
        @after is some(after) and after.start <= extent.start
      }
    }
}

pub fn Tree.neighbors(self, device: Device, block: Int) -> Neighbors {
  spec all = below(device, @root).extents
  proved require below(device, @root).is_searchable()
  claim result.surround(all, block)

  var current = device.block(@root), next_subtree: Int? = none
  spec var address = @root
  spec var front: List<Extent> = []
  spec var back: List<Extent> = []
  while node.level(current) > 0 {
    spec here = below(device, address)

    invariant current == device.contents(address) and here.is_searchable()
    invariant all == front + here.extents + back
    invariant front.size == 0 or (here.extents.size > 0 and here.extents[0].start <= block)
    invariant if next_subtree is some(next) {
      spec later = below(device, next)
      later.is_sound
        and later.extents.size > 0
        and back.size > 0
        and back[0] == later.extents[0]
        and back[0].start > block
    } else {
      back.size == 0
    }

    spec entries = node_at(device, address).entries
    spec level = node_at(device, address).level
    proof starts_ascend(device, entries, level)
    index = node.index_for(current, block)
    if index + 1 < node.count(current) {
      next_subtree = node.entry(current, index + 1).address
      proof search_around(device, entries, level, index + 1)
      proof row_around(device, entries, level, index + 1)
      proof branch_sums_up(device, entries[index + 1], level)
    }

    current = device.block(node.entry(current, index).address)
    proof search_around(device, entries, level, index)
    proof branch_sums_up(device, entries[index], level)
    spec address = entries[index].address
    spec front = front + row(device, entries[..index], level).extents
    spec back = row(device, entries[index + 1..], level).extents + back
  }

  proof starts_ascend(device, node_at(device, address).entries, 0)
  proof leaf_row(device, node_at(device, address).entries)
  rank = node.rank(current, block)
  near = Neighbors {
    before: if rank > 0 { node.entry(current, rank - 1).extent() } else { none },
    after: if rank < node.count(current) {
      node.entry(current, rank).extent()
    } else {
      next_subtree.map(subtree => first_extent(device, subtree))
    },
  }

  proof next_to_each_other(near, all, block, front.size + rank)
  near
}

fn first_extent(device: Device, address: Int) -> Extent {
  spec all = below(device, address)
  proved require all.is_sound and all.extents.size > 0
  claim result == all.extents[0]

  var current = device.block(address)
  spec var at = address
  while node.level(current) > 0 {
    spec here = below(device, at)

    invariant current == device.contents(at) and here.is_sound
    invariant here.extents.size > 0 and here.extents[0] == all.extents[0]

    current = device.block(node.entry(current, 0).address)
    spec parent = node_at(device, at)
    proof row_around(device, parent.entries, parent.level, 0)
    proof branch_sums_up(device, parent.entries[0], parent.level)
    spec at = parent.entries[0].address
  }

  proof leaf_row(device, node_at(device, at).entries)
  node.entry(current, 0).extent()
}

pub fn Tree.extents(self, device: Device) -> List<Extent> {
  proved require below(device, @root).is_sound
  claim result == below(device, @root).extents

  var extents = List<Extent>()
  collect(device, @root, edit extents)
  extents
}

// allow(may-not-terminate): each call is one level nearer the leaves.
fn collect(device: Device, address: Int, edit extents: List<Extent>) {
  proved require below(device, address).is_sound
  claim extents == old extents + below(device, address).extents

  spec entries = node_at(device, address).entries
  spec level = node_at(device, address).level
  current = device.block(address)
  for index in 0..node.count(current) {
    entry = node.entry(current, index)
    proof row_around(device, entries, level, index)
    proof branch_sums_up(device, entry, level)
    if node.level(current) == 0 {
      extents.push(entry.extent())
    } else {
      collect(device, entry.address, edit extents)
    }
  }
}

// Adds an extent, which mustn't overlap any other. A full node is split on the way down, so its
// parent always has room for the new half.
pub fn Tree.insert(self, edit store: Store, extent: Extent) {
  spec extents = below((old store).device, @root).extents
  proved require @is_intact(store) and adding(extent).fits(extents)
  proved require @has_room_for(store, extents.size)
  claim @has_changed(old store, store, adding(extent))

  proof room_for_splits(store, self)
  free = store.space.size()
  if node.is_full(store.device.block(@root)) {
    add_level(edit store, @root)
    split_child(edit store, @root, 0)
  }

  insert_below(edit store, @root, extent)
  store.add_to_totals(@root, written: extent.written(), nodes: nodes_gained(store, free))
  proof adding(extent).keeps_order(extents)
}

// allow(may-not-terminate): each call is one level nearer the leaves.
fn insert_below(edit store: Store, address: Int, extent: Extent) {
  proved require is_ready(store, address) and has_room_to_split(store, address)
  claim is_applied(old store, store, address, adding(extent))

  proof can_search(store, address)
  added = Entry.of_extent(extent)
  current = store.device.block(address)
  if node.level(current) == 0 {
    rank = node.rank(current, added.start)
    node.insert(edit store.device.edit_block(address), rank, added)
    proof leaf_changed(old store, store, address, rank, [added], adding(extent))
    return
  }

  var (index, child) = child_for(current, added.start)
  proof descend(store, address, index, adding(extent))
  if node.is_full(store.device.block(child.address)) {
    split_child(edit store, address, index)
    proof can_search(store, address)
    (index, child) = child_for(store.device.block(address), added.start)
    proof descend(store, address, index, adding(extent))
  }

  spec split = store
  insert_below(edit store, child.address, extent)
  spec inserted = store
  child.start = min(child.start, added.start)
  child.weight += added.written()
  node.set_entry(edit store.device.edit_block(address), index, child)
  proof ascend(split, inserted, store, address, index, child, adding(extent))
}

fn child_for(parent: [u8], block: Int) -> (Int, Entry) {
  index = node.index_for(parent, block)
  (index, node.entry(parent, index))
}

// Swaps an extent in the tree for one that lies between the same neighbors.
pub fn Tree.replace(self, edit store: Store, outgoing: Extent, incoming: Extent) {
  spec extents = below((old store).device, @root).extents
  proved require @is_intact(store) and replacing(outgoing, incoming).fits(extents)
  claim @has_changed(old store, store, replacing(outgoing, incoming))

  proof replacing(outgoing, incoming).keeps_order(extents)
  replace_below(edit store, @root, outgoing, incoming)
  store.add_to_totals(@root, written: incoming.written() - outgoing.written(), nodes: 0)
}

// allow(may-not-terminate): each call is one level nearer the leaves.
fn replace_below(edit store: Store, address: Int, outgoing: Extent, incoming: Extent) {
  spec change = replacing(outgoing, incoming)
  proved require is_ready(store, address) and below(store.device, address).extents.has(outgoing)
  claim is_applied(old store, store, address, change)

  proof can_search(store, address)
  current = store.device.block(address)
  var (index, entry) = child_for(current, outgoing.start)
  if node.level(current) == 0 {
    entry = Entry.of_extent(incoming)
    node.set_entry(edit store.device.edit_block(address), index, entry)
    proof found_in_leaf(old store, address, index, outgoing)
    proof leaf_changed(old store, store, address, index + 1, [entry], change)
    return
  }

  proof descend(store, address, index, change)
  replace_below(edit store, entry.address, outgoing, incoming)
  spec replaced = store
  if entry.start == outgoing.start { entry.start = incoming.start }
  entry.weight += incoming.written() - outgoing.written()
  node.set_entry(edit store.device.edit_block(address), index, entry)
  proof ascend(old store, replaced, store, address, index, entry, change)
}

// Removes an extent that's in the tree, and frees the nodes that are no longer needed.
pub fn Tree.remove(self, edit store: Store, extent: Extent) {
  spec extents = below((old store).device, @root).extents
  proved require @is_intact(store) and extents.has(extent)
  claim @has_changed(old store, store, removing(extent))

  proof removing(extent).keeps_order(extents)
  free = store.space.size()
  remove_below(edit store, @root, extent)

  top = store.device.block(@root)
  if node.level(top) > 0 and node.count(top) == 1 { remove_level(edit store, @root) }
  store.add_to_totals(@root, written: -extent.written(), nodes: nodes_gained(store, free))
}

// How many nodes a tree has gained since so many blocks were free. While a tree is being edited, a
// block is only taken to be one of its nodes, and is only freed when it stops being one, as
// `is_traded` says. So each level of the recursion needn't pass up a count of its own.
fn nodes_gained(store: Store, free_before: Int) -> Int { free_before - store.space.size() }

// allow(may-not-terminate): each call is one level nearer the leaves.
fn remove_below(edit store: Store, address: Int, removed: Extent) {
  proved require Tree { root: address }.is_intact(store)
  proved require below(store.device, address).extents.has(removed)
  claim is_applied(old store, store, address, removing(removed))

  proof can_search(store, address)
  current = store.device.block(address)
  var (index, child) = child_for(current, removed.start)
  if node.level(current) == 0 {
    node.remove(edit store.device.edit_block(address), index, index + 1)
    proof found_in_leaf(old store, address, index, removed)
    proof leaf_changed(old store, store, address, index + 1, [], removing(removed))
    return
  }

  proof descend(store, address, index, removing(removed))
  remove_below(edit store, child.address, removed)
  spec emptied = store

  shrunk = store.device.block(child.address)
  if node.count(shrunk) < node.min_entries(store.device.block_size) {
    proof ascend_to_rebalance(old store, store, address, index, removing(removed))
    rebalance(edit store, address, max(index - 1, 0))
    return
  }

  child.start = node.entry(shrunk, 0).start
  child.weight -= removed.written()
  node.set_entry(edit store.device.edit_block(address), index, child)
  proof ascend(old store, emptied, store, address, index, child, removing(removed))
}

// Joins the child at an index with the next one, or evens them out if one node can't hold both.
fn rebalance(edit store: Store, parent: Int, index: Int) {
  spec count = node_at((old store).device, parent).entries.size
  proved require is_apart(store, parent) and can_rebalance(store.device, parent, index)
  claim is_rearranged(old store, store, parent)
  claim node_at(store.device, parent).level == node_at((old store).device, parent).level
  claim count - 1 <= node_at(store.device, parent).entries.size <= count

  proof pair_is_apart(store, parent, index)
  left = node.entry(store.device.block(parent), index).address
  right = node.entry(store.device.block(parent), index + 1).address
  left_count = node.count(store.device.block(left))
  total = left_count + node.count(store.device.block(right))

  if total <= node.max_entries(store.device.block_size) {
    move_head(edit store.device, right, total - left_count, left)
    node.remove(edit store.device.edit_block(parent), index + 1, index + 2)
    store.free_node(right)
    refresh(edit store.device, parent, index)
    proof were_joined(old store, store, parent, index)
    return
  }

  if left_count < total / 2 {
    move_head(edit store.device, right, total / 2 - left_count, left)
  } else {
    move_tail(edit store.device, left, total / 2, right)
  }

  refresh(edit store.device, parent, index + 1)
  refresh(edit store.device, parent, index)
  proof were_evened_out(old store, store, parent, index)
}

// Moves all of the root's entries down to a new child.
fn add_level(edit store: Store, root: Int) {
  spec was = node_at((old store).device, root)
  proved require is_ready(store, root) and store.space.size() > 0
  proved require was.entries.size == capacity(store.device.block_size)
  claim is_rearranged(old store, store, root) and node_at(store.device, root).entries.size == 1
  claim is_full_child(store.device, root, 0)

  level = node.level(store.device.block(root))
  child = store.add_node(level)
  move_tail(edit store.device, root, 0, child)

  entry = summarize(store.device, child)
  edit top = store.device.edit_block(root)
  node.set_level(edit top, level + 1)
  node.insert(edit top, 0, entry)
  proof level_was_added(old store, store, root, entry)
}

// Moves the entries of the root's only child up to the root.
fn remove_level(edit store: Store, root: Int) {
  spec was = node_at((old store).device, root)
  proved require is_ready(store, root) and was.level > 0 and was.entries.size == 1
  claim is_rearranged(old store, store, root)
  claim 2 <= node_at(store.device, root).entries.size <= capacity(store.device.block_size)

  proof child_is_apart(store, root, 0)
  edit top = store.device.edit_block(root)
  child = node.entry(top, 0).address
  node.remove(edit top, 0, 1)
  node.set_level(edit top, node.level(top) - 1)

  move_tail(edit store.device, child, 0, root)
  store.free_node(child)
  proof level_was_removed(old store, store, root)
}

fn split_child(edit store: Store, parent: Int, index: Int) {
  spec was = node_at((old store).device, parent)
  proved require is_ready(store, parent) and has_room_to_split(store, parent)
  proved require is_full_child(store.device, parent, index)
  claim is_rearranged(old store, store, parent) and has_room_to_split(store, parent)
  claim node_at(store.device, parent).level == was.level
  claim node_at(store.device, parent).entries.size
    == was.entries.size + 1
    <= capacity(store.device.block_size)

  proof child_is_apart(store, parent, index)
  left = node.entry(store.device.block(parent), index).address
  right = store.add_node(node.level(store.device.block(left)))
  move_tail(edit store.device, left, node.count(store.device.block(left)) / 2, right)

  entry = summarize(store.device, right)
  node.insert(edit store.device.edit_block(parent), index + 1, entry)
  refresh(edit store.device, parent, index)
  proof was_split(old store, store, parent, index, right)
}

// Moves a node's first few entries to the back of another node.
fn move_head(edit device: Device, from: Int, moved: Int, to: Int) {
  spec giver = node_at(old device, from)
  spec taker = node_at(old device, to)
  proved require from != to and 0 <= moved <= giver.entries.size
  claim device.differs_only_at(old device, [from, to])
  claim node_at(device, from) == giver.with_entries(giver.entries[moved..])
  claim node_at(device, to) == taker.with_entries(taker.entries + giver.entries[..moved])

  entries = node.cut(edit device.edit_block(from), 0, moved)
  edit target = device.edit_block(to)
  node.paste(edit target, node.count(target), entries)
}

// Moves all but the first few of a node's entries to the front of another node.
fn move_tail(edit device: Device, from: Int, kept: Int, to: Int) {
  spec giver = node_at(old device, from)
  spec taker = node_at(old device, to)
  proved require from != to and 0 <= kept <= giver.entries.size
  claim device.differs_only_at(old device, [from, to])
  claim node_at(device, from) == giver.with_entries(giver.entries[..kept])
  claim node_at(device, to) == taker.with_entries(giver.entries[kept..] + taker.entries)

  edit source = device.edit_block(from)
  entries = node.cut(edit source, kept, node.count(source))
  node.paste(edit device.edit_block(to), 0, entries)
}

// Brings what a node says about one of its children up to date.
fn refresh(edit device: Device, parent: Int, index: Int) {
  spec was = node_at(old device, parent)
  proved require 0 <= index < was.entries.size
  claim device.differs_only_at(old device, [parent])
  claim {
    spec now = node_at(device, parent)
    now.entries.size == was.entries.size
      and now == was.with_entries(was.entries.with_item_at(index, now.entries[index]))
      and is_summary(old device, now.entries[index], was.entries[index].address)
  }

  entry = summarize(device, node.entry(device.block(parent), index).address)
  node.set_entry(edit device.edit_block(parent), index, entry)
}

fn summarize(device: Device, address: Int) -> Entry {
  claim is_summary(device, result, address)

  node.summary(device.block(address), address)
}

// Why each edit leaves a tree sound. Every one comes down to `middle_changed`: a few of a node's
// entries are swapped for others, and the subtrees on each side of them are left alone.

part of tree

// No block is among a node and those below it twice, and none of them is free.
spec fn is_apart(store: Store, top: Int) -> Bool {
  every address: Int {
    below(store.device, top).uses(address) + Int(address == top) + store.free(address) <= 1
  }
}

spec fn is_ready(store: Store, address: Int) -> Bool {
  below(store.device, address).is_searchable()
    and is_apart(store, address)
    and node_at(store.device, address).entries.size <= capacity(store.device.block_size)
}

spec fn has_room_to_split(store: Store, address: Int) -> Bool {
  below(store.device, address).full_nodes <= store.space.size()
}

// The same extents are below a node, in sound nodes.
spec fn is_rearranged(before: Store, after: Store, address: Int) -> Bool {
  is_reshaped(before, after, address)
    and below(after.device, address).is_sound
    and below(after.device, address).extents == below(before.device, address).extents
}

// A change has been made below a node. The node itself may be less than half full.
spec fn is_applied(before: Store, after: Store, address: Int, change: Change) -> Bool {
  was = node_at(before.device, address)
  now = node_at(after.device, address)
  is_reshaped(before, after, address)
    and below(after.device, address).is_sound
    and below(after.device, address).extents
      == change.applied_to(below(before.device, address).extents)
    and now.level == was.level
    and was.entries.size - Int(change.added.size == 0)
      <= now.entries.size
      <= capacity(after.device.block_size)
}

spec fn is_summary(device: Device, entry: Entry, address: Int) -> Bool {
  entries = node_at(device, address).entries
  entry.address == address
    and entries.size > 0
    and entry.start == entries[0].start
    and entry.weight == total_weight(entries)
}

spec fn is_parent(device: Device, address: Int, index: Int) -> Bool {
  node_at(device, address).level > 0 and 0 <= index < node_at(device, address).entries.size
}

spec fn child_of(device: Device, parent: Int, index: Int) -> Int {
  if node_at(device, parent).entries.get(index) is some(entry) { entry.address } else { 0 }
}

spec fn is_full_child(device: Device, parent: Int, index: Int) -> Bool {
  is_parent(device, parent, index)
    and node_at(device, child_of(device, parent, index)).entries.size >= capacity(device.block_size)
}

proof fn room_for_splits(store: Store, tree: Tree) {
  spec all = below(store.device, tree.root)
  spec top = node_at(store.device, tree.root)

  require all.is_sound, tree.has_room_for(store, all.extents.size)

  claim all.full_nodes + Int(top.entries.size >= capacity(store.device.block_size))
    <= store.space.size()

  nodes_are_few(store.device, top.entries, top.level)
}

proof fn can_search(store: Store, address: Int) {
  require is_ready(store, address)
  claim node.is_ascending(node_at(store.device, address).entries)

  starts_ascend(
    store.device,
    node_at(store.device, address).entries,
    node_at(store.device, address).level,
  )
}

// A row is its front, its middle and its back.
proof fn row_in_three(device: Device, front: [Entry], middle: [Entry], back: [Entry], level: Int) {
  claim row(device, front + middle + back, level)
    == row(device, front, level).join(row(device, middle, level)).join(row(device, back, level))

  row_of_join(device, front, middle, level)
}

proof fn middle_changed(
  before: Store,
  after: Store,
  address: Int,
  from: Int,
  to: Int,
  fresh: [Entry],
) {
  spec was = node_at(before.device, address)

  require is_apart(before, address), 0 <= from <= to <= was.entries.size
  require node_at(after.device, address)
    == was.with_entries(was.entries[..from] + fresh + was.entries[to..])

  spec front = row(before.device, was.entries[..from], was.level)
  spec outgoing = row(before.device, was.entries[from..to], was.level)
  spec incoming = row(after.device, fresh, was.level)
  spec back = row(before.device, was.entries[to..], was.level)

  require is_traded(before, after, outgoing, incoming, address)

  claim below(before.device, address) == front.join(outgoing).join(back)
  claim below(after.device, address) == front.join(incoming).join(back)
  claim is_reshaped(before, after, address)

  prove was.entries == was.entries[..from] + was.entries[from..to] + was.entries[to..]
  row_in_three(
    before.device,
    was.entries[..from],
    was.entries[from..to],
    was.entries[to..],
    was.level,
  )
  prove every other: Int {
    below(before.device, address).uses(other)
      == front.uses(other) + outgoing.uses(other) + back.uses(other)
  }

  row_is_kept(before.device, after.device, was.entries[..from], was.level)
  row_is_kept(before.device, after.device, was.entries[to..], was.level)
  row_in_three(after.device, was.entries[..from], fresh, was.entries[to..], was.level)
  prove every other: Int {
    below(after.device, address).uses(other)
      == front.uses(other) + incoming.uses(other) + back.uses(other)
  }
}

// Writing a block leaves what's below a node alone, unless it's that node or one of those.
proof fn below_is_kept(before: Device, after: Device, top: Int) {
  require after.is_like(before), after.contents(top) == before.contents(top)
  require every address: Int {
    below(before, top).uses(address) == 0 or after.contents(address) == before.contents(address)
  }

  claim below(after, top) == below(before, top)

  row_is_kept(before, after, node_at(before, top).entries, node_at(before, top).level)
}

// In a leaf

proof fn next_to_each_other(near: Neighbors, extents: [Extent], block: Int, rank: Int) {
  require is_ordered(extents), 0 <= rank <= extents.size
  require if rank > 0 {
    near.before == extents[rank - 1] and extents[rank - 1].start <= block
  } else {
    near.before is none
  }

  require if rank < extents.size {
    near.after == extents[rank] and extents[rank].start > block
  } else {
    near.after is none
  }

  claim near.surround(extents, block)
}

proof fn found_in_leaf(store: Store, address: Int, index: Int, extent: Extent) {
  spec was = node_at(store.device, address)

  require is_ready(store, address), was.level == 0, below(store.device, address).extents.has(extent)
  require node.is_index_for(was.entries, extent.start, index)

  claim node.is_rank(was.entries, extent.start, index + 1)

  can_search(store, address)
  leaf_row(store.device, was.entries)
}

proof fn leaf_changed(
  before: Store,
  after: Store,
  address: Int,
  end: Int,
  fresh: [Entry],
  change: Change,
) {
  spec was = node_at(before.device, address)
  spec start = end - change.gone.size

  require is_ready(before, address),
    was.level == 0,
    change.applies_to(below(before.device, address).extents)
  require node.is_rank(was.entries, change.block, end), start >= 0
  require fresh.size == change.added.size,
    fresh.size == 0 or leaf(fresh[0]) == Forest { extents: change.added }
  require node_at(after.device, address)
    == was.with_entries(was.entries[..start] + fresh + was.entries[end..])
  require node_at(after.device, address).entries.size <= capacity(after.device.block_size)
  require after.device.differs_only_at(before.device, [address])
  require identical(after.space, before.space), after.available == before.available

  claim is_applied(before, after, address, change)

  spec extents = below(before.device, address).extents
  prove was.entries == was.entries[..start] + was.entries[start..end] + was.entries[end..]
  row_in_three(before.device, was.entries[..start], was.entries[start..end], was.entries[end..], 0)
  leaf_row(before.device, was.entries)
  leaf_row(before.device, was.entries[..start])
  leaf_row(before.device, was.entries[start..end])
  prove row(after.device, fresh, 0) == Forest { extents: change.added } by {
    row_of_none(after.device, 0)
    if fresh.size > 0 {
      prove fresh == [fresh[0]]
      row_of_one(after.device, fresh[0], 0)
      unfold branch(after.device, fresh[0], 0)
    }
  }

  middle_changed(before, after, address, start, end, fresh)
  change.splices(extents)
  prove every i in 0..extents.size { extents[i].start == was.entries[i].start }
  prove end == place_of(extents, change.block)
}

// On the way down to a leaf, and back up

proof fn child_is_apart(store: Store, parent: Int, index: Int) {
  spec was = node_at(store.device, parent)
  spec child = child_of(store.device, parent, index)
  spec inner = below(store.device, child)
  spec most = capacity(store.device.block_size)

  require is_ready(store, parent), is_parent(store.device, parent, index)

  claim is_ready(store, child) and node_at(store.device, child).level == was.level - 1
  claim node_at(store.device, child).entries.size >= most / 2
  claim every address: Int {
    inner.uses(address) + Int(address == child) <= below(store.device, parent).uses(address)
  }

  claim child != parent and inner.uses(parent) == 0 and not store.space.is_free(child)
  claim inner.full_nodes + Int(node_at(store.device, child).entries.size >= most)
    <= below(store.device, parent).full_nodes
  claim row(store.device, was.entries[index..index + 1], was.level)
    == parent_of(was.entries[index], was.level, node_at(store.device, child), inner, most)

  row_around(store.device, was.entries, was.level, index)
  search_around(store.device, was.entries, was.level, index)
  branch_of(store.device, was.entries[index], was.level)
  prove was.entries[index..index + 1] == [was.entries[index]]
  row_of_one(store.device, was.entries[index], was.level)
  prove every address: Int {
    inner.uses(address) + Int(address == child) <= below(store.device, parent).uses(address)
  }
}

spec fn leads_to(store: Store, parent: Int, index: Int, change: Change) -> Bool {
  is_ready(store, parent)
    and is_parent(store.device, parent, index)
    and node.is_index_for(node_at(store.device, parent).entries, change.block, index)
    and change.applies_to(below(store.device, parent).extents)
}

proof fn descend(store: Store, parent: Int, index: Int, change: Change) {
  spec was = node_at(store.device, parent)
  spec child = child_of(store.device, parent, index)
  spec inner = below(store.device, child)
  spec after = change.applied_to(inner.extents)

  require leads_to(store, parent, index, change)

  claim Tree { root: child }.is_intact(store) and change.applies_to(inner.extents)
  claim inner.full_nodes <= below(store.device, parent).full_nodes
  claim child != parent and inner.uses(parent) + store.free(parent) == 0
  claim change.applied_to(below(store.device, parent).extents)
    == row(store.device, was.entries[..index], was.level).extents
      + after
      + row(store.device, was.entries[index + 1..], was.level).extents
  claim written_blocks(after) + written_blocks(change.gone)
    == was.entries[index].weight + written_blocks(change.added)
  claim if change.added.size > 0 {
    spec start = was.entries[index].start
    spec is_first = if change.gone.size > 0 { change.block == start } else { change.block < start }
    after.size > 0 and after[0].start == if is_first { change.added[0].start } else { start }
  }

  child_is_apart(store, parent, index)
  search_around(store.device, was.entries, was.level, index)
  branch_sums_up(store.device, was.entries[index], was.level)
  prove change.applies_to(inner.extents)
  change.sums_up(inner.extents)
  change.is_local(
    row(store.device, was.entries[..index], was.level).extents,
    inner.extents,
    row(store.device, was.entries[index + 1..], was.level).extents,
  )
}

// A child has been changed, and then its entry has been set.
spec fn is_passed_up(
  before: Store,
  changed: Store,
  after: Store,
  parent: Int,
  index: Int,
  entry: Entry,
  change: Change,
) -> Bool {
  was = node_at(before.device, parent)
  leads_to(before, parent, index, change)
    and entry.address == child_of(before.device, parent, index)
    and is_applied(before, changed, entry.address, change)
    and after.device.differs_only_at(changed.device, [parent])
    and identical(after.space, changed.space)
    and after.available == changed.available
    and node_at(after.device, parent) == was.with_entries(was.entries.with_item_at(index, entry))
}

proof fn child_changed(
  before: Store,
  changed: Store,
  after: Store,
  parent: Int,
  index: Int,
  entry: Entry,
  change: Change,
) {
  spec was = node_at(before.device, parent)

  require is_passed_up(before, changed, after, parent, index, entry, change)

  spec front = row(before.device, was.entries[..index], was.level)
  spec back = row(before.device, was.entries[index + 1..], was.level)
  spec child = node_at(changed.device, entry.address)
  spec middle = parent_of(
    entry,
    was.level,
    child,
    below(changed.device, entry.address),
    capacity(before.device.block_size),
  )
  claim is_reshaped(before, after, parent) and front.is_sound and back.is_sound
  claim below(after.device, parent) == front.join(middle).join(back)
  claim below(after.device, parent).extents
    == change.applied_to(below(before.device, parent).extents)

  child_is_apart(before, parent, index)
  descend(before, parent, index, change)
  prove below(changed.device, entry.address).uses(parent) == 0
  below_is_kept(changed.device, after.device, entry.address)
  branch_of(after.device, entry, was.level)
  row_of_one(after.device, entry, was.level)
  prove was.entries.with_item_at(index, entry)
    == was.entries[..index] + [entry] + was.entries[index + 1..]
  middle_changed(before, after, parent, index, index + 1, [entry])
}

proof fn ascend(
  before: Store,
  changed: Store,
  after: Store,
  parent: Int,
  index: Int,
  entry: Entry,
  change: Change,
) {
  spec child = node_at(changed.device, entry.address)
  spec extents = below(changed.device, entry.address).extents

  require is_passed_up(before, changed, after, parent, index, entry, change)
  require entry.weight == written_blocks(extents)
  require if change.added.size > 0 {
    extents.size > 0 and entry.start == extents[0].start
  } else {
    child.entries.size >= capacity(before.device.block_size) / 2
      and entry.start == child.entries[0].start
  }

  claim is_applied(before, after, parent, change)

  child_is_apart(before, parent, index)
  child_changed(before, changed, after, parent, index, entry, change)
  row_sums_up(changed.device, child.entries, child.level)
}

// Splitting, joining and evening out

// All below a child is sound, whatever its entry says and however few entries it has.
spec fn is_whole(device: Device, parent: Int, index: Int) -> Bool {
  child = child_of(device, parent, index)
  is_parent(device, parent, index)
    and node_at(device, child).level == node_at(device, parent).level - 1
    and node_at(device, child).entries.size <= capacity(device.block_size)
    and below(device, child).is_sound
}

// The entries of the child at an index, and then those of the next child.
spec fn pooled(device: Device, parent: Int, index: Int) -> List<Entry> {
  node_at(device, child_of(device, parent, index)).entries
    + node_at(device, child_of(device, parent, index + 1)).entries
}

spec fn can_rebalance(device: Device, parent: Int, index: Int) -> Bool {
  was = node_at(device, parent)
  is_whole(device, parent, index)
    and is_whole(device, parent, index + 1)
    and pooled(device, parent, index).size >= capacity(device.block_size) / 2
    and row(device, was.entries[..index], was.level).is_sound
    and row(device, was.entries[index + 2..], was.level).is_sound
}

proof fn sound_child_is_whole(device: Device, parent: Int, index: Int) {
  spec was = node_at(device, parent)

  require is_parent(device, parent, index), branch(device, was.entries[index], was.level).is_sound

  claim is_whole(device, parent, index)
  claim node_at(device, child_of(device, parent, index)).entries.size
    >= capacity(device.block_size) / 2
}

proof fn ascend_to_rebalance(before: Store, after: Store, parent: Int, index: Int, change: Change) {
  spec was = node_at(before.device, parent)
  spec child = child_of(before.device, parent, index)

  require leads_to(before, parent, index, change), was.entries.size >= 2
  require is_applied(before, after, child, change)

  claim is_reshaped(before, after, parent) and node_at(after.device, parent) == was
  claim below(after.device, parent).extents
    == change.applied_to(below(before.device, parent).extents)
  claim can_rebalance(after.device, parent, max(index - 1, 0))

  child_is_apart(before, parent, index)
  prove node_at(after.device, parent) == was
  child_changed(before, after, after, parent, index, was.entries[index], change)
  row_around(before.device, was.entries, was.level, index)
  branch_of(before.device, was.entries[index], was.level)
  row_is_kept(before.device, after.device, was.entries[..index], was.level)
  row_is_kept(before.device, after.device, was.entries[index + 1..], was.level)
  spec sibling = if index == 0 { 1 } else { index - 1 }
  row_around(after.device, was.entries, was.level, sibling)
  row_of_none(after.device, was.level)
  sound_child_is_whole(after.device, parent, sibling)
}

// The row of two entries whose children are one level down.
proof fn row_of_pair(device: Device, parent: Int, index: Int) {
  spec top = node_at(device, parent)
  spec left = child_of(device, parent, index)
  spec right = child_of(device, parent, index + 1)

  require is_parent(device, parent, index), is_parent(device, parent, index + 1)
  require node_at(device, left).level == top.level - 1 == node_at(device, right).level

  spec pair = row(device, top.entries[index..index + 2], top.level)
  spec inner = row(device, pooled(device, parent, index), top.level - 1)
  spec most = capacity(device.block_size)
  spec counts = (node_at(device, left).entries.size, node_at(device, right).entries.size)
  claim pair.extents == inner.extents and pair.nodes.size == inner.nodes.size + 2
  claim every address: Int {
    pair.uses(address) == inner.uses(address) + Int(address == left) + Int(address == right)
  }

  claim every address: Int { pair.uses(address) <= below(device, parent).uses(address) }
  claim pair.full_nodes == inner.full_nodes + Int(counts.0 >= most) + Int(counts.1 >= most)
  claim inner.is_sound == (below(device, left).is_sound and below(device, right).is_sound)
  claim if inner.is_sound and are_balanced(device, parent, index) { pair.is_sound }

  prove top.entries[index..index + 2] == [top.entries[index]] + [top.entries[index + 1]]
  row_of_join(device, [top.entries[index]], [top.entries[index + 1]], top.level)
  row_of_one(device, top.entries[index], top.level)
  row_of_one(device, top.entries[index + 1], top.level)
  branch_of(device, top.entries[index], top.level)
  branch_of(device, top.entries[index + 1], top.level)
  row_of_join(device, node_at(device, left).entries, node_at(device, right).entries, top.level - 1)
  prove top.entries
    == top.entries[..index] + top.entries[index..index + 2] + top.entries[index + 2..]
  row_in_three(
    device,
    top.entries[..index],
    top.entries[index..index + 2],
    top.entries[index + 2..],
    top.level,
  )
}

// A child is one level down and at least half full, and its entry is up to date.
spec fn is_balanced(device: Device, parent: Int, index: Int) -> Bool {
  top = node_at(device, parent)
  child = child_of(device, parent, index)
  most = capacity(device.block_size)
  is_parent(device, parent, index)
    and is_summary(device, top.entries[index], child)
    and node_at(device, child).level == top.level - 1
    and most / 2 <= node_at(device, child).entries.size <= most
}

spec fn are_balanced(device: Device, parent: Int, index: Int) -> Bool {
  is_balanced(device, parent, index) and is_balanced(device, parent, index + 1)
}

proof fn row_of_child(device: Device, parent: Int, index: Int) {
  spec top = node_at(device, parent)
  spec child = child_of(device, parent, index)

  require is_balanced(device, parent, index)

  spec one = row(device, top.entries[index..index + 1], top.level)
  spec inner = row(device, node_at(device, child).entries, top.level - 1)
  claim one.extents == inner.extents and one.is_sound == inner.is_sound
  claim one.nodes.size == inner.nodes.size + 1
  claim every address: Int {
    one.uses(address) == inner.uses(address) + Int(address == child)
  }

  row_of_one(device, top.entries[index], top.level)
  branch_of(device, top.entries[index], top.level)
}

// A node's entries from one index up to another have been swapped for some number of others.
spec fn has_new_middle(
  before: Device,
  after: Device,
  parent: Int,
  from: Int,
  to: Int,
  count: Int,
) -> Bool {
  was = node_at(before, parent)
  now = node_at(after, parent)
  0 <= from <= to <= was.entries.size
    and count >= 0
    and now.entries.size == was.entries.size - (to - from) + count
    and now
      == was.with_entries(was.entries[..from] + now.entries[from..from + count] + was.entries[to..])
}

// The store's counts and free blocks are as they were, apart from one block that it has taken.
spec fn has_taken(before: Store, after: Store, taken: Int) -> Bool {
  after.available == before.available
    and after.space.size() == before.space.size() - 1
    and every address: Int {
      after.free(address) + Int(address == taken) == before.free(address)
    }
}

proof fn pair_is_apart(store: Store, parent: Int, index: Int) {
  spec left = child_of(store.device, parent, index)
  spec right = child_of(store.device, parent, index + 1)

  require is_apart(store, parent), can_rebalance(store.device, parent, index)

  claim left != right and left != parent and right != parent

  row_of_pair(store.device, parent, index)
}

proof fn were_joined(before: Store, after: Store, parent: Int, index: Int) {
  spec left = child_of(before.device, parent, index)
  spec right = child_of(before.device, parent, index + 1)

  require is_apart(before, parent), can_rebalance(before.device, parent, index)
  require after.device.differs_only_at(before.device, [parent, left, right]),
    has_taken(after, before, right),
    not after.device.stores(right)
  require has_new_middle(before.device, after.device, parent, index, index + 2, 1)
  require child_of(after.device, parent, index) == left, is_balanced(after.device, parent, index)
  require node_at(after.device, left).entries == pooled(before.device, parent, index)

  claim is_rearranged(before, after, parent)

  row_of_pair(before.device, parent, index)
  row_is_kept(
    before.device,
    after.device,
    pooled(before.device, parent, index),
    node_at(before.device, parent).level - 1,
  )
  row_of_child(after.device, parent, index)
  middle_changed(
    before,
    after,
    parent,
    index,
    index + 2,
    node_at(after.device, parent).entries[index..index + 1],
  )
}

proof fn were_evened_out(before: Store, after: Store, parent: Int, index: Int) {
  spec left = child_of(before.device, parent, index)
  spec right = child_of(before.device, parent, index + 1)

  require is_apart(before, parent), can_rebalance(before.device, parent, index)
  require after.device.differs_only_at(before.device, [parent, left, right])
  require identical(after.space, before.space), after.available == before.available
  require has_new_middle(before.device, after.device, parent, index, index + 2, 2)
  require child_of(after.device, parent, index) == left,
    child_of(after.device, parent, index + 1) == right
  require are_balanced(after.device, parent, index)
  require pooled(after.device, parent, index) == pooled(before.device, parent, index)

  claim is_rearranged(before, after, parent)

  row_of_pair(before.device, parent, index)
  row_is_kept(
    before.device,
    after.device,
    pooled(before.device, parent, index),
    node_at(before.device, parent).level - 1,
  )
  row_of_pair(after.device, parent, index)
  middle_changed(
    before,
    after,
    parent,
    index,
    index + 2,
    node_at(after.device, parent).entries[index..index + 2],
  )
}

proof fn was_split(before: Store, after: Store, parent: Int, index: Int, right: Int) {
  spec left = child_of(before.device, parent, index)
  spec entries = node_at(before.device, left).entries

  require is_ready(before, parent), is_full_child(before.device, parent, index)
  require after.device.differs_only_at(before.device, [parent, left, right]),
    has_taken(before, after, right)
  require before.space.is_free(right)
  require has_new_middle(before.device, after.device, parent, index, index + 1, 2)
  require child_of(after.device, parent, index) == left,
    child_of(after.device, parent, index + 1) == right
  require are_balanced(after.device, parent, index), pooled(after.device, parent, index) == entries

  claim is_rearranged(before, after, parent)
  claim below(after.device, parent).full_nodes < below(before.device, parent).full_nodes

  child_is_apart(before, parent, index)
  row_is_kept(before.device, after.device, entries, node_at(before.device, parent).level - 1)
  row_of_pair(after.device, parent, index)
  middle_changed(
    before,
    after,
    parent,
    index,
    index + 1,
    node_at(after.device, parent).entries[index..index + 2],
  )
}

// Growing and shrinking at the root

proof fn level_was_added(before: Store, after: Store, root: Int, entry: Entry) {
  spec was = node_at(before.device, root)

  require is_ready(before, root),
    has_taken(before, after, entry.address),
    before.space.is_free(entry.address)
  require after.device.differs_only_at(before.device, [root, entry.address])
  require node_at(after.device, root) == node.Node { ..was, level: was.level + 1, entries: [entry] }
  require is_balanced(after.device, root, 0),
    node_at(after.device, entry.address).entries == was.entries

  claim is_rearranged(before, after, root)

  row_is_kept(before.device, after.device, was.entries, was.level)
  row_of_child(after.device, root, 0)
  prove node_at(after.device, root).entries[0..1] == [entry]
}

proof fn level_was_removed(before: Store, after: Store, root: Int) {
  spec was = node_at(before.device, root)
  spec child = child_of(before.device, root, 0)
  spec entries = node_at(before.device, child).entries

  require is_ready(before, root),
    was.level > 0,
    was.entries.size == 1,
    has_taken(after, before, child)
  require after.device.differs_only_at(before.device, [root, child]), not after.device.stores(child)
  require node_at(after.device, root) == node.Node { ..was, level: was.level - 1, entries }

  claim is_rearranged(before, after, root)

  child_is_apart(before, root, 0)
  prove was.entries[0..1] == was.entries
  row_is_kept(before.device, after.device, entries, was.level - 1)
}

// Why each edit changes just the blocks that it should, and keeps the store's books balanced.

part of mapping

// The bytes of a file's data blocks are as they were, so a block that hasn't moved hasn't changed.
spec fn keeps_data(before: Store, after: Store, tree: Tree) -> Bool {
  every address: Int {
    data_uses(extents_of(before.device, tree), address) == 0
      or after.device.contents(address) == before.device.contents(address)
  }
}

proof fn slots_follow_homes(before: Store, after: Store, tree: Tree) {
  spec was = extents_of(before.device, tree)
  spec now = extents_of(after.device, tree)

  require keeps_data(before, after, tree)

  claim every block: Int {
    if home_in(now, block) == home_in(was, block) {
      slot(after.device, tree, block) == slot(before.device, tree, block)
    }
  }
}

// Nothing that happens to a free block changes a file.
proof fn free_blocks_were_changed(before: Store, after: Device, tree: Tree) {
  require is_mapped(before, tree), after.is_like(before.device)
  require every address: Int {
    before.space.is_free(address) or after.agrees_at(before.device, address)
  }

  claim node_at(after, tree.root) == node_at(before.device, tree.root)
  claim below(after, tree.root) == below(before.device, tree.root)
  claim every block: Int { slot(after, tree, block) == slot(before.device, tree, block) }

  prove after.agrees_at(before.device, tree.root)

  file_is_kept(before.device, after, tree)
}

proof fn needs_no_room(store: Store, tree: Tree, span: Span, extent: Extent, part: Extent) {
  spec extents = extents_of(store.device, tree)

  require is_ordered(extents), extents.has(extent), is_part_of(part, extent)
  require span.start == part.start, part.end <= span.end, is_stretch(store, part, false)

  claim needed_for(store, tree, part.end, span.end) == needed_for(store, tree, span.start, span.end)
  claim every block in part.start..part.end { home_in(extents, block) == home(part, block) }

  holes_past(extents, span.start, part.end, span.end, false)
  shared_past(store.sharers, extents, span.start, part.end, span.end, false)
}

proof fn copy_has_room(store: Store, tree: Tree, span: Span, extent: Extent, part: Extent) {
  spec extents = extents_of(store.device, tree)

  require is_mapped(store, tree), extents.has(extent), is_part_of(part, extent)
  require span.start == part.start, part.end <= span.end, is_stretch(store, part, true)
  require has_room(store, tree, span)

  claim part.kind is :written and part.end - part.start <= store.available <= store.space.size()

  shared_past(store.sharers, extents, span.start, part.end, span.end, true)
  set_aside_is_enough(store.device, tree)
  data_is_used(extents, part.address, part.start)
}

proof fn hole_has_room(store: Store, tree: Tree, span: Span, near: Neighbors, hole: Span) {
  spec extents = extents_of(store.device, tree)
  spec held = held_blocks(extents)
  spec per_node = extents_per_node(store.device.block_size)

  require is_mapped(store, tree), has_room(store, tree, span), near.surround(extents, span.start)
  require (near.before?.end else 0) <= span.start, span.start == hole.start < hole.end <= span.end
  require if near.after is some(after) { hole.end <= after.start }

  claim every block in hole.start..hole.end { home_in(extents, block) is none }
  claim store.space.size() > 0
  claim hole.end - hole.start + (held + hole.end - hole.start) / per_node - held / per_node
    <= store.available

  holes_past(extents, span.start, hole.end, span.end, true)
  set_aside_is_enough(store.device, tree)
}

// A block that hasn't moved is shared as it was, so only a part's blocks change the count.
pub proof fn was_unshared(before: Store, after: Store, tree: Tree, part: Extent, was_shared: Bool) {
  spec was = extents_of(before.device, tree)
  spec now = extents_of(after.device, tree)

  require is_mapped(before, tree), is_accounted_for(before, after, tree)
  require every block: Int {
    if part.start <= block < part.end {
      shares(before, tree, block) == was_shared and not shares(after, tree, block)
    } else {
      home_in(now, block) == home_in(was, block)
    }
  }

  claim unshares(before, after, tree, part.start, part.end)
  claim shared_blocks(before, tree) - shared_blocks(after, tree)
    == if was_shared { part.end - part.start } else { 0 }

  prove every block: Int {
    part.start <= block < part.end or shares(after, tree, block) == shares(before, tree, block)
  } by {
    homes_are_used(was, block, block)
    homes_are_used(now, block, block)
  }

  shared_adds_up(before.sharers, was, 0, part.start, block_limit)
  shared_adds_up(after.sharers, now, 0, part.start, block_limit)
  shared_past(before.sharers, was, part.start, part.end, block_limit, was_shared)
  shared_past(after.sharers, now, part.start, part.end, block_limit, false)
  same_shared(before.sharers, was, after.sharers, now, 0, part.start)
}

proof fn was_filled(
  before: Store,
  after: Store,
  tree: Tree,
  span: Span,
  front: Extent,
  is_hole: Bool,
  was_shared: Bool,
) {
  spec was = extents_of(before.device, tree)
  spec now = extents_of(after.device, tree)
  spec per_node = extents_per_node(before.device.block_size)
  spec copies = if was_shared { front.end - front.start } else { 0 }

  require is_mapped(before, tree),
    is_accounted_for(before, after, tree),
    has_no_more_sharers(before, after)
  require keeps_size(before, after, tree), keeps_data(before, after, tree)
  require front.start == span.start, front.end <= span.end
  require every block: Int {
    if front.start <= block < front.end {
      (home_in(was, block) is none) == is_hole
        and home_in(now, block) == home(front, block)
        and shares(before, tree, block) == was_shared
        and not shares(after, tree, block)
    } else {
      home_in(now, block) == home_in(was, block)
    }
  }

  require held_blocks(now) == held_blocks(was) + if is_hole { front.end - front.start } else { 0 }
  require after.available + held_blocks(now) + held_blocks(now) / per_node + copies
    == before.available + held_blocks(was) + held_blocks(was) / per_node

  claim has_filled(before, after, tree, span, front)

  slots_follow_homes(before, after, tree)
  was_unshared(before, after, tree, front, was_shared)
  holes_past(was, span.start, front.end, span.end, is_hole)
  same_holes(was, now, front.end, span.end)
  shared_past(before.sharers, was, span.start, front.end, span.end, was_shared)
  same_shared(before.sharers, was, after.sharers, now, front.end, span.end)
}

// Free blocks were taken, and then put in the place of shared ones, which then lost a sharer.
proof fn was_moved(
  before: Store,
  allocated: Store,
  swapped: Store,
  after: Store,
  tree: Tree,
  original: Extent,
  own: Extent,
) {
  spec was = extents_of(before.device, tree)
  spec now = extents_of(after.device, tree)
  spec length = own.end - own.start

  require is_mapped(before, tree), is_stretch(before, original, true), own.kind is :written
  require identical(allocated.device, before.device), allocated.available == before.available
  require allocated.space.has_lost(before.space, Span {
    start: own.address,
    end: own.address + length,
  })

  require tree.is_intact(swapped), is_reshaped(allocated, swapped, tree.root)
  require identical(after.device, swapped.device), identical(after.space, swapped.space)
  require is_merged(now), is_swapped(was, now, original, own), tree.stays_counted(before, after)
  require after.available == before.available - length >= 0
  require every address: Int {
    after.sharers.at(address) == before.sharers.at(address) - Int(occupies(original, address))
  }

  claim is_accounted_for(before, after, tree) and keeps_data(before, after, tree)
  claim is_stretch(after, own, false)

  prove every address: Int {
    allocated.free(address) + Int(occupies(own, address)) == before.free(address)
  }

  prove after.space.size() - after.available - set_aside(after.device, tree)
    == before.space.size() - before.available - set_aside(before.device, tree)
  prove is_mapped(after, tree)
}

// Writing to blocks that a file alone has changes none of its others, and nothing about its tree.
proof fn was_copied(
  before: Store,
  after: Store,
  tree: Tree,
  original: Extent,
  own: Extent,
  span: Span,
) {
  spec extents = extents_of(before.device, tree)

  require is_mapped(before, tree), can_copy(before, tree, original, own)
  require identical(after.space, before.space), identical(after.sharers, before.sharers)
  require identical(after.totals, before.totals)
  require after.available == before.available, after.device.is_like(before.device)
  require every address: Int {
    if occupies(own, address) and span.start <= own.start + address - own.address < span.end {
      after.device.contents(address)
        == before.device.contents(original.address + address - own.address)
    } else {
      after.device.agrees_at(before.device, address)
    }
  }

  claim has_copied(before, after, tree, original, own, span)

  prove every address: Int {
    if occupies(own, address) {
      has_data_at(extents, address) and not before.is_shared(address)
    }
  } by {
    prove if occupies(own, address) {
      home_in(extents, own.start + address - own.address) == (address, :written)
        and not shares(before, tree, own.start + address - own.address)
    }
  }

  spec top = node_at(before.device, tree.root)
  prove after.device.agrees_at(before.device, tree.root)
  row_is_kept(before.device, after.device, top.entries, top.level)
  prove below(after.device, tree.root) == below(before.device, tree.root)
  prove is_mapped(after, tree)
  prove is_accounted_for(before, after, tree)
  prove every block: Int {
    own.start <= block < own.end
      or slot(after.device, tree, block) == slot(before.device, tree, block)
  } by {
    if home_in(extents, block) is some(place) and not own.start <= block < own.end {
      // A block outside the copy can't have one of its addresses, or that would be used twice.
      homes_are_used(extents, block, own.start + place.0 - own.address)
      prove not occupies(own, place.0)
    }
  }
}

// After a hole, one more part has been unmapped.
proof fn was_unmapped_further(
  first: Store,
  before: Store,
  after: Store,
  tree: Tree,
  start: Int,
  middle: Int,
  part: Extent,
) {
  require is_unmapped(first, before, tree, start, middle), start <= middle <= part.start
  require every block in middle..part.start {
    home_in(extents_of(before.device, tree), block) is none
  }

  require is_unmapped(before, after, tree, part.start, part.end)
  claim is_unmapped(first, after, tree, start, part.end)
}

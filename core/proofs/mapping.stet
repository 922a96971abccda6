// Why cutting and merging extents moves no block, and leaves no two that could merge.

part of mapping

spec fn is_part_of(part: Extent, whole: Extent) -> Bool {
  whole.start <= part.start
    and part.end <= whole.end
    and part.kind == whole.kind
    and part.address - part.start == whole.address - whole.start
}

// One list has all the blocks of another, and those of one more extent, however they're cut up.
spec fn differ_by(fewer: [Extent], more: [Extent], extra: Extent) -> Bool {
  held_blocks(more) == held_blocks(fewer) + (extra.end - extra.start)
    and (every address: Int {
      data_uses(more, address) == data_uses(fewer, address) + Int(occupies(extra, address))
    })
    and every block: Int {
      if extra.start <= block < extra.end {
        home_in(fewer, block) is none and home_in(more, block) == home(extra, block)
      } else {
        home_in(more, block) == home_in(fewer, block)
      }
    }
}

proof fn data_differs_by(fewer: [Extent], more: [Extent], extra: Extent) {
  require differ_by(fewer, more, extra)
  claim every address: Int {
    has_data_at(more, address)
      == (has_data_at(fewer, address) or (extra.kind is :written and occupies(extra, address)))
  } by {
    prove if occupies(extra, address) {
      home_in(more, extra.start + address - extra.address) == (address, extra.kind)
    }
  }
}

spec fn length_of(extent: Extent?) -> Int {
  if extent is some(piece) { piece.end - piece.start } else { 0 }
}

spec fn uses_of(extent: Extent?, address: Int) -> Int {
  Int(extent is some(piece) and occupies(piece, address))
}

proof fn was_cut(
  before: [Extent],
  after: [Extent],
  extent: Extent,
  part: Extent,
  head: Extent?,
  tail: Extent?,
) {
  require is_ordered(before), is_ordered(after), is_merged(before)
  require before.has(extent), is_part_of(part, extent)
  require if head is some(piece) {
    is_part_of(piece, extent) and piece.start == extent.start and piece.end == part.start
  } else {
    part.start == extent.start
  }

  require if tail is some(piece) {
    is_part_of(piece, extent) and piece.start == part.end and piece.end == extent.end
  } else {
    part.end == extent.end
  }

  require every other: Extent {
    after.has(other) == (head == other or tail == other or (before.has(other) and other != extent))
  }

  require held_blocks(after) + length_of(part) == held_blocks(before)
  require every address: Int {
    data_uses(after, address) + uses_of(part, address) == data_uses(before, address)
  }

  claim is_merged(after) and differ_by(after, before, part)

  ordered_extents_are_apart(before)
  prove if head is some(piece) { after.has(piece) }
  prove if tail is some(piece) { after.has(piece) }
}

proof fn lies_between(extents: [Extent], added: Extent, near: Neighbors) {
  require is_ordered(extents), near.surround(extents, added.start)
  require every block in added.start..added.end { home_in(extents, block) is none }
  claim every other in extents {
    if other.start <= added.start {
      near.before is some(before)
        and before.end <= added.start
        and (other == before or other.end <= before.start)
    } else {
      near.after is some(after)
        and added.end <= after.start
        and (other == after or after.end <= other.start)
    }
  }

  prove if near.after is some(after) { home_in(extents, after.start) is not none }
}

spec fn touch(first: Extent, second: Extent) -> Bool {
  first.kind == second.kind
    and first.end == second.start
    and first.address - first.start == second.address - second.start
}

// An extent, joined with each neighbor that it touches.
spec fn is_joined(joined: Extent, added: Extent, near: Neighbors) -> Bool {
  is_part_of(added, joined)
    and joined.start
      == (if near.before is some(before) and touch(before, added) {
        before.start
      } else {
        added.start
      })
    and joined.end
      == (if near.after is some(after) and touch(added, after) { after.end } else { added.end })
}

proof fn was_merged(
  before: [Extent],
  after: [Extent],
  added: Extent,
  near: Neighbors,
  joined: Extent,
) {
  require is_ordered(before),
    is_ordered(after),
    is_merged(before),
    near.surround(before, added.start)
  require every block in added.start..added.end { home_in(before, block) is none }
  require is_joined(joined, added, near)
  require every other: Extent {
    after.has(other)
      == (other == joined or (before.has(other) and not joined.start <= other.start < joined.end))
  }

  require held_blocks(after) == held_blocks(before) + length_of(added)
  require every address: Int {
    data_uses(after, address) == data_uses(before, address) + uses_of(added, address)
  }

  claim is_merged(after) and differ_by(before, after, added)

  lies_between(before, added, near)
  prove after.has(joined)
}

// The bytes of a file's data blocks are as they were, so a block that hasn't moved hasn't changed.
spec fn keeps_data(before: Store, after: Store, tree: Tree) -> Bool {
  every address: Int {
    data_uses(extents_of(before.device, tree), address) == 0
      or after.device.contents(address) == before.device.contents(address)
  }
}

proof fn slots_follow_homes(before: Store, after: Store, tree: Tree) {
  spec was = extents_of(before.device, tree)
  spec now = extents_of(after.device, tree)

  require keeps_data(before, after, tree)

  claim every block: Int {
    if home_in(now, block) == home_in(was, block) {
      slot(after.device, tree, block) == slot(before.device, tree, block)
    }
  }
}

// Nothing that happens to a free block changes a file.
proof fn free_blocks_were_changed(before: Store, after: Device, tree: Tree) {
  require is_mapped(before, tree), after.is_like(before.device)
  require every address: Int {
    before.space.is_free(address) or after.agrees_at(before.device, address)
  }

  claim node_at(after, tree.root) == node_at(before.device, tree.root)
  claim below(after, tree.root) == below(before.device, tree.root)
  claim every block: Int { slot(after, tree, block) == slot(before.device, tree, block) }

  prove after.agrees_at(before.device, tree.root)

  file_is_kept(before.device, after, tree)
}

proof fn needs_no_room(store: Store, tree: Tree, span: Span, extent: Extent, part: Extent) {
  spec extents = extents_of(store.device, tree)

  require is_ordered(extents), extents.has(extent), is_part_of(part, extent)
  require span.start == part.start, part.end <= span.end, has_room(store, tree, span)

  claim has_room(store, tree, Span { start: part.end, end: span.end })
  claim every block in part.start..part.end { home_in(extents, block) == home(part, block) }
}

proof fn hole_has_room(store: Store, tree: Tree, span: Span, near: Neighbors, hole: Span) {
  spec extents = extents_of(store.device, tree)
  spec held = held_blocks(extents)
  spec per_node = extents_per_node(store.device.block_size)

  require is_mapped(store, tree), has_room(store, tree, span), near.surround(extents, span.start)
  require (near.before?.end else 0) <= span.start, span.start == hole.start < hole.end <= span.end
  require if near.after is some(after) { hole.end <= after.start }

  claim every block in hole.start..hole.end { home_in(extents, block) is none }
  claim store.space.size() > 0
  claim hole.end - hole.start + (held + hole.end - hole.start) / per_node - held / per_node
    <= store.available

  holes_past(extents, span.start, hole.end, span.end, true)
  set_aside_is_enough(store.device, tree)
}

proof fn was_filled(
  before: Store,
  after: Store,
  tree: Tree,
  span: Span,
  front: Extent,
  is_hole: Bool,
) {
  spec was = extents_of(before.device, tree)
  spec now = extents_of(after.device, tree)
  spec per_node = extents_per_node(before.device.block_size)

  require is_remapped(before, after, tree),
    keeps_size(before, after, tree),
    keeps_data(before, after, tree)
  require front.start == span.start, front.end <= span.end, has_room(before, tree, span)
  require every block: Int {
    if front.start <= block < front.end {
      (home_in(was, block) is none) == is_hole and home_in(now, block) == home(front, block)
    } else {
      home_in(now, block) == home_in(was, block)
    }
  }

  require held_blocks(now) == held_blocks(was) + if is_hole { front.end - front.start } else { 0 }
  require after.available + held_blocks(now) + held_blocks(now) / per_node
    == before.available + held_blocks(was) + held_blocks(was) / per_node

  claim has_filled(before, after, tree, span, front)

  slots_follow_homes(before, after, tree)
  holes_past(was, span.start, front.end, span.end, is_hole)
  same_holes(was, now, front.end, span.end)
}

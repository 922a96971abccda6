// Why zeroing loses the bytes of just the whole blocks, and moves none but those that were shared.

part of zeroing

// Each hole in a span is now reserved, and none of it is shared. No other block has changed its
// kind, or its address unless it was shared, or its bytes unless it's also one of the whole blocks.
spec fn is_taken_over(before: Store, after: Store, tree: Tree, span: Span, whole: Span) -> Bool {
  is_remapped(before, after, tree)
    and keeps_size(before, after, tree)
    and unshares(before, after, tree, span.start, span.end)
    and every block: Int {
      if span.start <= block < span.end and slot(before.device, tree, block) is none {
        slot(after.device, tree, block)?.kind == :reserved
      } else if not (span.start <= block < span.end and shares(before, tree, block)) {
        slot(after.device, tree, block) == slot(before.device, tree, block)
      } else if whole.start <= block < whole.end {
        slot(after.device, tree, block)?.kind == slot(before.device, tree, block)?.kind
      } else {
        is_alike(slot(after.device, tree, block), slot(before.device, tree, block))
      }
    }
}

// The written blocks from one up to another are now reserved at the same addresses, and no other
// block has changed.
spec fn is_unwritten(before: Store, after: Store, tree: Tree, start: Int, end: Int) -> Bool {
  is_remapped(before, after, tree)
    and keeps_size(before, after, tree)
    and identical(after.sharers, before.sharers)
    and every block: Int {
      spec was = home_in(extents_of(before.device, tree), block)
      if start <= block < end and was is some((address, :written)) {
        home_in(extents_of(after.device, tree), block) == (address, :reserved)
      } else {
        slot(after.device, tree, block) == slot(before.device, tree, block)
      }
    }
}

// Written blocks were swapped for reserved ones at the same addresses, and then discarded.
proof fn was_unwritten(
  before: Store,
  swapped: Store,
  after: Store,
  tree: Tree,
  part: Extent,
  reserved: Extent,
) {
  spec was = extents_of(before.device, tree)
  spec now = extents_of(swapped.device, tree)

  require is_mapped(before, tree), part.kind is :written
  require every block in part.start..part.end { not shares(before, tree, block) }
  require reserved == Extent { ..part, kind: :reserved }
  require tree.is_intact(swapped), is_reshaped(before, swapped, tree.root)
  require is_merged(now), is_swapped(was, now, part, reserved)
  require tree.stays_counted(before, swapped), identical(after.totals, swapped.totals)
  require identical(swapped.sharers, before.sharers), identical(after.sharers, before.sharers)
  require identical(after.space, swapped.space), after.available == swapped.available
  require after.device.is_like(swapped.device)
  require every address: Int {
    if occupies(part, address) {
      not after.device.stores(address)
    } else {
      after.device.agrees_at(swapped.device, address)
    }
  }

  claim is_unwritten(before, after, tree, part.start, part.end)

  prove every address: Int {
    if occupies(part, address) { has_data_at(was, address) and not before.is_shared(address) }
  } by {
    prove if occupies(part, address) {
      home_in(was, part.start + address - part.address) == (address, :written)
        and not shares(before, tree, part.start + address - part.address)
    }
  }

  prove is_mapped(swapped, tree)
  spec top = node_at(swapped.device, tree.root)
  prove after.device.agrees_at(swapped.device, tree.root)
  row_is_kept(swapped.device, after.device, top.entries, top.level)
  prove below(after.device, tree.root) == below(swapped.device, tree.root)
  prove is_mapped(after, tree)
  prove leaves_no_waste(before, after, tree)
  prove is_accounted_for(before, after, tree)
  mapping.was_unshared(before, after, tree, part, false)
  prove every block: Int {
    part.start <= block < part.end
      or slot(after.device, tree, block) == slot(before.device, tree, block)
  } by {
    if home_in(was, block) is some(place) and not part.start <= block < part.end {
      // A block outside the part can't have one of its addresses, or that would be used twice.
      homes_are_used(was, block, part.start + place.0 - part.address)
      prove not occupies(part, place.0)
    }
  }
}

// After a hole, one more part has been unwritten, unless it was reserved already.
proof fn was_unwritten_further(
  first: Store,
  before: Store,
  after: Store,
  tree: Tree,
  start: Int,
  middle: Int,
  part: Extent,
) {
  spec extents = extents_of(before.device, tree)

  require is_unwritten(first, before, tree, start, middle), start <= middle <= part.start
  require every block in middle..part.start { home_in(extents, block) is none }
  require every block in part.start..part.end { home_in(extents, block) == home(part, block) }
  require if part.kind is :written {
    is_unwritten(before, after, tree, part.start, part.end)
  } else {
    identical(after, before)
  }

  claim is_unwritten(first, after, tree, start, part.end)
}

proof fn was_zeroed(
  before: Store,
  taken: Store,
  after: Store,
  tree: Tree,
  touched: Span,
  whole: Span,
) {
  require every block in whole.start..whole.end { touched.start <= block < touched.end }
  require is_taken_over(before, taken, tree, touched, whole)
  require is_unwritten(taken, after, tree, whole.start, whole.end)
  claim is_zeroed(before, after, tree, touched, whole)
}

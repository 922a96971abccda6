// What each kind of edit does to a file's blocks. Nothing here is built into a program.

import ../extent { Extent, Span, home }
import ../store { Store }
import ../tree { Tree }
import ./extent_list { data_uses, has_data_at, held_blocks, home_in, is_merged, occupies }
import ./forest { below }
import ./layout {
  extents_of, is_alike, is_remapped, keeps_addresses, keeps_size, needed_for, shares, slot,
  unshares,
}

pub spec fn is_part_of(part: Extent, whole: Extent) -> Bool {
  whole.start <= part.start
    and part.end <= whole.end
    and part.kind == whole.kind
    and part.address - part.start == whole.address - whole.start
}

pub spec fn is_stretch(store: Store, part: Extent, is_shared: Bool) -> Bool {
  every address: Int {
    if occupies(part, address) { store.is_shared(address) == is_shared }
  }
}

// There would be room for the tree even if each of its blocks were an extent.
pub spec fn can_be_cut(store: Store, tree: Tree) -> Bool {
  extents = extents_of(store.device, tree)
  tree.is_intact(store) and is_merged(extents) and tree.has_room_for(store, held_blocks(extents))
}

// One list has all the blocks of another, and those of one more extent, however they're cut up.
pub spec fn differ_by(fewer: [Extent], more: [Extent], extra: Extent) -> Bool {
  held_blocks(more) == held_blocks(fewer) + (extra.end - extra.start)
    and (every address: Int {
      data_uses(more, address) == data_uses(fewer, address) + Int(occupies(extra, address))
    })
    and every block: Int {
      if extra.start <= block < extra.end {
        home_in(fewer, block) is none and home_in(more, block) == home(extra, block)
      } else {
        home_in(more, block) == home_in(fewer, block)
      }
    }
}

// Two lists have the same blocks, except that one extent has taken the place of another.
pub spec fn is_swapped(
  before: [Extent],
  after: [Extent],
  outgoing: Extent,
  incoming: Extent,
) -> Bool {
  held_blocks(after) == held_blocks(before)
    and (every address: Int {
      data_uses(after, address) - Int(occupies(incoming, address))
        == data_uses(before, address) - Int(occupies(outgoing, address))
        >= 0
    })
    and (every address: Int {
      if occupies(incoming, address) {
        incoming.kind is :reserved or has_data_at(after, address)
      } else {
        occupies(outgoing, address) or has_data_at(after, address) == has_data_at(before, address)
      }
    })
    and every block: Int {
      if outgoing.start <= block < outgoing.end {
        home_in(before, block) == home(outgoing, block)
          and home_in(after, block) == home(incoming, block)
      } else {
        home_in(after, block) == home_in(before, block)
      }
    }
}

// The front of a span is now in this extent, it took just the room that it needed, and no other
// block has changed.
pub spec fn has_filled(before: Store, after: Store, tree: Tree, span: Span, front: Extent) -> Bool {
  is_remapped(before, after, tree)
    and keeps_size(before, after, tree)
    and front.start == span.start
    and front.end <= span.end
    and after.available - needed_for(after, tree, front.end, span.end)
      == before.available - needed_for(before, tree, span.start, span.end)
    and unshares(before, after, tree, front.start, front.end)
    and every block: Int {
      if front.start <= block < front.end {
        home_in(extents_of(after.device, tree), block) == home(front, block)
      } else {
        slot(after.device, tree, block) == slot(before.device, tree, block)
      }
    }
}

// An extent has taken the place of shared blocks, whose bytes are still in the original's.
pub spec fn has_moved(
  before: Store,
  after: Store,
  tree: Tree,
  original: Extent,
  own: Extent,
) -> Bool {
  own.start == original.start
    and own.end == original.end
    and own.kind is :written
    and original.kind is :written
    and (every block in own.start..own.end {
      shares(before, tree, block)
        and home_in(extents_of(before.device, tree), block) == home(original, block)
    })
    and every address: Int {
      if occupies(original, address) {
        not occupies(own, address)
          and after.device.contents(address) == before.device.contents(address)
      }
    }
}

// A file alone has an extent's written blocks, which stand for the same blocks as the original's.
pub spec fn can_copy(store: Store, tree: Tree, original: Extent, own: Extent) -> Bool {
  own.start == original.start
    and own.end == original.end
    and own.kind is :written
    and every block in own.start..own.end {
      home_in(extents_of(store.device, tree), block) == home(own, block)
        and not shares(store, tree, block)
    }
}

// Those of an extent's blocks that are in a span have the original's bytes, and nothing else has
// changed.
pub spec fn has_copied(
  before: Store,
  after: Store,
  tree: Tree,
  original: Extent,
  own: Extent,
  span: Span,
) -> Bool {
  is_remapped(before, after, tree)
    and keeps_size(before, after, tree)
    and below(after.device, tree.root) == below(before.device, tree.root)
    and identical(after.sharers, before.sharers)
    and after.available == before.available
    and (every address: Int {
      occupies(own, address) or after.device.contents(address) == before.device.contents(address)
    })
    and every block: Int {
      if max(own.start, span.start) <= block < min(own.end, span.end) {
        slot(after.device, tree, block)?.bytes
          == before.device.contents(original.address + block - original.start)
      } else {
        slot(after.device, tree, block) == slot(before.device, tree, block)
      }
    }
}

// The blocks from one up to another are now a hole, and no other block has changed.
pub spec fn is_unmapped(before: Store, after: Store, tree: Tree, start: Int, end: Int) -> Bool {
  is_remapped(before, after, tree)
    and keeps_size(before, after, tree)
    and unshares(before, after, tree, start, end)
    and every block: Int {
      slot(after.device, tree, block)
        == if start <= block < end { none } else { slot(before.device, tree, block) }
    }
}

// The blocks from one up to another are no longer shared, and every block has the same bytes.
pub spec fn is_copied(before: Store, after: Store, tree: Tree, start: Int, end: Int) -> Bool {
  is_remapped(before, after, tree)
    and keeps_size(before, after, tree)
    and unshares(before, after, tree, start, end)
    and every block: Int {
      is_alike(slot(after.device, tree, block), slot(before.device, tree, block))
    }
}

// Each hole in a span is now reserved, and none of it is shared. No other block has changed its
// kind or its bytes, or its address unless it was shared.
pub spec fn is_reserved(before: Store, after: Store, tree: Tree, span: Span) -> Bool {
  is_remapped(before, after, tree)
    and keeps_size(before, after, tree)
    and unshares(before, after, tree, span.start, span.end)
    and every block: Int {
      if span.start <= block < span.end and slot(before.device, tree, block) is none {
        slot(after.device, tree, block)?.kind == :reserved
      } else if span.start <= block < span.end and shares(before, tree, block) {
        is_alike(slot(after.device, tree, block), slot(before.device, tree, block))
      } else {
        slot(after.device, tree, block) == slot(before.device, tree, block)
      }
    }
}

// The whole blocks are now a hole, and no touched block is shared. No other block has changed its
// kind or its bytes.
pub spec fn is_punched(
  before: Store,
  after: Store,
  tree: Tree,
  touched: Span,
  whole: Span,
) -> Bool {
  is_remapped(before, after, tree)
    and keeps_size(before, after, tree)
    and unshares(before, after, tree, touched.start, touched.end)
    and every block: Int {
      if whole.start <= block < whole.end {
        slot(after.device, tree, block) is none
      } else {
        is_alike(slot(after.device, tree, block), slot(before.device, tree, block))
      }
    }
}

// The whole blocks and the touched holes are now reserved, and no touched block is shared. No other
// block has changed its kind or its bytes, and only those that were shared have moved.
pub spec fn is_zeroed(before: Store, after: Store, tree: Tree, touched: Span, whole: Span) -> Bool {
  is_remapped(before, after, tree)
    and keeps_size(before, after, tree)
    and unshares(before, after, tree, touched.start, touched.end)
    and keeps_addresses(before, after, tree, touched)
    and every block: Int {
      spec was = slot(before.device, tree, block)
      if whole.start <= block < whole.end
          or (was is none and touched.start <= block < touched.end) {
        slot(after.device, tree, block)?.kind == :reserved
      } else {
        is_alike(slot(after.device, tree, block), was)
      }
    }
}

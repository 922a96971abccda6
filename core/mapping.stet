// Gives a file blocks of the device, shares them, copies them and lets go of them.

part proofs/mapping

import ./device { Device }
import ./extent { Extent, Kind, Span, block_limit, home }
import ./placement
import ./problem { Problem }
import ./room
import ./scan
import ./spec/edits {
  can_copy, differ_by, has_copied, has_filled, has_moved, is_copied, is_part_of, is_punched,
  is_reserved, is_stretch, is_swapped, is_unmapped,
}
import ./spec/extent_list {
  data_is_used, data_uses, has_data_at, held_blocks, holes_past, home_in, homes_are_used, is_merged,
  is_ordered, occupies, same_holes,
}
import ./spec/forest { below, extents_per_node, node_at, row_is_kept }
import ./spec/layout {
  extents_of, file_is_kept, has_no_more_sharers, has_room, inner_uses, is_accounted_for, is_alike,
  is_mapped, keeps_size, needed_for, needed_for_punch, set_aside, set_aside_is_enough,
  shared_between, shared_blocks, shares, slot, unshares,
}
import ./spec/sharing { same_shared, shared_adds_up, shared_past }
import ./splice
import ./store { Store }
import ./tree { Neighbors, Tree, is_reshaped }

// Fills a hole with a written extent of another file's.
pub fn share(edit store: Store, tree: Tree, extent: Extent) {
  spec before = extents_of((old store).device, tree)
  spec per_node = extents_per_node((old store).device.block_size)
  spec needed =
    (held_blocks(before) + (extent.end - extent.start)) / per_node - held_blocks(before) / per_node
  proved require is_mapped(store, tree) and extent.kind is :written and needed <= store.available
  proved require every block in extent.start..extent.end { home_in(before, block) is none }
  proved require every address: Int {
    if occupies(extent, address) {
      inner_uses(store.device, tree, address) + Int(address == tree.root) + store.free(address) == 0
    }
  }

  claim is_accounted_for(old store, store, tree) and keeps_size(old store, store, tree)
  claim store.available == (old store).available - needed
  claim differ_by(before, extents_of(store.device, tree), extent)
  claim every address: Int {
    store.sharers.at(address) == (old store).sharers.at(address) + Int(occupies(extent, address))
  }

  near = tree.neighbors(store.device, extent.start)
  store.change_held(tree.root, extent.length())
  splice.add_merged(edit store, tree, extent, near)
  store.add_sharer(extent.run())
  proof splice.data_differs_by(before, extents_of(store.device, tree), extent)
}

// Makes a hole of a range's whole blocks, and gives the file its own copy of each shared block that
// the range covers in part. The caller has to clear the range's bytes in those.
pub fn punch(edit store: Store, tree: Tree, touched: Span, whole: Span) fails Problem {
  proved require is_mapped(store, tree) and touched.start <= whole.start <= whole.end <= touched.end
  claim succeeds == (needed_for_punch(old store, tree, touched, whole) <= (old store).available)
  claim if fails problem { problem is :no_space(_) and identical(store, old store) }
  claim if succeeds { is_punched(old store, store, tree, touched, whole) }

  room.check_room_to_punch(store, tree, touched, whole)
  unmap(edit store, tree, whole)
  proof room.leaves_room_to_copy(old store, store, tree, touched, whole)
  unshare(edit store, tree, touched)
}

// Makes a span a hole, and frees those of its blocks that no other file has.
pub fn unmap(edit store: Store, tree: Tree, span: Span) {
  proved require is_mapped(store, tree) and span.start <= span.end
  claim is_unmapped(old store, store, tree, span.start, span.end)

  var rest = span
  while scan.first_overlap(store.device, tree, rest) is some(extent) {
    invariant span.start <= rest.start <= rest.end == span.end
    invariant is_unmapped(old store, store, tree, span.start, rest.start)

    front = scan.front_of(store, extent.clip(rest) else panic("the extent overlaps the span"))
    spec before = store
    let_go(edit store, tree, extent, front.part, front.is_shared)

    // Without this, the search is too long for a program that imports the package.
    proof was_unmapped_further(old store, before, store, tree, span.start, rest.start, front.part)
    rest.start = front.part.end
  }
}

// Takes a stretch of an extent out of a file, and frees it unless another file still has it.
fn let_go(edit store: Store, tree: Tree, extent: Extent, part: Extent, is_shared: Bool) {
  proved require is_mapped(store, tree) and extents_of(store.device, tree).has(extent)
  proved require is_part_of(part, extent) and is_stretch(store, part, is_shared)
  claim is_unmapped(old store, store, tree, part.start, part.end)

  splice.cut_out(edit store, tree, extent, part)
  store.change_held(tree.root, -part.length())
  if is_shared { store.remove_sharer(part.run()) } else { store.space.release(part.run()) }
  spec released = store
  proof slots_follow_homes(old store, store, tree)
  proof splice.data_differs_by(
    extents_of(store.device, tree),
    extents_of((old store).device, tree),
    part,
  )

  // A reserved run may be a terabyte long, and the volume has written none of it.
  if not is_shared and part.kind is :written { store.device.discard(part.run()) }
  proof free_blocks_were_changed(released, store.device, tree)
  proof was_unshared(old store, store, tree, part, is_shared)
}

// A stale extent's blocks still hold whatever the device had there, which must never be read.
pub data Writable { extent: Extent, is_stale: Bool }

// Makes a written extent of one or more blocks at the front of a span, for which there's room. No
// other file has them.
pub fn make_writable(edit store: Store, tree: Tree, span: Span) -> Writable {
  proved require is_mapped(store, tree) and span.start < span.end and has_room(store, tree, span)
  claim has_filled(old store, store, tree, span, result.extent) and result.extent.kind is :written
  claim every block in span.start..result.extent.end {
    spec was = slot((old store).device, tree, block)
    if result.is_stale {
      was?.kind != :written
    } else {
      is_alike(slot(store.device, tree, block), was)
    }
  }

  Front { extent, origin } = own_front(edit store, tree, span, :written)
  match origin {
    :hole => Writable { extent, is_stale: true }
    :shared(original) => {
      copy_bytes(edit store, tree, original, extent, span)
      Writable { extent, is_stale: false }
    }
    :own(_) if extent.kind is :written => Writable { extent, is_stale: false }
    :own(around) => {
      written = Extent { ..extent, kind: :written }
      splice.swap_part(edit store, tree, around, extent, written)
      proof was_filled(old store, store, tree, span, written, false, false)
      Writable { extent: written, is_stale: true }
    }
  }
}

// Copies each shared block in a span, one at a time, and leaves its holes alone.
fn unshare(edit store: Store, tree: Tree, span: Span) {
  proved require is_mapped(store, tree) and span.start <= span.end
  proved require shared_between(store, tree, span.start, span.end) <= store.available
  claim is_copied(old store, store, tree, span.start, span.end)

  if store.sharers.is_all_zeros() { return }

  var rest = span
  while scan.first_part(store.device, tree, rest) is some(part) {
    invariant span.start <= rest.start <= rest.end == span.end
    invariant is_copied(old store, store, tree, span.start, rest.start)
    invariant shared_between(store, tree, rest.start, span.end) <= store.available

    spec (before, extents) = (store.sharers, extents_of(store.device, tree))
    block = Extent { ..part, end: part.start + 1 }
    proof shared_past(before, extents, rest.start, block.start, span.end, false)
    proof shared_adds_up(before, extents, block.start, block.end, span.end)
    unshare_block(edit store, tree, block)
    proof same_shared(
      before,
      extents,
      store.sharers,
      extents_of(store.device, tree),
      block.end,
      span.end,
    )
    rest.start = block.end
  }
}

fn unshare_block(edit store: Store, tree: Tree, block: Extent) {
  spec copies = shared_between(old store, tree, block.start, block.end)
  proved require is_mapped(store, tree)
    and block.end == block.start + 1
    and copies <= store.available
  proved require home_in(extents_of(store.device, tree), block.start) == (block.address, block.kind)
  claim is_copied(old store, store, tree, block.start, block.end)
  claim store.available == (old store).available - copies

  proof holes_past(extents_of(store.device, tree), block.start, block.end, block.end, false)
  proof data_is_used(extents_of(store.device, tree), block.address, block.start)
  if block.kind is :written { _ = make_writable(edit store, tree, block.span()) }
}

// Fills each hole in a span with reserved blocks, and copies each shared block.
pub fn reserve(edit store: Store, tree: Tree, span: Span) fails Problem {
  proved require is_mapped(store, tree) and span.start <= span.end
  claim succeeds == has_room(old store, tree, span)
  claim if fails problem { problem is :no_space(_) and identical(store, old store) }
  claim if succeeds { is_reserved(old store, store, tree, span) }

  room.check_room(store, tree, span)

  var rest = span
  while rest.length() > 0 {
    invariant span.start <= rest.start <= rest.end == span.end and has_room(store, tree, rest)
    invariant is_reserved(old store, store, tree, Span { start: span.start, end: rest.start })

    Front { extent, origin } = own_front(edit store, tree, rest, :reserved)
    if origin is :shared(original) { copy_bytes(edit store, tree, original, extent, rest) }
    rest.start = extent.end
  }
}

// Some blocks at the front of a span, which the file alone now has, and what they were before.
pub data Front { extent: Extent, origin: Origin }

pub type Origin =
  | hole
  | own(Extent)     // They were already the file's own, as a part of this extent.
  | shared(Extent)  // They were here, and their bytes haven't been copied yet.

// Makes one or more blocks at the front of a span the file's own. A hole gets blocks of the given
// kind, and shared blocks are swapped for new ones.
pub fn own_front(edit store: Store, tree: Tree, span: Span, kind: Kind) -> Front {
  spec before = extents_of((old store).device, tree)
  proved require is_mapped(store, tree) and span.start < span.end and has_room(store, tree, span)
  claim has_filled(old store, store, tree, span, result.extent)
  claim match result.origin {
    :hole => result.extent.kind == kind
      and every block in span.start..result.extent.end { home_in(before, block) is none }
    :own(around) =>
      identical(store, old store) and before.has(around) and is_part_of(result.extent, around)
    :shared(original) => has_moved(old store, store, tree, original, result.extent)
  }

  near = tree.neighbors(store.device, span.start)
  if near.before is some(extent) and extent.clip(span) is some(overlap) {
    scan.Stretch { part, is_shared } = scan.front_of(store, overlap)
    if is_shared { return move_front(edit store, tree, span, extent, part) }

    proof needs_no_room(store, tree, span, extent, part)
    return Front { extent: part, origin: :own(extent) }
  }

  Front { extent: fill_hole(edit store, tree, span, kind, near), origin: :hole }
}

// Gives blocks to as much of the hole at the front of a span as one run of the device can cover.
fn fill_hole(edit store: Store, tree: Tree, span: Span, kind: Kind, near: Neighbors) -> Extent {
  spec before = extents_of((old store).device, tree)
  proved require is_mapped(store, tree) and span.start < span.end and has_room(store, tree, span)
  proved require near.surround(before, span.start) and (near.before?.end else 0) <= span.start
  claim has_filled(old store, store, tree, span, result) and result.kind == kind
  claim every block in span.start..result.end { home_in(before, block) is none }

  hole = Span { start: span.start, end: min(span.end, near.after?.start else span.end) }
  proof hole_has_room(store, tree, span, near, hole)
  run = placement.allocate(edit store, tree, span, hole.length(), near)
  added = Extent { start: hole.start, end: hole.start + run.length(), address: run.start, kind }

  store.change_held(tree.root, added.length())
  splice.add_merged(edit store, tree, added, near)
  proof splice.data_differs_by(before, extents_of(store.device, tree), added)
  proof was_filled(old store, store, tree, span, added, true, false)
  added
}

// Gives a file new blocks for as much of the shared part at the front of a span as one run of the
// device can hold.
fn move_front(edit store: Store, tree: Tree, span: Span, extent: Extent, part: Extent) -> Front {
  spec before = extents_of((old store).device, tree)
  proved require is_mapped(store, tree) and has_room(store, tree, span) and before.has(extent)
  proved require is_part_of(part, extent) and is_stretch(store, part, true)
  proved require part.start == span.start and part.end <= span.end
  claim has_filled(old store, store, tree, span, result.extent)
  claim result.origin is :shared(source)
    and has_moved(old store, store, tree, source, result.extent)

  proof copy_has_room(store, tree, span, extent, part)
  near = Neighbors {
    before: tree.neighbors(store.device, part.start - 1).before,
    after: tree.neighbors(store.device, part.start).after,
  }

  run = placement.allocate(edit store, tree, span, part.length(), near)
  original = Extent { ..part, end: part.start + run.length() }
  own = Extent { ..original, address: run.start }
  spec allocated = store
  splice.swap_part(edit store, tree, extent, original, own)
  spec swapped = store
  store.remove_sharer(original.run())
  proof was_moved(old store, allocated, swapped, store, tree, original, own)
  proof was_filled(old store, store, tree, span, own, false, true)
  Front { extent: own, origin: :shared(original) }
}

// Copies the bytes of those of an extent's blocks that are in a span, from where they were before.
pub fn copy_bytes(edit store: Store, tree: Tree, original: Extent, own: Extent, span: Span) {
  proved require is_mapped(store, tree) and can_copy(store, tree, original, own)
  claim has_copied(old store, store, tree, original, own, span)

  if original.clip(span) is some(part) {
    store.device.copy_run(part.run(), own.address_of(part.start))
  }

  proof was_copied(old store, store, tree, original, own, span)
}

// Gives a file blocks of the device, shares them, copies them and lets go of them.

part proofs/mapping

import ./device { Device }
import ./extent { Extent, Kind, Span, home, no_blocks }
import ./node
import ./placement
import ./problem { Problem }
import ./room
import ./scan
import ./spec/edits {
  differ_by, has_filled, is_copied, is_part_of, is_reserved, is_stretch, is_swapped, is_unmapped,
  is_unwritten,
}
import ./spec/extent_list {
  data_is_used, data_uses, has_data_at, held_blocks, holes_past, home_in, homes_are_used, is_merged,
  is_ordered, occupies, ordered_extents_are_apart, same_holes,
}
import ./spec/forest { below, extents_per_node, node_at, row_is_kept }
import ./spec/layout {
  extents_of, file_is_kept, has_no_more_sharers, has_room, inner_uses, is_accounted_for, is_alike,
  is_mapped, keeps_size, leaves_no_waste, needed_for, set_aside, set_aside_is_enough,
  shared_between, shared_blocks, shares, slot, unshares,
}
import ./spec/sharing { same_shared, shared_adds_up, shared_past }
import ./splice
import ./store { Store }
import ./tree { Neighbors, Tree, is_reshaped }

// Fills a hole with a written extent of another file's.
pub fn share(edit store: Store, tree: Tree, extent: Extent) {
  spec before = extents_of((old store).device, tree)
  spec per_node = extents_per_node((old store).device.block_size)
  spec needed =
    (held_blocks(before) + (extent.end - extent.start)) / per_node - held_blocks(before) / per_node
  proved require is_mapped(store, tree) and extent.kind is :written and needed <= store.available
  proved require every block in extent.start..extent.end { home_in(before, block) is none }
  proved require every address: Int {
    if occupies(extent, address) {
      inner_uses(store.device, tree, address) + Int(address == tree.root) + store.free(address) == 0
    }
  }

  claim is_accounted_for(old store, store, tree) and keeps_size(old store, store, tree)
  claim store.available == (old store).available - needed
  claim differ_by(before, extents_of(store.device, tree), extent)
  claim every address: Int {
    store.sharers.at(address) == (old store).sharers.at(address) + Int(occupies(extent, address))
  }

  near = tree.neighbors(store.device, extent.start)
  change_held(edit store, tree, extent.length())
  splice.add_merged(edit store, tree, extent, near)
  store.sharers.add(extent.run(), 1)
  store.refund(extent.length())
  proof splice.data_differs_by(before, extents_of(store.device, tree), extent)
}

// Makes a span a hole, and frees those of its blocks that no other file has.
pub fn unmap(edit store: Store, tree: Tree, span: Span) {
  proved require is_mapped(store, tree) and span.start <= span.end
  claim is_unmapped(old store, store, tree, span.start, span.end)

  var rest = span
  while scan.first_overlap(store.device, tree, rest) is some(extent) {
    invariant span.start <= rest.start <= rest.end == span.end
    invariant is_unmapped(old store, store, tree, span.start, rest.start)

    front = scan.front_of(store, extent.clip(rest) else panic("the extent overlaps the span"))
    spec before = store
    let_go(edit store, tree, extent, front.part, front.is_shared)

    // Without this, the search is too long for a program that imports the package.
    proof was_unmapped_further(old store, before, store, tree, span.start, rest.start, front.part)
    rest.start = front.part.end
  }
}

// Takes a stretch of an extent out of a file, and frees it unless another file still has it.
fn let_go(edit store: Store, tree: Tree, extent: Extent, part: Extent, is_shared: Bool) {
  proved require is_mapped(store, tree) and extents_of(store.device, tree).has(extent)
  proved require is_part_of(part, extent) and is_stretch(store, part, is_shared)
  claim is_unmapped(old store, store, tree, part.start, part.end)

  splice.cut_out(edit store, tree, extent, part)
  change_held(edit store, tree, -part.length())
  if is_shared {
    store.sharers.add(part.run(), -1)
    store.refund(-part.length())
  } else {
    store.space.release(part.run())
  }

  spec released = store
  proof slots_follow_homes(old store, store, tree)
  proof splice.data_differs_by(
    extents_of(store.device, tree),
    extents_of((old store).device, tree),
    part,
  )

  // A reserved run may be a terabyte long, and the volume has written none of it.
  if not is_shared and part.kind is :written { store.device.discard(part.run()) }
  proof free_blocks_were_changed(released, store.device, tree)
  proof was_unshared(old store, store, tree, part, is_shared)
}

// A stale extent's blocks still hold whatever the device had there, which must never be read.
pub data Writable { extent: Extent, is_stale: Bool }

// Makes a written extent of one or more blocks at the front of a span, for which there's room. No
// other file has them.
pub fn make_writable(edit store: Store, tree: Tree, span: Span) -> Writable {
  proved require is_mapped(store, tree) and span.start < span.end and has_room(store, tree, span)
  claim has_filled(old store, store, tree, span, result.extent) and result.extent.kind is :written
  claim every block in span.start..result.extent.end {
    spec was = slot((old store).device, tree, block)
    if result.is_stale {
      was?.kind != :written
    } else {
      is_alike(slot(store.device, tree, block), was)
    }
  }

  near = tree.neighbors(store.device, span.start)
  if near.before is some(extent) and extent.clip(span) is some(overlap) {
    scan.Stretch { part, is_shared } = scan.front_of(store, overlap)
    if is_shared {
      return Writable { extent: copy_front(edit store, tree, span, extent, part), is_stale: false }
    }

    proof needs_no_room(store, tree, span, extent, part)
    if part.kind is :written { return Writable { extent: part, is_stale: false } }

    written = Extent { ..part, kind: :written }
    splice.swap_part(edit store, tree, extent, part, written)
    proof was_filled(old store, store, tree, span, written, false, false)
    return Writable { extent: written, is_stale: true }
  }

  Writable { extent: fill_hole(edit store, tree, span, :written, near), is_stale: true }
}

// Copies each shared block in a span, one at a time, and leaves its holes alone.
pub fn unshare(edit store: Store, tree: Tree, span: Span) {
  proved require is_mapped(store, tree) and span.start <= span.end
  proved require shared_between(store, tree, span.start, span.end) <= store.available
  claim is_copied(old store, store, tree, span.start, span.end)

  if store.sharers.is_all_zeros() { return }

  var rest = span
  while scan.first_part(store.device, tree, rest) is some(part) {
    invariant span.start <= rest.start <= rest.end == span.end
    invariant is_copied(old store, store, tree, span.start, rest.start)
    invariant shared_between(store, tree, rest.start, span.end) <= store.available

    spec (before, extents) = (store.sharers, extents_of(store.device, tree))
    block = Extent { ..part, end: part.start + 1 }
    proof shared_past(before, extents, rest.start, block.start, span.end, false)
    proof shared_adds_up(before, extents, block.start, block.end, span.end)
    unshare_block(edit store, tree, block)
    proof same_shared(
      before,
      extents,
      store.sharers,
      extents_of(store.device, tree),
      block.end,
      span.end,
    )
    rest.start = block.end
  }
}

fn unshare_block(edit store: Store, tree: Tree, block: Extent) {
  spec copies = shared_between(old store, tree, block.start, block.end)
  proved require is_mapped(store, tree)
    and block.end == block.start + 1
    and copies <= store.available
  proved require home_in(extents_of(store.device, tree), block.start) == (block.address, block.kind)
  claim is_copied(old store, store, tree, block.start, block.end)
  claim store.available == (old store).available - copies

  proof holes_past(extents_of(store.device, tree), block.start, block.end, block.end, false)
  proof data_is_used(extents_of(store.device, tree), block.address, block.start)
  if block.kind is :written { _ = make_writable(edit store, tree, block.span()) }
}

// Fills each hole in a span with reserved blocks, and copies each shared block. The caller is
// about to unwrite the `wiped` blocks, so any of those that's shared moves without its bytes.
pub fn reserve(edit store: Store, tree: Tree, span: Span, wiped: Span = no_blocks) fails Problem {
  proved require is_mapped(store, tree) and span.start <= span.end
  claim succeeds == has_room(old store, tree, span)
  claim if fails problem { problem is :no_space(_) and identical(store, old store) }
  claim if succeeds { is_reserved(old store, store, tree, span, wiped) }

  room.check_room(store, tree, span)

  var rest = span
  while rest.length() > 0 {
    invariant span.start <= rest.start <= rest.end == span.end and has_room(store, tree, rest)
    invariant is_reserved(
      old store,
      store,
      tree,
      Span { start: span.start, end: rest.start },
      wiped,
    )

    near = tree.neighbors(store.device, rest.start)
    proof ordered_extents_are_apart(extents_of(store.device, tree))
    if near.before is some(extent) and extent.clip(rest) is some(overlap) {
      scan.Stretch { part, is_shared } = scan.front_of(store, overlap)
      proof if not is_shared { needs_no_room(store, tree, rest, extent, part) }
      rest.start = if is_shared {
        copy_front(edit store, tree, rest, extent, part, wiped).end
      } else {
        part.end
      }
    } else {
      rest.start = fill_hole(edit store, tree, rest, :reserved, near).end
    }
  }
}

// Turns the written blocks in a span, none of which is shared, into reserved ones where they lie.
pub fn unwrite(edit store: Store, tree: Tree, span: Span) {
  proved require is_mapped(store, tree) and span.start <= span.end
  proved require every block in span.start..span.end { not shares(store, tree, block) }
  claim is_unwritten(old store, store, tree, span.start, span.end)

  var rest = span
  while scan.first_overlap(store.device, tree, rest) is some(extent) {
    invariant span.start <= rest.start <= rest.end == span.end
    invariant is_unwritten(old store, store, tree, span.start, rest.start)

    part = extent.clip(rest) else panic("the extent overlaps the span")
    spec before = store
    prove every block in part.start..part.end { not shares(store, tree, block) }
    prove every block in part.start..part.end {
      home_in(extents_of(store.device, tree), block) == home(part, block)
    }

    if part.kind is :written { unwrite_part(edit store, tree, extent, part) }
    proof was_unwritten_further(old store, before, store, tree, span.start, rest.start, part)
    rest.start = part.end
  }
}

fn unwrite_part(edit store: Store, tree: Tree, extent: Extent, part: Extent) {
  proved require is_mapped(store, tree) and extents_of(store.device, tree).has(extent)
  proved require is_part_of(part, extent) and part.kind is :written
  proved require every block in part.start..part.end { not shares(store, tree, block) }
  claim is_unwritten(old store, store, tree, part.start, part.end)

  reserved = Extent { ..part, kind: :reserved }
  splice.swap_part(edit store, tree, extent, part, reserved)
  spec swapped = store
  store.device.discard(part.run())
  proof was_unwritten(old store, swapped, store, tree, part, reserved)
}

// Gives blocks to as much of the hole at the front of a span as one run of the device can cover.
fn fill_hole(edit store: Store, tree: Tree, span: Span, kind: Kind, near: Neighbors) -> Extent {
  spec before = extents_of((old store).device, tree)
  proved require is_mapped(store, tree) and span.start < span.end and has_room(store, tree, span)
  proved require near.surround(before, span.start) and (near.before?.end else 0) <= span.start
  claim has_filled(old store, store, tree, span, result) and result.kind == kind
  claim every block in span.start..result.end { home_in(before, block) is none }

  hole = Span { start: span.start, end: min(span.end, near.after?.start else span.end) }
  proof hole_has_room(store, tree, span, near, hole)
  run = placement.allocate(edit store, tree, span, hole.length(), near)
  added = Extent { start: hole.start, end: hole.start + run.length(), address: run.start, kind }

  change_held(edit store, tree, added.length())
  splice.add_merged(edit store, tree, added, near)
  proof splice.data_differs_by(before, extents_of(store.device, tree), added)
  proof was_filled(old store, store, tree, span, added, true, false)
  added
}

// Gives a file its own copy of as much of the shared part at the front of a span as one run of the
// device can hold. The bytes of the `wiped` blocks are left behind.
fn copy_front(
  edit store: Store,
  tree: Tree,
  span: Span,
  extent: Extent,
  part: Extent,
  wiped: Span = no_blocks,
) -> Extent {
  spec before = extents_of((old store).device, tree)
  proved require is_mapped(store, tree) and has_room(store, tree, span) and before.has(extent)
  proved require is_part_of(part, extent) and is_stretch(store, part, true)
  proved require part.start == span.start and part.end <= span.end
  claim has_filled(old store, store, tree, span, result) and result.kind is :written
  claim every block in span.start..result.end {
    shares(old store, tree, block) and slot((old store).device, tree, block)?.kind == :written
  }

  claim every block in span.start..result.end {
    wiped.start <= block < wiped.end
      or is_alike(slot(store.device, tree, block), slot((old store).device, tree, block))
  }

  proof copy_has_room(store, tree, span, extent, part)
  near = Neighbors {
    before: tree.neighbors(store.device, part.start - 1).before,
    after: tree.neighbors(store.device, part.start).after,
  }

  run = placement.allocate(edit store, tree, span, part.length(), near)
  original = Extent { ..part, end: part.start + run.length() }
  own = Extent { ..original, address: run.start }
  spec allocated = store
  splice.swap_part(edit store, tree, extent, original, own)
  spec swapped = store
  store.sharers.add(original.run(), -1)
  store.refund(-original.length())
  spec moved = store
  skipped = original.clip(wiped)?.run() else no_blocks

  // The device is told the wiped blocks by their addresses.
  prove every address in original.address..original.address + original.length() {
    (skipped.start <= address < skipped.end)
      == (wiped.start <= original.start + address - original.address < wiped.end)
  }

  store.device.copy_run(original.run(), own.address, skipped)
  proof was_moved(old store, allocated, swapped, moved, tree, original, own)
  proof was_filled(old store, moved, tree, span, own, false, true)
  proof was_copied(old store, moved, store, tree, span, original, own, wiped)
  own
}

// Records that a file has gained or lost blocks.
fn change_held(edit store: Store, tree: Tree, gain: Int) {
  spec was = node_at((old store).device, tree.root)
  spec per_node = extents_per_node((old store).device.block_size)
  proved require below(store.device, tree.root).uses(tree.root) == 0
  claim store.device.differs_only_at((old store).device, [tree.root])
  claim below(store.device, tree.root) == below((old store).device, tree.root)
  claim node_at(store.device, tree.root) == node.Node { ..was, held_blocks: was.held_blocks + gain }
  claim store.available + gain + (was.held_blocks + gain) / per_node
    == (old store).available + was.held_blocks / per_node

  edit root = store.device.edit_block(tree.root)
  held = node.held_blocks(root)
  node.set_held_blocks(edit root, held + gain)
  store.recharge(held, held + gain)
  proof row_is_kept((old store).device, store.device, was.entries, was.level)
}

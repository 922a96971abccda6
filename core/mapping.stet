// Gives device blocks to a file's blocks, and keeps its extents merged.

import ./device { Device }
import ./extent { Extent, Kind, Span }
import ./node
import ./problem { Problem, Shortage }
import ./store { Store }
import ./tree { Neighbors, Tree }

// Fails unless there's room to fill every hole in the span.
pub fn check_room(store: Store, tree: Tree, span: Span) fails Problem {
  held = node.held_blocks(store.device.block(tree.root))

  // There's usually room even if it's all a hole, and then the tree needn't be searched.
  if store.cost(held, held + span.length()) <= store.available { return }

  needed = store.cost(held, held + count_holes(store.device, tree, span))
  if needed > store.available {
    fail :no_space(Shortage { needed, available: store.available })
  }
}

fn count_holes(device: Device, tree: Tree, span: Span) -> Int {
  var holes = span.length(), rest = span
  while first_part(device, tree, rest) is some(part) {
    holes -= part.length()
    rest.start = part.end
  }

  holes
}

// Returns the first extent that overlaps the span, clipped to it.
pub fn first_part(device: Device, tree: Tree, span: Span) -> Extent? {
  first_overlap(device, tree, span)?.clip(span)
}

fn first_overlap(device: Device, tree: Tree, span: Span) -> Extent? {
  if span.length() == 0 { return none }
  near = tree.neighbors(device, span.start)
  if near.before is some(before) and before.end > span.start { return before }
  if near.after is some(after) and after.start < span.end { after } else { none }
}

// Makes a span a hole, and frees the blocks that it had.
pub fn unmap(edit store: Store, tree: Tree, span: Span) {
  var rest = span
  while first_overlap(store.device, tree, rest) is some(extent) {
    part = extent.clip(rest) else panic("the extent overlaps the span")
    cut_out(edit store, tree, extent, part.span())
    store.space.release(part.run())
    change_held(edit store, tree, -part.length())
    rest.start = part.end
  }
}

// Replaces an extent with whatever lies on each side of a part of it.
fn cut_out(edit store: Store, tree: Tree, extent: Extent, part: Span) {
  head = extent.clip(Span { start: extent.start, end: part.start })
  tail = extent.clip(Span { start: part.end, end: extent.end })
  if (head else tail) is some(kept) {
    tree.replace(edit store, extent, kept)
  } else {
    tree.remove(edit store, extent)
  }

  if head is not none and tail is some(second) { tree.insert(edit store, second) }
}

// A stale extent's blocks still hold whatever the device had there, which must never be read.
pub data Writable { extent: Extent, is_stale: Bool }

// Makes a written extent of one or more blocks at the front of a span, for which there's room.
pub fn make_writable(edit store: Store, tree: Tree, span: Span) -> Writable {
  near = tree.neighbors(store.device, span.start)
  if near.before is some(extent) and extent.clip(span) is some(part) {
    if part.kind is :written { return Writable { extent: part, is_stale: false } }

    written = Extent { ..part, kind: :written }
    cut_out(edit store, tree, extent, part.span())
    add_merged(edit store, tree, written, tree.neighbors(store.device, written.start))
    return Writable { extent: written, is_stale: true }
  }

  Writable { extent: fill_hole(edit store, tree, span, :written, near), is_stale: true }
}

// Fills each hole in a span with reserved blocks.
pub fn reserve(edit store: Store, tree: Tree, span: Span) fails Problem {
  check_room(store, tree, span)

  var rest = span
  while rest.length() > 0 {
    near = tree.neighbors(store.device, rest.start)
    part = near.before?.clip(rest) else fill_hole(edit store, tree, rest, :reserved, near)
    rest.start = part.end
  }
}

// Gives blocks to as much of the hole at the front of a span as one run of the device can cover.
fn fill_hole(edit store: Store, tree: Tree, span: Span, kind: Kind, near: Neighbors) -> Extent {
  hole = Span { start: span.start, end: min(span.end, near.after?.start else span.end) }
  run = allocate(edit store, hole, near)
  added = Extent { start: hole.start, end: hole.start + run.length(), address: run.start, kind }

  change_held(edit store, tree, added.length())
  add_merged(edit store, tree, added, near)
  added
}

// Prefers the blocks that would let the hole merge with a neighbor.
fn allocate(edit store: Store, hole: Span, near: Neighbors) -> Span {
  if near.before is some(before) and before.end == hole.start {
    if store.space.take_at(before.run().end, hole.length()) is some(run) { return run }
  }

  if near.after is some(after) and after.start == hole.end and after.address >= hole.length() {
    run = Span { start: after.address - hole.length(), end: after.address }
    if store.space.take_exact(run) { return run }
  }

  store.space.take_best_fit(hole.length()) else panic("the caller checked that there's room")
}

// Puts an extent in the hole between two neighbors, merged with each of them if it can be.
fn add_merged(edit store: Store, tree: Tree, added: Extent, near: Neighbors) {
  if near.before is some(before) and before.merge(added) is some(joined) {
    if near.after is some(after) and joined.merge(after) is some(all_three) {
      tree.remove(edit store, after)
      tree.replace(edit store, before, all_three)
    } else {
      tree.replace(edit store, before, joined)
    }
  } else if near.after is some(after) and added.merge(after) is some(joined) {
    tree.replace(edit store, after, joined)
  } else {
    tree.insert(edit store, added)
  }
}

// Records that a file has gained or lost blocks.
fn change_held(edit store: Store, tree: Tree, gain: Int) {
  edit root = store.device.edit_block(tree.root)
  held = node.held_blocks(root)
  node.set_held_blocks(edit root, held + gain)
  store.recharge(held, held + gain)
}

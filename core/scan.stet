// Finds and counts what a file has in a span of its blocks. Nothing here changes the file.

import ./device { Device }
import ./extent { Extent, Span, home }
import ./spec/edits { is_part_of, is_stretch }
import ./spec/extent_list { holes, holes_past, home_in }
import ./spec/layout { extents_of, shared_between }
import ./spec/sharing { shared_in_part }
import ./store { Store }
import ./tree { Tree }

// Returns the first extent that overlaps the span, clipped to it.
pub fn first_part(device: Device, tree: Tree, span: Span) -> Extent? {
  spec extents = extents_of(device, tree)
  proved require tree.is_sound(device) and span.start <= span.end
  claim every block in span.start..(result?.start else span.end) { home_in(extents, block) is none }
  claim if result is some(part) {
    span.start <= part.start
      and part.end <= span.end
      and every block in part.start..part.end { home_in(extents, block) == home(part, block) }
  }

  first_overlap(device, tree, span)?.clip(span)
}

pub fn first_overlap(device: Device, tree: Tree, span: Span) -> Extent? {
  spec extents = extents_of(device, tree)
  proved require tree.is_sound(device) and span.start <= span.end
  claim every block in span.start..(result?.start else span.end) { home_in(extents, block) is none }
  claim if result is some(extent) {
    extents.has(extent) and max(extent.start, span.start) < min(extent.end, span.end)
  }

  if span.length() == 0 { return none }
  near = tree.neighbors(device, span.start)
  if near.before is some(before) and before.end > span.start { return before }
  if near.after is some(after) and after.start < span.end { after } else { none }
}

// Some of an extent's blocks, which are either all shared or all the file's own.
pub data Stretch { part: Extent, is_shared: Bool }

// Returns the longest stretch at the front of an extent.
pub fn front_of(store: Store, extent: Extent) -> Stretch {
  claim is_part_of(result.part, extent) and result.part.start == extent.start
  claim is_stretch(store, result.part, result.is_shared)

  if store.sharers.is_all_zeros() { return Stretch { part: extent, is_shared: false } }

  own_end = store.sharers.skip(extent.run(), 0, false)
  is_shared = own_end == extent.address
  end = if is_shared { store.sharers.skip(extent.run(), 0, true) } else { own_end }
  Stretch { part: Extent { ..extent, end: extent.start + (end - extent.address) }, is_shared }
}

pub fn count_holes(device: Device, tree: Tree, span: Span) -> Int {
  spec extents = extents_of(device, tree)
  proved require tree.is_sound(device) and span.start <= span.end
  claim result == holes(extents, span.start, span.end)

  var total = span.length(), rest = span
  while first_part(device, tree, rest) is some(part) {
    invariant holes(extents, span.start, span.end)
      == total - rest.length() + holes(extents, rest.start, span.end)

    proof holes_past(extents, rest.start, part.start, span.end, true)
    total -= part.length()
    rest.start = part.end
  }

  total
}

pub fn count_shared(store: Store, tree: Tree, span: Span) -> Int {
  spec extents = extents_of(store.device, tree)
  proved require tree.is_sound(store.device) and span.start <= span.end
  claim result == shared_between(store, tree, span.start, span.end)

  if store.sharers.is_all_zeros() { return 0 }

  var total = 0, rest = span
  while first_part(store.device, tree, rest) is some(part) {
    invariant shared_between(store, tree, span.start, span.end)
      == total + shared_between(store, tree, rest.start, span.end)

    proof shared_in_part(store.sharers, extents, part, part.start, span.end)
    total += store.sharers.count_nonzero(part.run())
    rest.start = part.end
  }

  total
}

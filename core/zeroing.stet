// Turns a file's blocks into reserved ones, so that they read as zeros and keep their space.

part proofs/zeroing

import ./extent { Extent, Span, home }
import ./mapping
import ./problem { Problem }
import ./room
import ./scan
import ./spec/edits { is_part_of, is_swapped, is_zeroed }
import ./spec/extent_list { has_data_at, home_in, homes_are_used, is_merged, occupies }
import ./spec/forest { below, node_at, row_is_kept }
import ./spec/layout {
  extents_of, has_room, is_accounted_for, is_alike, is_mapped, is_remapped, keeps_size,
  leaves_no_waste, shares, slot, unshares,
}
import ./splice
import ./store { Store }
import ./tree { Tree, is_reshaped }

// Reserves a range's whole blocks and the holes that it touches, and gives the file its own copy of
// each shared block that it covers in part. The caller has to clear the range's bytes in those.
pub fn zero(edit store: Store, tree: Tree, touched: Span, whole: Span) fails Problem {
  proved require is_mapped(store, tree)
    and touched.start <= touched.end
    and whole.start <= whole.end
  proved require every block in whole.start..whole.end { touched.start <= block < touched.end }
  claim succeeds == has_room(old store, tree, touched)
  claim if fails problem { problem is :no_space(_) and identical(store, old store) }
  claim if succeeds { is_zeroed(old store, store, tree, touched, whole) }

  room.check_room(store, tree, touched)
  take_over(edit store, tree, touched, whole)
  spec taken = store
  unwrite(edit store, tree, whole)
  proof was_zeroed(old store, taken, store, tree, touched, whole)
}

// Takes the same blocks as a reservation does, but only copies the bytes at the range's two ends.
// Nothing is unwritten yet, since that can add nodes to the tree, and so change which blocks are
// free.
fn take_over(edit store: Store, tree: Tree, touched: Span, whole: Span) {
  proved require is_mapped(store, tree)
    and touched.start <= touched.end
    and whole.start <= whole.end
  proved require has_room(store, tree, touched)
  claim is_taken_over(old store, store, tree, touched, whole)

  var rest = touched
  while rest.length() > 0 {
    invariant touched.start <= rest.start <= rest.end == touched.end and has_room(store, tree, rest)
    invariant is_taken_over(
      old store,
      store,
      tree,
      Span { start: touched.start, end: rest.start },
      whole,
    )

    rest.start = take_front(edit store, tree, rest, whole)
  }
}

// Takes over one or more blocks at the front of a span, and returns the block after them.
fn take_front(edit store: Store, tree: Tree, span: Span, whole: Span) -> Size {
  proved require is_mapped(store, tree) and span.start < span.end and has_room(store, tree, span)
  proved require whole.start <= whole.end
  claim span.start < result <= span.end
    and has_room(store, tree, Span { start: result, end: span.end })
  claim is_taken_over(old store, store, tree, Span { start: span.start, end: result }, whole)

  mapping.Front { extent, origin } = mapping.own_front(edit store, tree, span, :reserved)
  if origin is :shared(original) {
    head = Span { start: span.start, end: whole.start }
    tail = Span { start: whole.end, end: span.end }
    mapping.copy_bytes(edit store, tree, original, extent, head)
    mapping.copy_bytes(edit store, tree, original, extent, tail)
  }

  extent.end
}

// Turns the written blocks in a span, none of which is shared, into reserved ones where they lie.
fn unwrite(edit store: Store, tree: Tree, span: Span) {
  proved require is_mapped(store, tree) and span.start <= span.end
  proved require every block in span.start..span.end { not shares(store, tree, block) }
  claim is_unwritten(old store, store, tree, span.start, span.end)

  var rest = span
  while scan.first_overlap(store.device, tree, rest) is some(extent) {
    invariant span.start <= rest.start <= rest.end == span.end
    invariant is_unwritten(old store, store, tree, span.start, rest.start)

    part = extent.clip(rest) else panic("the extent overlaps the span")
    spec before = store
    prove every block in part.start..part.end { not shares(store, tree, block) }
    prove every block in part.start..part.end {
      home_in(extents_of(store.device, tree), block) == home(part, block)
    }

    if part.kind is :written { unwrite_part(edit store, tree, extent, part) }
    proof was_unwritten_further(old store, before, store, tree, span.start, rest.start, part)
    rest.start = part.end
  }
}

fn unwrite_part(edit store: Store, tree: Tree, extent: Extent, part: Extent) {
  proved require is_mapped(store, tree) and extents_of(store.device, tree).has(extent)
  proved require is_part_of(part, extent) and part.kind is :written
  proved require every block in part.start..part.end { not shares(store, tree, block) }
  claim is_unwritten(old store, store, tree, part.start, part.end)

  reserved = Extent { ..part, kind: :reserved }
  splice.swap_part(edit store, tree, extent, part, reserved)
  spec swapped = store
  store.device.discard(part.run())
  proof was_unwritten(old store, swapped, store, tree, part, reserved)
}

// Chooses which free blocks a file gets, by the rules in NOTES.md.

import ./extent { Extent, Span }
import ./scan
import ./store { Store }
import ./tree { Neighbors, Tree }

// Takes blocks for the front of a span, up to a limit. It prefers those that would let them merge
// with a neighbor.
pub fn allocate(edit store: Store, tree: Tree, span: Span, limit: Size, near: Neighbors) -> Span {
  proved require tree.is_sound(store.device) and 0 < limit <= span.length()
  proved require store.space.size() > 0
  claim store.space.has_lost((old store).space, result) and result.length() <= limit

  if near.before is some(before) and before.end == span.start {
    if store.space.take_at(before.run().end, limit) is some(run) { return run }
  }

  // Any holes and shared blocks that come next will follow these, so the place is chosen for them
  // all. Once they're too many for any run, it doesn't matter how many more there are.
  front_end = span.start + limit
  horizon = min(span.end, front_end + store.space.longest_run())
  end = first_own_block(store, tree, Span { start: front_end, end: horizon })
  next = if end == front_end { near.after } else { tree.neighbors(store.device, end - 1).after }
  address = place_for(store, Span { start: span.start, end }, next)
  store.space.take_at(address, limit) else panic("the place is free")
}

// Returns where a gap should begin on the device, if it can't follow the extent before it.
fn place_for(store: Store, gap: Span, next: Extent?) -> Size {
  if next is some(after) and after.start == gap.end and after.address >= gap.length() {
    address = after.address - gap.length()
    if store.space.run_at(address) is some(run) and run.end >= after.address { return address }
  }

  store.space.best_fit(gap.length())?.start else panic("the caller checked that there's room")
}

// Returns the first block of a span that the file alone has, or else the span's end.
fn first_own_block(store: Store, tree: Tree, span: Span) -> Size {
  proved require tree.is_sound(store.device) and span.start <= span.end
  claim span.start <= result <= span.end

  var rest = span
  while scan.first_part(store.device, tree, rest) is some(part) {
    front = scan.front_of(store, part)
    if not front.is_shared { return part.start }
    rest.start = front.part.end
  }

  span.end
}

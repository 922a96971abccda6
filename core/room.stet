// Checks that there's room for an edit. A call does that before it changes anything, and can't be
// refused afterward.

part proofs/room

import ./extent { Span, block_limit }
import ./problem { Problem }
import ./scan
import ./spec/edits { is_unmapped }
import ./spec/extent_list {
  held_blocks, held_is_counted, holes, holes_add_up, holes_past, same_holes,
}
import ./spec/layout {
  charged_for, extents_of, has_room, is_mapped, needed_for, needed_for_punch, shared_between,
}
import ./spec/sharing { same_shared, shared_adds_up, shared_past }
import ./store { Store }
import ./tree { Tree }

// Fails unless there's room to fill every hole in the span, and to copy every shared block.
pub fn check_room(store: Store, tree: Tree, span: Span) fails Problem {
  proved require is_mapped(store, tree) and span.start <= span.end
  claim succeeds == has_room(store, tree, span)
  claim if fails problem {
    problem is :no_space(shortage)
      and shortage.needed == needed_for(store, tree, span.start, span.end)
      and shortage.available == store.available
  }

  held = store.held_by(tree.root)

  // There's usually room even if it's all a hole, and then the tree needn't be searched.
  if store.cost(held, held + span.length()) <= store.available { return }

  filling = store.cost(held, held + scan.count_holes(store.device, tree, span))
  store.check_available(filling + scan.count_shared(store, tree, span))
}

// Fails unless there's room to copy the shared blocks at the ends of a punch, once the whole blocks
// between them have gone.
pub fn check_room_to_punch(store: Store, tree: Tree, touched: Span, whole: Span) fails Problem {
  spec needed = needed_for_punch(store, tree, touched, whole)
  proved require is_mapped(store, tree) and touched.start <= whole.start <= whole.end <= touched.end
  claim succeeds == (needed <= store.available)
  claim if fails problem {
    problem is :no_space(shortage)
      and shortage.needed == needed
      and shortage.available == store.available
  }

  spec extents = extents_of(store.device, tree)
  proof shared_adds_up(store.sharers, extents, touched.start, whole.start, touched.end)
  proof shared_adds_up(store.sharers, extents, whole.start, whole.end, touched.end)
  copies = scan.count_shared(store, tree, Span { start: touched.start, end: whole.start })
    + scan.count_shared(store, tree, Span { start: whole.end, end: touched.end })
  if copies <= store.available { return }

  held = store.held_by(tree.root)
  kept = held - (whole.length() - scan.count_holes(store.device, tree, whole))
  given_back = store.cost(kept, held) - scan.count_shared(store, tree, whole)
  store.check_available(copies - given_back)
}

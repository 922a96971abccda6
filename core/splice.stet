// Cuts blocks out of a file's extents and puts others in, leaving no two extents that could merge.
// It only changes the tree, so the caller has to account for the blocks that come and go.

part proofs/splice

import ./extent { Extent, Span }
import ./spec/edits { can_be_cut, differ_by, is_part_of, is_swapped }
import ./spec/extent_list {
  data_uses, has_data_at, held_blocks, home_in, is_merged, is_ordered, no_extent_is_empty, occupies,
  ordered_extents_are_apart,
}
import ./spec/layout { extents_of }
import ./store { Store }
import ./tree { Neighbors, Tree, is_reshaped }

// Replaces an extent with whatever lies on each side of a part of it.
pub fn cut_out(edit store: Store, tree: Tree, extent: Extent, part: Extent) {
  spec before = extents_of((old store).device, tree)
  proved require can_be_cut(store, tree) and before.has(extent) and is_part_of(part, extent)
  claim tree.is_intact(store) and is_reshaped(old store, store, tree.root)
  claim tree.stays_counted(old store, store)
  claim is_merged(extents_of(store.device, tree))
  claim differ_by(extents_of(store.device, tree), before, part)

  proof ordered_extents_are_apart(before)
  proof no_extent_is_empty(before)
  head = extent.clip(Span { start: extent.start, end: part.start })
  tail = extent.clip(Span { start: part.end, end: extent.end })

  // Saying this once saves the prover from working it out on each path.
  prove lie_around(head, part, tail, extent)
  if (head else tail) is some(kept) {
    tree.replace(edit store, extent, kept)
  } else {
    tree.remove(edit store, extent)
  }

  // Without this, a program that imports the package can't add up the two changes.
  spec cut = extents_of(store.device, tree)
  prove held_blocks(cut) + length_of(extent) == held_blocks(before) + length_of(head else tail)
  if head is not none and tail is some(second) {
    proof no_extent_is_empty(cut)
    tree.insert(edit store, second)
  }

  proof was_cut(before, extents_of(store.device, tree), extent, part, head, tail)
}

// Puts an extent in the hole between two neighbors, merged with each of them if it can be.
pub fn add_merged(edit store: Store, tree: Tree, added: Extent, near: Neighbors) {
  spec extents = extents_of((old store).device, tree)
  proved require tree.is_intact(store) and tree.has_room_for(store, extents.size)
  proved require is_merged(extents) and near.surround(extents, added.start)
  proved require every block in added.start..added.end { home_in(extents, block) is none }
  claim tree.is_intact(store) and is_reshaped(old store, store, tree.root)
  claim tree.stays_counted(old store, store)
  claim is_merged(extents_of(store.device, tree))
  claim differ_by(extents, extents_of(store.device, tree), added)

  proof lies_between(extents, added, near)
  if near.before is some(before) and before.merge(added) is some(joined) {
    if near.after is some(after) and joined.merge(after) is some(all_three) {
      tree.remove(edit store, after)
      tree.replace(edit store, before, all_three)
      proof was_merged(extents, extents_of(store.device, tree), added, near, all_three)
    } else {
      tree.replace(edit store, before, joined)
      proof was_merged(extents, extents_of(store.device, tree), added, near, joined)
    }
  } else if near.after is some(after) and added.merge(after) is some(joined) {
    tree.replace(edit store, after, joined)
    proof was_merged(extents, extents_of(store.device, tree), added, near, joined)
  } else {
    tree.insert(edit store, added)
    proof was_merged(extents, extents_of(store.device, tree), added, near, added)
  }
}

// Gives a part of an extent another kind or address.
pub fn swap_part(edit store: Store, tree: Tree, extent: Extent, part: Extent, incoming: Extent) {
  spec before = extents_of((old store).device, tree)
  proved require can_be_cut(store, tree) and before.has(extent) and is_part_of(part, extent)
  proved require incoming.start == part.start and incoming.end == part.end
  claim tree.is_intact(store) and is_reshaped(old store, store, tree.root)
  claim tree.stays_counted(old store, store)
  claim is_merged(extents_of(store.device, tree))
  claim is_swapped(before, extents_of(store.device, tree), part, incoming)

  cut_out(edit store, tree, extent, part)
  spec cut = extents_of(store.device, tree)
  proof no_extent_is_empty(cut)
  add_merged(edit store, tree, incoming, tree.neighbors(store.device, incoming.start))
  proof data_differs_by(cut, before, part)
  proof data_differs_by(cut, extents_of(store.device, tree), incoming)
}

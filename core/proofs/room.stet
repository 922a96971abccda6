// Why a punch that passed its check still has room for its copies.

part of room

// Unmapping gives back all that the whole blocks were charged, except for those that were shared.
pub proof fn leaves_room_to_copy(
  before: Store,
  after: Store,
  tree: Tree,
  touched: Span,
  whole: Span,
) {
  spec was = extents_of(before.device, tree)
  spec now = extents_of(after.device, tree)

  require is_mapped(before, tree), is_unmapped(before, after, tree, whole.start, whole.end)
  require touched.start <= whole.start <= whole.end <= touched.end

  claim after.available - shared_between(after, tree, touched.start, touched.end)
    == before.available
      - shared_between(before, tree, touched.start, touched.end)
      + charged_for(before.device, tree, whole.start, whole.end)

  counts_after_unmapping(before, after, tree, touched.start, touched.end, whole)
  counts_after_unmapping(before, after, tree, 0, block_limit, whole)
  held_is_counted(was, block_limit)
  held_is_counted(now, block_limit)
  prove held_blocks(now)
    == held_blocks(was) - (whole.end - whole.start - holes(was, whole.start, whole.end))
}

proof fn counts_after_unmapping(
  before: Store,
  after: Store,
  tree: Tree,
  start: Int,
  end: Int,
  whole: Span,
) {
  spec was = extents_of(before.device, tree)
  spec now = extents_of(after.device, tree)

  require is_unmapped(before, after, tree, whole.start, whole.end),
    start <= whole.start <= whole.end <= end

  claim shared_between(after, tree, start, end)
    == shared_between(before, tree, start, end)
      - shared_between(before, tree, whole.start, whole.end)
  claim holes(now, start, end) - (whole.end - whole.start)
    == holes(was, start, end) - holes(was, whole.start, whole.end)

  shared_adds_up(before.sharers, was, start, whole.start, end)
  shared_adds_up(after.sharers, now, start, whole.start, end)
  shared_past(after.sharers, now, whole.start, whole.end, end, false)
  same_shared(before.sharers, was, after.sharers, now, start, whole.start)
  same_shared(before.sharers, was, after.sharers, now, whole.end, end)
  holes_add_up(was, whole.start, whole.end, end)
  holes_past(now, whole.start, whole.end, end, true)
  same_holes(was, now, whole.end, end)
}

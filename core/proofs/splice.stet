// Why cutting and merging extents moves no block, and leaves no two that could merge.

part of splice

pub proof fn data_differs_by(fewer: [Extent], more: [Extent], extra: Extent) {
  require differ_by(fewer, more, extra)
  claim every address: Int {
    has_data_at(more, address)
      == (has_data_at(fewer, address) or (extra.kind is :written and occupies(extra, address)))
  } by {
    prove if occupies(extra, address) {
      home_in(more, extra.start + address - extra.address) == (address, extra.kind)
    }
  }
}

spec fn length_of(extent: Extent?) -> Int {
  if extent is some(piece) { piece.end - piece.start } else { 0 }
}

spec fn uses_of(extent: Extent?, address: Int) -> Int {
  Int(extent is some(piece) and occupies(piece, address))
}

// The head and the tail are what's left of an extent on each side of a part.
spec fn lie_around(head: Extent?, part: Extent, tail: Extent?, extent: Extent) -> Bool {
  extent.start + length_of(head) == part.start
    and part.end + length_of(tail) == extent.end
    and (if head is some(piece) { is_part_of(piece, extent) and piece.start == extent.start })
    and if tail is some(piece) { is_part_of(piece, extent) and piece.end == extent.end }
}

proof fn was_cut(
  before: [Extent],
  after: [Extent],
  extent: Extent,
  part: Extent,
  head: Extent?,
  tail: Extent?,
) {
  require is_ordered(before), is_ordered(after), is_merged(before)
  require before.has(extent), is_part_of(part, extent)
  require lie_around(head, part, tail, extent)
  require every other: Extent {
    after.has(other) == (head == other or tail == other or (before.has(other) and other != extent))
  }

  require held_blocks(after) + length_of(part) == held_blocks(before)
  require every address: Int {
    data_uses(after, address) + uses_of(part, address) == data_uses(before, address)
  }

  claim is_merged(after) and differ_by(after, before, part)

  ordered_extents_are_apart(before)
  prove if head is some(piece) { after.has(piece) }
  prove if tail is some(piece) { after.has(piece) }
}

proof fn lies_between(extents: [Extent], added: Extent, near: Neighbors) {
  require is_ordered(extents), near.surround(extents, added.start)
  require every block in added.start..added.end { home_in(extents, block) is none }
  claim every other in extents {
    if other.start <= added.start {
      near.before is some(before)
        and before.end <= added.start
        and (other == before or other.end <= before.start)
    } else {
      near.after is some(after)
        and added.end <= after.start
        and (other == after or after.end <= other.start)
    }
  }

  prove if near.after is some(after) { home_in(extents, after.start) is not none }
}

spec fn touch(first: Extent, second: Extent) -> Bool {
  first.kind == second.kind
    and first.end == second.start
    and first.address - first.start == second.address - second.start
}

// An extent, joined with each neighbor that it touches.
spec fn is_joined(joined: Extent, added: Extent, near: Neighbors) -> Bool {
  is_part_of(added, joined)
    and joined.start
      == (if near.before is some(before) and touch(before, added) {
        before.start
      } else {
        added.start
      })
    and joined.end
      == (if near.after is some(after) and touch(added, after) { after.end } else { added.end })
}

proof fn was_merged(
  before: [Extent],
  after: [Extent],
  added: Extent,
  near: Neighbors,
  joined: Extent,
) {
  require is_ordered(before),
    is_ordered(after),
    is_merged(before),
    near.surround(before, added.start)
  require every block in added.start..added.end { home_in(before, block) is none }
  require is_joined(joined, added, near)
  require every other: Extent {
    after.has(other)
      == (other == joined or (before.has(other) and not joined.start <= other.start < joined.end))
  }

  require held_blocks(after) == held_blocks(before) + length_of(added)
  require every address: Int {
    data_uses(after, address) == data_uses(before, address) + uses_of(added, address)
  }

  claim is_merged(after) and differ_by(before, after, added)

  lies_between(before, added, near)
  prove after.has(joined)
}

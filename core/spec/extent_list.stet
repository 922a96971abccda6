// Words for claims about a list of extents. Nothing here is built into a program.

import ../extent { Extent, Kind, block_limit, home }

pub spec fn is_ordered(extents: [Extent]) -> Bool {
  opaque

  every j in 0..extents.size {
    every i in 0..j { extents[i].end <= extents[j].start }
  }
}

// No two extents of the same kind touch both in the file and on the device.
pub spec fn is_merged(extents: [Extent]) -> Bool {
  every a in extents {
    every b in extents {
      a.kind != b.kind or a.end != b.start or a.address + (a.end - a.start) != b.address
    }
  }
}

// Where one of a file's blocks is kept, and as which kind. It's none in a hole.
pub spec fn home_in(extents: [Extent], block: Int) -> (Int, Kind)? {
  opaque

  claim if result is not none {
    any extent in extents {
      extent.start <= block < extent.end and result == home(extent, block)
    }
  }

  claim if is_ordered(extents) {
    every extent in extents {
      if extent.start <= block < extent.end { result == home(extent, block) }
    }
  } by {
    if is_ordered(extents) { ordered_extents_are_apart(extents) }
  }

  home(try extents.first_where(extent => extent.start <= block < extent.end), block)
}

// How many of the blocks from start up to end are holes.
pub spec fn holes(extents: [Extent], start: Int, end: Int) -> Int {
  opaque

  decreases end - start
  claim 0 <= result <= max(end - start, 0)

  if start >= end {
    0
  } else {
    Int(home_in(extents, start) is none) + holes(extents, start + 1, end)
  }
}

pub spec fn is_written(extents: [Extent], block: Int) -> Bool {
  any extent in extents {
    extent.kind is :written and extent.start <= block < extent.end
  }
}

// Whether one of the device's blocks is the home of a written block.
pub spec fn has_data_at(extents: [Extent], address: Int) -> Bool {
  opaque

  claim if result { data_uses(extents, address) > 0 }

  any block: Int { home_in(extents, block) == (address, :written) }
}

pub spec fn written_length(extent: Extent) -> Int {
  if extent.kind is :written { extent.end - extent.start } else { 0 }
}

pub spec fn written_blocks(extents: [Extent]) -> Int {
  extents.sum(extent => written_length(extent))
}

pub spec fn held_blocks(extents: [Extent]) -> Int {
  extents.sum(extent => extent.end - extent.start)
}

// How many of the extents occupy one of the device's blocks.
pub spec fn data_uses(extents: [Extent], address: Int) -> Int {
  claim result >= 0

  extents.sum(extent => Int(occupies(extent, address)))
}

pub spec fn occupies(extent: Extent, address: Int) -> Bool {
  extent.address <= address < extent.address + (extent.end - extent.start)
}

pub proof fn short_list_is_ordered(extents: [Extent]) {
  require extents.size <= 1
  claim is_ordered(extents)
}

pub proof fn order_of_join(a: [Extent], b: [Extent]) {
  claim is_ordered(a + b)
    == (is_ordered(a) and is_ordered(b) and every x in a {
      every y in b { x.end <= y.start }
    })
}

pub proof fn ordered_extents_are_apart(extents: [Extent]) {
  require is_ordered(extents)
  claim every a in extents {
    extents[0].start <= a.start
      and every b in extents { a == b or a.end <= b.start or b.end <= a.start }
  }
}

// What a weight tells a search, of extents that lie between two blocks: if it's 0, none of those
// blocks is written, and if it's their number, all of them are.
pub proof fn weight_tells(extents: [Extent], start: Int, end: Int) {
  require is_ordered(extents), start <= end
  require every extent in extents { start <= extent.start and extent.end <= end }
  decreases extents.size
  claim 0 <= written_blocks(extents) <= end - start
  claim if written_blocks(extents) == 0 {
    every extent in extents { extent.kind is :reserved }
  }

  claim if written_blocks(extents) == end - start {
    every block in start..end { is_written(extents, block) }
  }

  if extents.size > 0 {
    spec front = extents[..extents.size - 1]
    spec last = extents[extents.size - 1]
    weight_tells(front, start, last.start)
  }
}

pub proof fn no_extent_is_empty(extents: [Extent]) {
  claim extents.size <= held_blocks(extents)

  if extents.size > 0 { no_extent_is_empty(extents[..extents.size - 1]) }
}

// Passing over blocks that are all holes, or that are none of them holes.
pub proof fn holes_past(extents: [Extent], start: Int, middle: Int, end: Int, is_hole: Bool) {
  require start <= middle <= end
  require every block in start..middle { (home_in(extents, block) is none) == is_hole }
  decreases middle - start
  claim holes(extents, start, end)
    == holes(extents, middle, end) + if is_hole { middle - start } else { 0 }

  if start < middle { holes_past(extents, start + 1, middle, end, is_hole) }
}

pub proof fn holes_add_up(extents: [Extent], start: Int, middle: Int, end: Int) {
  require start <= middle <= end
  decreases middle - start
  claim holes(extents, start, end) == holes(extents, start, middle) + holes(extents, middle, end)

  if start < middle { holes_add_up(extents, start + 1, middle, end) }
}

pub proof fn same_holes(a: [Extent], b: [Extent], start: Int, end: Int) {
  require every block in start..end { home_in(a, block) == home_in(b, block) }
  decreases end - start
  claim holes(a, start, end) == holes(b, start, end)

  if start < end { same_holes(a, b, start + 1, end) }
}

// A block's home is among the blocks that the extents occupy, and is twice if it's shared.
pub proof fn homes_are_used(extents: [Extent], block: Int, other: Int) {
  claim if home_in(extents, block) is some(place) {
    0 <= place.0 < block_limit
      and data_uses(extents, place.0)
        >= 1
          + Int(other != block and home_in(extents, other) is some(second) and second.0 == place.0)
  }
}

// Written data occupies its block, and a reserved block with the same home would occupy it again.
pub proof fn data_is_used(extents: [Extent], address: Int, block: Int) {
  spec uses = Int(home_in(extents, block) == (address, :reserved))
  claim data_uses(extents, address) >= Int(has_data_at(extents, address)) + uses
}

// Extents that are in order hold as many blocks as aren't holes.
pub proof fn held_is_counted(extents: [Extent], end: Int) {
  require is_ordered(extents), end >= 0, every extent in extents { extent.end <= end }
  claim held_blocks(extents) + holes(extents, 0, end) == end

  rest_is_counted(extents, 0, 0, end)
}

proof fn rest_is_counted(extents: [Extent], index: Int, start: Int, end: Int) {
  require is_ordered(extents), 0 <= index <= extents.size, start <= end
  require every i in 0..extents.size {
    if i < index {
      extents[i].end <= start
    } else {
      start <= extents[i].start and extents[i].end <= end
    }
  }

  decreases extents.size - index
  claim held_blocks(extents[index..]) + holes(extents, start, end) == end - start

  if extents.get(index) is some(next) {
    holes_past(extents, start, next.start, end, true)
    rest_is_counted(extents, index + 1, next.end, end)
  }
}

pub proof fn holes_are_many(extents: [Extent], held: [Int], start: Int, end: Int) {
  require start <= end,
    every block in start..end { home_in(extents, block) is none or held.has(block) }
  decreases end - start
  claim end - start - holes(extents, start, end) <= held.count(block => block >= start)

  if start < end { holes_are_many(extents, held, start + 1, end) }
}

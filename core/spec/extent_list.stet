// Words for claims about a list of extents. Nothing here is built into a program.

import ../extent { Extent }

pub spec fn is_ordered(extents: [Extent]) -> Bool {
  opaque

  every j in 0..extents.size {
    every i in 0..j { extents[i].end <= extents[j].start }
  }
}

pub spec fn is_written(extents: [Extent], block: Int) -> Bool {
  any extent in extents {
    extent.kind is :written and extent.start <= block < extent.end
  }
}

pub spec fn written_length(extent: Extent) -> Int {
  if extent.kind is :written { extent.end - extent.start } else { 0 }
}

pub spec fn written_blocks(extents: [Extent]) -> Int {
  extents.sum(extent => written_length(extent))
}

pub spec fn held_blocks(extents: [Extent]) -> Int {
  extents.sum(extent => extent.end - extent.start)
}

// How many of the extents occupy one of the device's blocks.
pub spec fn data_uses(extents: [Extent], address: Int) -> Int {
  claim result >= 0

  extents.sum(extent => Int(occupies(extent, address)))
}

pub spec fn occupies(extent: Extent, address: Int) -> Bool {
  extent.address <= address < extent.address + (extent.end - extent.start)
}

pub proof fn short_list_is_ordered(extents: [Extent]) {
  require extents.size <= 1
  claim is_ordered(extents)

  unfold is_ordered(extents)
}

pub proof fn order_of_join(a: [Extent], b: [Extent]) {
  claim is_ordered(a + b)
    == (is_ordered(a) and is_ordered(b) and every x in a {
      every y in b { x.end <= y.start }
    })

  unfold is_ordered(a + b)
  unfold is_ordered(a)
  unfold is_ordered(b)
  prove every i in 0..a.size { (a + b)[i] == a[i] }
  prove every i in 0..b.size { (a + b)[a.size + i] == b[i] }
}

pub proof fn ordered_extents_are_apart(extents: [Extent]) {
  require is_ordered(extents)
  claim every a in extents {
    extents[0].start <= a.start
      and every b in extents { a == b or a.end <= b.start or b.end <= a.start }
  }

  unfold is_ordered(extents)
}

// What a weight tells a search, of extents that lie between two blocks: if it's 0, none of those
// blocks is written, and if it's their number, all of them are.
pub proof fn weight_tells(extents: [Extent], start: Int, end: Int) {
  require is_ordered(extents), start <= end
  require every extent in extents { start <= extent.start and extent.end <= end }
  decreases extents.size
  claim 0 <= written_blocks(extents) <= end - start
  claim if written_blocks(extents) == 0 {
    every extent in extents { extent.kind is :reserved }
  }

  claim if written_blocks(extents) == end - start {
    every block in start..end { is_written(extents, block) }
  }

  if extents.size > 0 {
    spec front = extents[..extents.size - 1]
    spec last = extents[extents.size - 1]
    prove extents == front + [last]
    order_of_join(front, [last])
    weight_tells(front, start, last.start)
  }
}

pub proof fn no_extent_is_empty(extents: [Extent]) {
  claim extents.size <= held_blocks(extents)

  if extents.size > 0 {
    no_extent_is_empty(extents[..extents.size - 1])
    prove extents == extents[..extents.size - 1] + [extents[extents.size - 1]]
  }
}

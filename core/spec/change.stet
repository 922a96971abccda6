// What adding, replacing or removing one extent does to a list. Nothing here is built into a
// program.

import ../extent { Extent }
import ./extent_list {
  data_uses, held_blocks, is_ordered, order_of_join, short_list_is_ordered, written_blocks,
}

// At most one extent goes and at most one comes, at the place where a search for `block` ends.
pub spec data Change { block: Int, gone: List<Extent>, added: List<Extent> }

pub spec fn adding(extent: Extent) -> Change {
  Change { block: extent.start, gone: [], added: [extent] }
}

pub spec fn replacing(outgoing: Extent, incoming: Extent) -> Change {
  Change { block: outgoing.start, gone: [outgoing], added: [incoming] }
}

pub spec fn removing(extent: Extent) -> Change {
  Change { block: extent.start, gone: [extent], added: [] }
}

// The list has the extent that's to go.
pub spec fn Change.applies_to(self, extents: [Extent]) -> Bool {
  @added.size <= 1
    and @gone.size <= 1
    and every gone in @gone { extents.has(gone) and gone.start == @block }
}

// And the extent that's to come fits between its neighbors.
pub spec fn Change.fits(self, extents: [Extent]) -> Bool {
  @applies_to(extents) and every added in @added {
    every other in extents {
      @gone.has(other)
        or if other.start <= @block { other.end <= added.start } else { added.end <= other.start }
    }
  }
}

pub spec fn Change.applied_to(self, extents: [Extent]) -> List<Extent> {
  opaque

  end = place_of(extents, @block)
  extents[..max(end - @gone.size, 0)] + @added + extents[end..]
}

// Nothing else has come or gone.
pub spec fn Change.turns(self, before: [Extent], after: [Extent]) -> Bool {
  (every extent: Extent {
    after.has(extent) == (@added.has(extent) or (before.has(extent) and not @gone.has(extent)))
  })
    and held_blocks(after) + held_blocks(@gone) == held_blocks(before) + held_blocks(@added)
    and every address: Int {
      data_uses(after, address) + data_uses(@gone, address)
        == data_uses(before, address) + data_uses(@added, address)
    }
}

pub spec fn place_of(extents: [Extent], block: Int) -> Int {
  extents.count(extent => extent.start <= block)
}

pub proof fn place_divides(extents: [Extent], block: Int) {
  require is_ordered(extents)
  claim every i in 0..extents.size {
    (extents[i].start <= block) == (i < place_of(extents, block))
  }

  if extents.last() is some(last) {
    spec front = extents[..extents.size - 1]
    place_divides(front, block)
  }
}

pub proof fn Change.splices(self, extents: [Extent]) {
  require is_ordered(extents), @applies_to(extents)

  spec end = place_of(extents, @block)
  spec start = end - @gone.size
  claim every i in 0..extents.size { (extents[i].start <= @block) == (i < end) }
  claim start >= 0 and extents == extents[..start] + @gone + extents[end..]
  claim @applied_to(extents) == extents[..start] + @added + extents[end..]
}

// What the entry for a list has to say after a change to it.
pub proof fn Change.sums_up(self, extents: [Extent]) {
  require is_ordered(extents), @applies_to(extents), extents.size > 0

  spec after = @applied_to(extents)
  claim written_blocks(after) + written_blocks(@gone)
    == written_blocks(extents) + written_blocks(@added)
  claim if @added.size > 0 {
    spec is_first = if @gone.size > 0 {
      @block == extents[0].start
    } else {
      @block < extents[0].start
    }

    after.size > 0 and after[0] == if is_first { @added[0] } else { extents[0] }
  }

  @splices(extents)
}

pub proof fn Change.is_local(self, front: [Extent], middle: [Extent], back: [Extent]) {
  require is_ordered(middle), @applies_to(middle)
  require every extent in front { extent.start <= @block }
  require every extent in back { extent.start > @block }
  claim @applied_to(front + middle + back) == front + @applied_to(middle) + back

  prove place_of(front, @block) == front.size and place_of(back, @block) == 0
}

pub proof fn Change.keeps_order(self, extents: [Extent]) {
  require is_ordered(extents), @fits(extents)
  claim is_ordered(@applied_to(extents)) and @turns(extents, @applied_to(extents))
  claim written_blocks(@applied_to(extents)) + written_blocks(@gone)
    == written_blocks(extents) + written_blocks(@added)

  @splices(extents)
  spec end = place_of(extents, @block)
  spec front = extents[..end - @gone.size]
  spec back = extents[end..]
  order_of_join(front + @gone, back)
  order_of_join(front, @gone)
  prove every extent in front {
    extent.start <= @block and not @gone.has(extent) and extents.has(extent)
  }

  prove every extent in back {
    extent.start > @block and not @gone.has(extent) and extents.has(extent)
  }

  short_list_is_ordered(@added)
  order_of_join(front, @added)
  order_of_join(front + @added, back)
}

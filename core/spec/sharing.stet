// Which of a file's blocks are shared, and how many. Nothing here is built into a program.

import ../extent { Extent, home }
import ../tally { Tally }
import ./extent_list { holes, home_in }

pub spec fn is_shared_in(sharers: Tally, extents: [Extent], block: Int) -> Bool {
  home_in(extents, block) is some(place) and sharers.at(place.0) > 0
}

// How many of the blocks from start up to end are shared.
pub spec fn shared_in(sharers: Tally, extents: [Extent], start: Int, end: Int) -> Int {
  opaque

  decreases end - start
  claim 0 <= result <= max(end - start, 0) - holes(extents, start, end)

  if start >= end {
    0
  } else {
    Int(is_shared_in(sharers, extents, start)) + shared_in(sharers, extents, start + 1, end)
  }
}

pub proof fn shared_adds_up(sharers: Tally, extents: [Extent], start: Int, middle: Int, end: Int) {
  require start <= middle <= end
  decreases middle - start
  claim shared_in(sharers, extents, start, end)
    == shared_in(sharers, extents, start, middle) + shared_in(sharers, extents, middle, end)

  if start < middle { shared_adds_up(sharers, extents, start + 1, middle, end) }
}

// Passing over blocks that are all shared, or that are none of them shared.
pub proof fn shared_past(
  sharers: Tally,
  extents: [Extent],
  start: Int,
  middle: Int,
  end: Int,
  is_shared: Bool,
) {
  require start <= middle <= end
  require every block in start..middle { is_shared_in(sharers, extents, block) == is_shared }
  decreases middle - start
  claim shared_in(sharers, extents, start, end)
    == shared_in(sharers, extents, middle, end) + if is_shared { middle - start } else { 0 }

  if start < middle {
    shared_past(sharers, extents, start + 1, middle, end, is_shared)
  }
}

// Passing over the rest of a part of an extent, whose blocks are in a row on the device.
pub proof fn shared_in_part(sharers: Tally, extents: [Extent], part: Extent, start: Int, end: Int) {
  require part.start <= start <= part.end <= end
  require every block in part.start..part.end { home_in(extents, block) == home(part, block) }
  decreases part.end - start

  spec shift = part.address - part.start
  claim shared_in(sharers, extents, start, end)
    == sharers.nonzero_in(start + shift, part.end + shift)
      + shared_in(sharers, extents, part.end, end)

  if start < part.end { shared_in_part(sharers, extents, part, start + 1, end) }
}

pub proof fn same_shared(
  before: Tally,
  was: [Extent],
  after: Tally,
  now: [Extent],
  start: Int,
  end: Int,
) {
  require every block in start..end {
    is_shared_in(after, now, block) == is_shared_in(before, was, block)
  }

  decreases end - start
  claim shared_in(after, now, start, end) == shared_in(before, was, start, end)

  if start < end { same_shared(before, was, after, now, start + 1, end) }
}

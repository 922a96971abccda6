// Extents, and the arithmetic of cutting and merging them. Nothing here touches the device.

// A reserved extent has its blocks, but reads as zeros until it's written.
pub type Kind = written | reserved

// The blocks from start up to, but not including, end.
pub data Span { start: Size, end: Size }

// Every block of a file or a device has a lower number than this, which is the largest Size. So
// does every file, since the list of files has a block for each.
pub const block_limit = 1 << 56

pub const all_blocks = Span { start: 0, end: block_limit }

pub fn Span.length(self) -> Int { @end - @start }

// A file's blocks from start up to, but not including, end, which lie in a row on the device. The
// first is in the device's block `address`.
pub data Extent { start: Size, end: Size, address: Size, kind: Kind }
  where start < end and address + (end - start) <= block_limit

pub fn Extent.length(self) -> Size { @end - @start }

internal fn Extent.written(self) -> Size {
  if @kind is :written { @length() } else { 0 }
}

// Which of the device's blocks holds one of the file's.
internal fn Extent.address_of(self, block: Int) -> Int {
  require @start <= block < @end

  @address + (block - @start)
}

internal fn Extent.span(self) -> Span { Span { start: @start, end: @end } }

// The blocks that it occupies on the device.
internal fn Extent.run(self) -> Span { Span { start: @address, end: @address + @length() } }

// Returns the part that's inside the span, if there is one.
internal fn Extent.clip(self, span: Span) -> Extent? {
  claim every block: Int {
    spec expected = if span.start <= block < span.end { home(self, block) } else { none }
    if result is some(part) { home(part, block) == expected } else { expected is none }
  }

  start = max(@start, span.start)
  end = min(@end, span.end)
  if start >= end { return none }
  Extent { start, end, address: @address_of(start), kind: @kind }
}

// Returns the one extent that can replace this one and the next, if there is one.
internal fn Extent.merge(self, next: Extent) -> Extent? {
  claim (result is not none)
    == (@kind == next.kind and next.start == @end and next.address == @address + (@end - @start))

  // No block moves, changes its kind, appears or disappears.
  claim if result is some(both) {
    every block: Int {
      home(both, block) == (home(self, block) else home(next, block))
    }
  }

  if @kind != next.kind or @end != next.start or @run().end != next.address { return none }
  Extent { ..self, end: next.end }
}

// Where an extent keeps one of the file's blocks, and as which kind.
pub spec fn home(extent: Extent, block: Int) -> (Int, Kind)? {
  if extent.start <= block < extent.end {
    (extent.address + block - extent.start, extent.kind)
  } else {
    none
  }
}

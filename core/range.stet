// Ranges of a file's bytes, and the blocks that they fall in.

import ./device { BlockSize, max_size }
import ./extent { Span }

// The bytes from start up to, but not including, end.
pub data Range { start: Int, end: Int } where 0 <= start <= end <= max_size

// Returns none unless a file could hold the whole range.
pub fn Range.checked(offset: Int, length: Int) -> Range? {
  claim (result is not none) == (offset >= 0 and length >= 0 and offset + length <= max_size)
  claim if result is some(range) { range.start == offset and range.end == offset + length }

  if offset < 0 or length < 0 or offset > max_size - length { return none }
  Range { start: offset, end: offset + length }
}

pub fn Range.length(self) -> Int { @end - @start }

// The blocks that hold at least one of the range's bytes.
pub fn Range.touched_blocks(self, block_size: BlockSize) -> Span {
  claim every block: Int {
    (result.start <= block < result.end)
      == (max(@start, block * block_size) < min(@end, (block + 1) * block_size))
  }

  claim result.start == @start / block_size
  claim result.end == if @start < @end { @end.ceil_div(block_size) } else { result.start }

  first = @start / block_size
  Span { start: first, end: if @length() == 0 { first } else { @end.ceil_div(block_size) } }
}

// The blocks that have all of their bytes in the range.
pub fn Range.whole_blocks(self, block_size: BlockSize) -> Span {
  claim result.start <= result.end
  claim every block: Int {
    (result.start <= block < result.end)
      == (@start <= block * block_size and (block + 1) * block_size <= @end)
  }

  // A punch frees these blocks, so none may hold a byte from outside it.
  claim every offset: Int {
    if offset >= 0 and result.start <= offset / block_size < result.end { @start <= offset < @end }
  }

  first = @start.ceil_div(block_size)
  Span { start: first, end: max(first, @end / block_size) }
}

// A plain version of a sparse file, which keeps every byte and a flag for every block. It only
// covers a window of the file. All that comes before the window is a hole.

import extents { Kind }

pub data Model { block_size: Int, base: Int, size: Int, bytes: List<u8>, kinds: List<Kind?> }

pub fn Model.new(block_size: Int, base: Int, window_blocks: Int) -> Model {
  Model {
    block_size,
    base,
    size: base,
    bytes: List.filled(window_blocks * block_size, u8(0)),
    kinds: List.filled_by(window_blocks, _ => none),
  }
}

// The blocks of the window, numbered from 0, that have a byte between two offsets.
pub fn Model.touched(self, start: Int, end: Int) -> List<Int> {
  List.filled_by(@kinds.size, block => block).filter(block => {
    first = @base + block * @block_size
    start < end and start < first + @block_size and first < end
  })
}

pub fn Model.count(self, kind: Kind) -> Int { @kinds.count(other => other == kind) }

pub fn Model.held(self) -> Int { @count(:written) + @count(:reserved) }

pub fn Model.holes(self, start: Int, end: Int) -> Int {
  @touched(start, end).count(block => @kinds[block] is none)
}

pub fn Model.read(self, start: Int, end: Int) -> [u8] {
  @bytes[min(start, @size) - @base..min(end, @size) - @base]
}

// The first offset in the file, at or after `from`, whose block is written, or isn't.
pub fn Model.next(self, from: Int, is_written: Bool) -> Int? {
  var offset = from
  while offset < @size {
    if (@kinds[(offset - @base) / @block_size] == :written) == is_written { return offset }
    offset += @block_size - offset % @block_size
  }

  none
}

pub fn Model.write(edit self, start: Int, bytes: [u8]) {
  end = start + bytes.size
  @bytes[start - @base..end - @base].copy_from(bytes)
  for block in @touched(start, end) { @kinds[block] = :written }
  if start < end { @size = max(@size, end) }
}

pub fn Model.reserve(edit self, start: Int, end: Int) {
  for block in @touched(start, end) {
    if @kinds[block] is none { @kinds[block] = :reserved }
  }

  if start < end { @size = max(@size, end) }
}

pub fn Model.punch(edit self, start: Int, end: Int) {
  @bytes[start - @base..end - @base].fill(0)
  for block in 0..@kinds.size {
    first = @base + block * @block_size
    if start <= first and first + @block_size <= end { @kinds[block] = none }
  }
}

pub fn Model.resize(edit self, size: Int) {
  @punch(size, @base + @bytes.size)
  @size = size
}

// A plain version of a sparse file, which keeps every byte and a flag for every block. It only
// covers a window of the file. All that comes before the window is a hole.

import extents { Kind }

// Two files share a written block if they have the same version of it.
pub data Model {
  block_size: Int,
  base: Int,
  size: Int,
  bytes: List<u8>,
  kinds: List<Kind?>,
  versions: List<Int>,
}

pub fn Model.new(block_size: Int, base: Int, window_blocks: Int) -> Model {
  Model {
    block_size,
    base,
    size: base,
    bytes: List.filled(window_blocks * block_size, u8(0)),
    kinds: List.filled_by(window_blocks, _ => none),
    versions: List.filled(window_blocks, 0),
  }
}

// The blocks of the window, numbered from 0, that have a byte between two offsets.
pub fn Model.touched(self, start: Int, end: Int) -> List<Int> {
  List.filled_by(@kinds.size, block => block).filter(block => {
    first = @base + block * @block_size
    start < end and start < first + @block_size and first < end
  })
}

pub fn Model.count(self, kind: Kind) -> Int { @kinds.count(other => other == kind) }

pub fn Model.held(self) -> Int { @count(:written) + @count(:reserved) }

pub fn Model.shares(self, other: Model, block: Int) -> Bool {
  @kinds[block] == :written
    and other.kinds[block] == :written
    and @versions[block] == other.versions[block]
}

pub fn Model.count_shared(self, others: [Model]) -> Int {
  List
    .filled_by(@kinds.size, block => block)
    .count(block => others.any(other => @shares(other, block)))
}

pub fn Model.clone(self) -> Model {
  Model { ..self, kinds: @kinds.map(kind => if kind == :written { kind } else { none }) }
}

pub fn Model.read(self, start: Int, end: Int) -> [u8] {
  @bytes[min(start, @size) - @base..min(end, @size) - @base]
}

// The first offset in the file, at or after `from`, whose block is written, or isn't.
pub fn Model.next(self, from: Int, is_written: Bool) -> Int? {
  var offset = from
  while offset < @size {
    if (@kinds[(offset - @base) / @block_size] == :written) == is_written { return offset }
    offset += @block_size - offset % @block_size
  }

  none
}

pub fn Model.write(edit self, start: Int, bytes: [u8], version: Int) {
  end = start + bytes.size
  @bytes[start - @base..end - @base].copy_from(bytes)
  for block in @touched(start, end) {
    @kinds[block] = :written
    @versions[block] = version
  }

  if start < end { @size = max(@size, end) }
}

pub fn Model.reserve(edit self, start: Int, end: Int, version: Int) {
  for block in @touched(start, end) {
    if @kinds[block] is none { @kinds[block] = :reserved }
    @versions[block] = version
  }

  if start < end { @size = max(@size, end) }
}

pub fn Model.punch(edit self, start: Int, end: Int, version: Int) {
  if start >= @size { return }
  for block in @touched(start, end) { @versions[block] = version }
  @bytes[start - @base..end - @base].fill(0)
  for block in 0..@kinds.size {
    first = @base + block * @block_size
    if start <= first and first + @block_size <= end { @kinds[block] = none }
  }
}

pub fn Model.zero(edit self, start: Int, end: Int, version: Int) {
  @bytes[start - @base..end - @base].fill(0)
  for block in @touched(start, end) {
    first = @base + block * @block_size
    is_inside = start <= first and first + @block_size <= end
    if is_inside or @kinds[block] is none { @kinds[block] = :reserved }
    @versions[block] = version
  }

  if start < end { @size = max(@size, end) }
}

pub fn Model.resize(edit self, size: Int, version: Int) {
  if size < @size { @punch(size, @base + @bytes.size, version) }
  @size = size
}

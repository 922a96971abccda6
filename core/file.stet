// A file's bytes. Whatever lies past the end of a file in its last block is always zeros.

import ./device { Device, max_size }
import ./mapping
import ./node
import ./problem { Problem }
import ./range { Range }
import ./seek
import ./store { Store }
import ./tree { Tree }

pub data File { tree: Tree }

// What a file occupies on the device, in blocks.
pub data Usage { written: Int, reserved: Int, tree: Int }

pub fn Usage.total(self) -> Int { @written + @reserved + @tree }

pub fn File.size(self, device: Device) -> Int { node.file_size(device.block(@tree.root)) }

pub fn File.usage(self, device: Device) -> Usage {
  root = device.block(@tree.root)
  written = node.written(root)
  Usage { written, reserved: node.held_blocks(root) - written, tree: @tree.node_count(device) }
}

// Returns the part of a range that's before the end of the file.
pub fn File.readable(self, device: Device, range: Range) -> Range {
  size = @size(device)
  Range { start: min(range.start, size), end: min(range.end, size) }
}

pub fn File.read(self, device: Device, range: Range, edit out: [u8]) {
  require out.size == range.length()

  var rest = range.touched_blocks(device.block_size), done = 0
  while mapping.first_part(device, @tree, rest) is some(part) {
    rest.start = part.end
    if part.kind is :reserved { continue }
    for block in part.start..part.end {
      piece = piece_of(range, block, device.block_size)
      out[done..piece.in_range].fill(0)
      done = piece.in_range + piece.length
      source = device.block(part.address_of(block))
      out[piece.in_range..done].copy_from(source[piece.in_block..][..piece.length])
    }
  }

  out[done..].fill(0)
}

pub fn File.write(self, edit store: Store, range: Range, bytes: [u8]) fails Problem {
  require bytes.size == range.length()

  var rest = range.touched_blocks(store.device.block_size)
  mapping.check_room(store, @tree, rest)
  while rest.length() > 0 {
    writable = mapping.make_writable(edit store, @tree, rest)
    for block in writable.extent.start..writable.extent.end {
      piece = piece_of(range, block, store.device.block_size)
      edit target = store.device.edit_block(writable.extent.address_of(block))
      if writable.is_stale and piece.length < target.size { target.fill(0) }
      target[piece.in_block..][..piece.length].copy_from(bytes[piece.in_range..][..piece.length])
    }

    rest.start = writable.extent.end
  }

  @grow_to_cover(edit store.device, range)
}

pub fn File.reserve(self, edit store: Store, range: Range) fails Problem {
  mapping.reserve(edit store, @tree, range.touched_blocks(store.device.block_size))
  @grow_to_cover(edit store.device, range)
}

pub fn File.punch(self, edit store: Store, range: Range) {
  block_size = store.device.block_size
  mapping.unmap(edit store, @tree, range.whole_blocks(block_size))

  // All that's left are the blocks at the two ends, which the range only partly covers.
  var rest = range.touched_blocks(block_size)
  while mapping.first_part(store.device, @tree, rest) is some(part) {
    rest.start = part.start + 1
    if part.kind is :reserved { continue }
    piece = piece_of(range, part.start, block_size)
    store.device.edit_block(part.address)[piece.in_block..][..piece.length].fill(0)
  }
}

pub fn File.resize(self, edit store: Store, size: Int) {
  if size < @size(store.device) { @punch(edit store, Range { start: size, end: max_size }) }
  node.set_file_size(edit store.device.edit_block(@tree.root), size)
}

pub fn File.next_data(self, device: Device, offset: Int) -> Int? {
  if offset >= @size(device) { return none }
  block = try seek.first_written(device, @tree.root, offset / device.block_size)
  max(offset, block * device.block_size)
}

pub fn File.next_hole(self, device: Device, offset: Int) -> Int? {
  size = @size(device)
  if offset >= size { return none }
  block = seek.first_unwritten(device, @tree.root, offset / device.block_size)
  min(max(offset, block * device.block_size), size)
}

pub fn File.grow_to_cover(self, edit device: Device, range: Range) {
  if range.length() > 0 and range.end > @size(device) {
    node.set_file_size(edit device.edit_block(@tree.root), range.end)
  }
}

// The bytes that a range and a block have in common, and where those begin in each.
data Piece { in_range: Int, in_block: Int, length: Int }

fn piece_of(range: Range, block: Int, block_size: Int) -> Piece {
  block_start = block * block_size
  start = max(range.start, block_start)
  end = min(range.end, block_start + block_size)
  Piece { in_range: start - range.start, in_block: start - block_start, length: end - start }
}

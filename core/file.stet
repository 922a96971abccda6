// A file's bytes. Whatever lies past the end of a file in its last block is always zeros.

part proofs/file

import ./device { BlockSize, Device, max_size }
import ./extent { Kind, Span, all_blocks }
import ./mapping
import ./node
import ./problem { Problem }
import ./range { Range }
import ./room
import ./scan
import ./seek
import ./spec/extent_list { held_blocks, is_written, written_blocks }
import ./spec/forest { below, node_at }
import ./spec/layout {
  charged_for, data_was_written, extents_of, file_is_kept, has_room, has_same_blocks, is_mapped,
  is_remapped, is_well_formed, keeps_addresses, keeps_size, shared_between, shared_blocks, shares,
  slot, unshares,
}
import ./spec/sharing { shared_adds_up, shared_past }
import ./store { Store, Totals }
import ./tree { Tree }
import ./zeroing

pub data File { tree: Tree }

pub spec fn File.length(self, device: Device) -> Int { node_at(device, @tree.root).file_size }

// It's none for a hole.
pub spec fn File.kind_at(self, device: Device, block: Int) -> Kind? {
  slot(device, @tree, block)?.kind
}

// Holes and reserved blocks hold zeros, whatever is on the device.
pub spec fn File.block_bytes(self, device: Device, block: Int) -> List<u8> {
  claim result.size == device.block_size

  if slot(device, @tree, block) is some(found) and found.kind is :written {
    found.bytes
  } else {
    List.filled(device.block_size, u8(0))
  }
}

pub spec fn File.byte_at(self, device: Device, offset: Int) -> u8 {
  opaque

  if offset < 0 { return 0 }
  @block_bytes(device, offset / device.block_size)[offset % device.block_size]
}

pub spec fn File.is_data(self, device: Device, offset: Int) -> Bool {
  @kind_at(device, offset / device.block_size) == :written
}

pub spec fn is_all_zeros(file: File, device: Device) -> Bool {
  (every block: Int { file.kind_at(device, block) is none })
    and every offset: Int { file.byte_at(device, offset) == 0 }
}

// It has grown just enough to cover a range, unless that's empty.
pub spec fn File.has_grown(self, before: Device, after: Device, range: Range) -> Bool {
  @length(after) == max(@length(before), if range.start < range.end { range.end } else { 0 })
}

// It has no block past its end, and only zeros past it in its last block.
pub spec fn File.ends_cleanly(self, device: Device) -> Bool {
  0 <= @length(device) <= max_size
    and (every block: Int {
      @kind_at(device, block) is none or 0 <= block * device.block_size < @length(device)
    })
    and every offset: Int { offset < @length(device) or @byte_at(device, offset) == 0 }
}

pub spec fn File.is_valid(self, store: Store) -> Bool {
  is_mapped(store, @tree) and @ends_cleanly(store.device)
}

// It's still valid, and has touched no block of another file's.
pub spec fn File.is_edited(self, before: Store, after: Store) -> Bool {
  is_remapped(before, after, @tree) and @ends_cleanly(after.device)
}

// The available blocks that it takes to punch the bytes from start up to end. Each shared block
// that they touch is either copied, or leaves the file without being freed.
pub spec fn File.needed_to_punch(self, store: Store, start: Int, end: Int) -> Int {
  if start >= end { return 0 }
  size = store.device.block_size
  shared_between(store, @tree, start / size, end.ceil_div(size))
    - charged_for(store.device, @tree, start.ceil_div(size), max(start.ceil_div(size), end / size))
}

// What a file occupies on the device, in blocks, including any that it shares.
pub data Usage { written: Int, reserved: Int, tree: Int }

pub fn Usage.total(self) -> Int { @written + @reserved + @tree }

pub fn File.size(self, device: Device) -> Int {
  claim result == @length(device)

  node.file_size(device.block(@tree.root))
}

// A quota is checked after every write, so this reads no extent. It only needs the tree's totals,
// and the count of held blocks in the root's header.
pub fn File.usage(self, store: Store) -> Usage {
  spec extents = extents_of(store.device, @tree)
  proved require is_well_formed(store.device, @tree) and @tree.is_counted(store)
  claim result.written == written_blocks(extents)
  claim result.written + result.reserved == held_blocks(extents)
  claim result.tree == 1 + below(store.device, @tree.root).nodes.size

  Totals { written, nodes } = store.totals[@tree.root]
  Usage { written, reserved: store.held_by(@tree.root) - written, tree: 1 + nodes }
}

pub fn File.count_shared(self, store: Store) -> Int {
  proved require @tree.is_sound(store.device)
  claim result == shared_blocks(store, @tree)

  scan.count_shared(store, @tree, all_blocks)
}

// Returns the part of a range that's before the end of the file.
pub fn File.readable(self, device: Device, range: Range) -> Range {
  size = @size(device)
  Range { start: min(range.start, size), end: min(range.end, size) }
}

pub fn File.read(self, device: Device, range: Range, edit out: [u8]) {
  require out.size == range.length()
  proved require @tree.is_sound(device)
  claim every i in 0..out.size { out[i] == @byte_at(device, range.start + i) }

  var rest = range.touched_blocks(device.block_size), done = 0
  while scan.first_part(device, @tree, rest) is some(part) {
    // The bytes before `done` are right, and those from there up to `rest` should be zeros.
    invariant is_read_up_to(self, device, range, out, done, rest.start)

    proof reads_zeros(
      self,
      device,
      range,
      out,
      done,
      rest.start,
      if part.kind is :reserved { part.end } else { part.start },
    )
    rest.start = part.end
    if part.kind is :reserved { continue }
    for block in part.start..part.end {
      // The same holds as each of the extent's blocks is copied.
      invariant is_read_up_to(self, device, range, out, done, block)

      spec (was_out, was_done) = (out, done)
      piece = piece_of(range, block, device.block_size)
      out[done..piece.in_range].fill(0)
      done = piece.in_range + piece.length
      source = device.block(part.address_of(block))
      out[piece.in_range..done].copy_from(source[piece.in_block..][..piece.length])
      proof block_was_read(self, device, range, block, piece, was_out, was_done, out)
    }
  }

  proof reads_zeros(self, device, range, out, done, rest.start, rest.end)
  out[done..].fill(0)
}

pub fn File.write(self, edit store: Store, range: Range, bytes: [u8]) fails Problem {
  require bytes.size == range.length()
  spec touched = range.touched_blocks((old store).device.block_size)
  proved require @is_valid(store)
  claim succeeds == has_room(old store, @tree, touched)
  claim if fails problem { problem is :no_space(_) and identical(store, old store) }
  claim if succeeds {
    @is_edited(old store, store) and @has_grown((old store).device, store.device, range)
  }

  claim if succeeds {
    every offset: Int {
      @byte_at(store.device, offset)
        == if range.start <= offset < range.end {
          bytes[offset - range.start]
        } else {
          @byte_at((old store).device, offset)
        }
    }
  }

  claim if succeeds {
    every block: Int {
      @kind_at(store.device, block)
        == if touched.start <= block < touched.end {
          some(Kind.written)
        } else {
          @kind_at((old store).device, block)
        }
    }
  }

  claim if succeeds {
    unshares(old store, store, @tree, touched.start, touched.end)
  }

  var rest = range.touched_blocks(store.device.block_size)
  room.check_room(store, @tree, rest)
  while rest.length() > 0 {
    invariant touched.start <= rest.start <= rest.end == touched.end
      and has_room(store, @tree, rest)
    invariant is_remapped(old store, store, @tree) and keeps_size(old store, store, @tree)
    invariant unshares(old store, store, @tree, touched.start, rest.start)

    // The blocks before `rest` have their new bytes, and no other has changed.
    invariant is_written_over(
      self,
      (old store).device,
      store.device,
      range,
      bytes,
      touched.start,
      rest.start,
    )

    rest.start = @write_front(edit store, range, bytes, rest)
  }

  spec filled = store
  @grow_to_cover(edit store, range)
  proof was_written(self, old store, filled, store, range, bytes, touched)
}

// Writes to one or more blocks at the front of a span, and returns the block after them.
fn File.write_front(self, edit store: Store, range: Range, bytes: [u8], span: Span) -> Size {
  proved require is_mapped(store, @tree) and has_room(store, @tree, span) and span.start < span.end
  proved require bytes.size == range.end - range.start
  claim span.start < result <= span.end
    and has_room(store, @tree, Span { start: result, end: span.end })
  claim is_remapped(old store, store, @tree) and keeps_size(old store, store, @tree)
  claim is_written_over(self, (old store).device, store.device, range, bytes, span.start, result)
  claim unshares(old store, store, @tree, span.start, result)

  writable = mapping.make_writable(edit store, @tree, span)
  extent = writable.extent
  spec opened = store
  for block in extent.start..extent.end {
    invariant is_remapped(opened, store, @tree) and keeps_size(opened, store, @tree)
    invariant below(store.device, @tree.root) == below(opened.device, @tree.root)
    invariant every other: Int {
      if extent.start <= other < block {
        @block_bytes(store.device, other)
          == overlaid(@block_bytes((old store).device, other), other, range, bytes)
      } else {
        slot(store.device, @tree, other) == slot(opened.device, @tree, other)
      }
    }

    spec before = store
    write_block(
      edit store.device.edit_block(extent.address_of(block)),
      block,
      range,
      bytes,
      writable.is_stale,
    )
    proof data_was_written(before, store, @tree, block)
    prove @block_bytes(store.device, block)
      == overlaid(@block_bytes((old store).device, block), block, range, bytes)
  }

  extent.end
}

fn write_block(edit target: [u8], block: Int, range: Range, bytes: [u8], is_stale: Bool) {
  proved require bytes.size == range.end - range.start
  claim target == overlaid(
    if is_stale { List.filled(target.size, u8(0)) } else { old target },
    block,
    range,
    bytes,
  )

  piece = piece_of(range, block, target.size)
  if is_stale and piece.length < target.size { target.fill(0) }
  target[piece.in_block..][..piece.length].copy_from(bytes[piece.in_range..][..piece.length])
}

pub fn File.reserve(self, edit store: Store, range: Range) fails Problem {
  spec touched = range.touched_blocks((old store).device.block_size)
  proved require @is_valid(store)
  claim succeeds == has_room(old store, @tree, touched)
  claim if fails problem { problem is :no_space(_) and identical(store, old store) }
  claim if succeeds {
    @is_edited(old store, store) and @has_grown((old store).device, store.device, range)
  }

  claim if succeeds {
    every offset: Int {
      @byte_at(store.device, offset) == @byte_at((old store).device, offset)
    }
  }

  claim if succeeds {
    every block: Int {
      spec was = @kind_at((old store).device, block)
      @kind_at(store.device, block)
        == if was is none and touched.start <= block < touched.end {
          some(Kind.reserved)
        } else {
          was
        }
    }
  }

  claim if succeeds {
    unshares(old store, store, @tree, touched.start, touched.end)
  }

  mapping.reserve(edit store, @tree, range.touched_blocks(store.device.block_size))
  @grow_to_cover(edit store, range)
  proof same_bytes(self, (old store).device, store.device)
}

pub fn File.punch(self, edit store: Store, range: Range) fails Problem {
  spec whole = range.whole_blocks((old store).device.block_size)
  spec touched = range.touched_blocks((old store).device.block_size)
  spec is_past_end = range.start >= @length((old store).device)
  proved require @is_valid(store)
  claim succeeds
    == (is_past_end or @needed_to_punch(old store, range.start, range.end) <= (old store).available)
  claim if is_past_end { identical(store, old store) }
  claim if fails problem { problem is :no_space(_) and identical(store, old store) }
  claim if succeeds {
    @is_edited(old store, store) and keeps_size(old store, store, @tree)
  }

  claim if succeeds {
    every offset: Int {
      @byte_at(store.device, offset)
        == if range.start <= offset < range.end { 0 } else { @byte_at((old store).device, offset) }
    }
  }

  claim if succeeds {
    every block: Int {
      @kind_at(store.device, block)
        == if whole.start <= block < whole.end { none } else { @kind_at((old store).device, block) }
    }
  }

  claim if succeeds and not is_past_end {
    unshares(old store, store, @tree, touched.start, touched.end)
  }

  if range.length() == 0 or range.start >= @size(store.device) { return }
  size = store.device.block_size
  mapping.punch(edit store, @tree, range.touched_blocks(size), range.whole_blocks(size))
  spec punched = store
  @clear(edit store, range)
  proof was_cleared(self, (old store).device, punched.device, store.device, range, whole, touched)
}

pub fn File.zero(self, edit store: Store, range: Range) fails Problem {
  spec whole = range.whole_blocks((old store).device.block_size)
  spec touched = range.touched_blocks((old store).device.block_size)
  proved require @is_valid(store)
  claim succeeds == has_room(old store, @tree, touched)
  claim if fails problem { problem is :no_space(_) and identical(store, old store) }
  claim if succeeds {
    @is_edited(old store, store) and @has_grown((old store).device, store.device, range)
  }

  claim if succeeds {
    every offset: Int {
      @byte_at(store.device, offset)
        == if range.start <= offset < range.end { 0 } else { @byte_at((old store).device, offset) }
    }
  }

  claim if succeeds {
    every block: Int {
      spec was = @kind_at((old store).device, block)
      @kind_at(store.device, block)
        == if whole.start <= block < whole.end
            or (was is none and touched.start <= block < touched.end) {
              some(Kind.reserved)
            } else {
              was
            }
    }
  }

  claim if succeeds {
    unshares(old store, store, @tree, touched.start, touched.end)
  }

  claim if succeeds { keeps_addresses(old store, store, @tree, touched) }

  size = store.device.block_size
  zeroing.zero(edit store, @tree, range.touched_blocks(size), range.whole_blocks(size))
  spec zeroed = store
  @clear(edit store, range)
  spec finished = store
  proof was_cleared(self, (old store).device, zeroed.device, store.device, range, whole, touched)
  @grow_to_cover(edit store, range)
  proof same_bytes(self, finished.device, store.device)
}

// Zeroes those of a range's bytes that are still in written blocks. Its whole blocks no longer are,
// so that only leaves the two at its ends.
fn File.clear(self, edit store: Store, range: Range) {
  spec touched = range.touched_blocks((old store).device.block_size)
  proved require is_mapped(store, @tree)
  proved require every block in touched.start..touched.end { not shares(store, @tree, block) }
  claim is_remapped(old store, store, @tree) and keeps_size(old store, store, @tree)
  claim below(store.device, @tree.root) == below((old store).device, @tree.root)
  claim is_cleared_up_to(self, (old store).device, store.device, range, touched.start, touched.end)

  var rest = range.touched_blocks(store.device.block_size)
  while scan.first_part(store.device, @tree, rest) is some(part) {
    invariant touched.start <= rest.start <= rest.end == touched.end
    invariant is_remapped(old store, store, @tree) and keeps_size(old store, store, @tree)
    invariant below(store.device, @tree.root) == below((old store).device, @tree.root)
    invariant is_cleared_up_to(
      self,
      (old store).device,
      store.device,
      range,
      touched.start,
      rest.start,
    )

    rest.start = if part.kind is :reserved { part.end } else { part.start + 1 }
    if part.kind is :reserved { continue }
    spec before = store
    clear_block(edit store.device.edit_block(part.address), part.start, range)
    proof data_was_written(before, store, @tree, part.start)
  }
}

fn clear_block(edit target: [u8], block: Int, range: Range) {
  claim target == cleared(old target, block, range)

  piece = piece_of(range, block, target.size)
  target[piece.in_block..][..piece.length].fill(0)
}

pub fn File.resize(self, edit store: Store, size: Int) fails Problem {
  proved require @is_valid(store) and 0 <= size <= max_size
  spec is_shrinking = size < @length((old store).device)
  claim succeeds
    == (not is_shrinking or @needed_to_punch(old store, size, max_size) <= (old store).available)
  claim if fails problem { problem is :no_space(_) and identical(store, old store) }
  claim if succeeds {
    @is_edited(old store, store) and @length(store.device) == size
  }

  claim if succeeds {
    every offset: Int {
      @byte_at(store.device, offset)
        == if offset < size { @byte_at((old store).device, offset) } else { 0 }
    }
  }

  claim if succeeds {
    every block: Int {
      @kind_at(store.device, block)
        == if block * store.device.block_size < size {
          @kind_at((old store).device, block)
        } else {
          none
        }
    }
  }

  claim if succeeds {
    every block: Int {
      shares(store, @tree, block)
        == (shares(old store, @tree, block)
          and not (is_shrinking and block >= size / store.device.block_size))
    }
  }

  if size < @size(store.device) { @punch(edit store, Range { start: size, end: max_size }) }
  spec punched = store
  @set_size(edit store, size)
  proof same_bytes(self, punched.device, store.device)
  proof blocks_divide_max_size(store.device.block_size)
}

pub fn File.next_data(self, device: Device, offset: Int) -> Int? {
  proved require @tree.is_sound(device) and @ends_cleanly(device) and offset >= 0
  claim if result is some(found) {
    offset <= found < @length(device) and @is_data(device, found)
  }

  claim every skipped in offset..(result else @length(device)) { not @is_data(device, skipped) }

  proof data_is_written(self, device)
  if offset >= @size(device) { return none }
  block = try seek.first_written(device, @tree.root, offset / device.block_size)
  max(offset, block * device.block_size)
}

pub fn File.next_hole(self, device: Device, offset: Int) -> Int? {
  proved require @tree.is_sound(device) and offset >= 0
  claim (result is none) == (offset >= @length(device))
  claim if result is some(found) {
    offset <= found <= @length(device)
      and (found == @length(device) or not @is_data(device, found))
      and every skipped in offset..found { @is_data(device, skipped) }
  }

  size = @size(device)
  if offset >= size { return none }
  block = seek.first_unwritten(device, @tree.root, offset / device.block_size)
  min(max(offset, block * device.block_size), size)
}

pub fn File.grow_to_cover(self, edit store: Store, range: Range) {
  proved require is_mapped(store, @tree) and @length(store.device) >= 0
  claim has_same_blocks(old store, store, @tree)
    and @has_grown((old store).device, store.device, range)

  if range.length() > 0 and range.end > @size(store.device) { @set_size(edit store, range.end) }
}

fn File.set_size(self, edit store: Store, size: Int) {
  proved require is_mapped(store, @tree)
  claim has_same_blocks(old store, store, @tree) and @length(store.device) == size

  node.set_file_size(edit store.device.edit_block(@tree.root), size)
  proof file_is_kept((old store).device, store.device, @tree)
}

// The bytes that a range and a block have in common, and where those begin in each.
data Piece { in_range: Int, in_block: Int, length: Int }

fn piece_of(range: Range, block: Int, block_size: Int) -> Piece {
  block_start = block * block_size
  start = max(range.start, block_start)
  end = min(range.end, block_start + block_size)
  Piece { in_range: start - range.start, in_block: start - block_start, length: end - start }
}

// Enormous, mostly empty files, each mapped by a tree of extents on a simulated device.
//
// Offsets, lengths and sizes are in bytes. An Extent, a Usage and the counts of space are in
// blocks. A call that fails has changed nothing.

pub module

part vocabulary

import ./core/catalog
import ./core/device
import ./core/extent { block_limit }
import ./core/file { File, punch_needs_no_room }
import ./core/load { load, load_or_format }
import ./core/problem
import ./core/range { Range }
import ./core/spec/extent_list {
  data_is_used, held_blocks, held_is_counted, holes, holes_are_many, holes_past, home_in, is_merged,
  is_ordered, written_blocks,
}
import ./core/spec/forest { below, extents_per_node }
import ./core/spec/layout {
  extents_of, inner_uses, needed_for, set_aside_is_enough, shared_blocks, shares,
}
import ./core/spec/sharing { shared_past }
import ./core/spec/volume {
  file_at, file_was_edited, idle_block_is_waste, is_reserved_at, is_valid, is_wasted,
  may_be_shared_by, next_number, sharers_are_files, unused_block_is_free, uses_by,
}
import ./core/store { Store }

pub type Device = device.Device
pub type BlockSize = device.BlockSize
pub type Extent = extent.Extent
pub type Kind = extent.Kind
pub type Usage = file.Usage
pub type Problem = problem.Problem
pub type Shortage = problem.Shortage

// The most bytes that a file or a device can have.
pub const max_size = device.max_size

// A file can be far larger than memory, and `read` holds all that it returns.
const max_read_size = 1 << 30

// A volume never gives two files the same id, even after the first has been deleted.
pub type FileId = distinct Int

// A device, and the files on it.
pub type Volume { store: Store }
  // Every tree is sound, with its extents merged, and each block is free, is used exactly once, or
  // is written data that several files have.
  claim is_valid(@store)
  claim every pub method {
    if fails { identical(self, old self) }
  }
  claim every pub method { @next_id() >= (old self).next_id() }
  // Memory follows what the files hold: no call leaves behind a block that nothing needs.
  claim every pub method {
    every address: Int { not @wastes(address) or (old self).wastes(address) }
  }

// Makes a volume with no files, whatever the device held. It takes one block.
pub fn Volume.format(take blank: Device) -> Volume fails Problem {
  claim succeeds == (blank.block_count > 0)
  claim if succeeds {
    every id: FileId { not result.has(id) }
  }

  // All the rest of the device can be used.
  claim if succeeds {
    result.device().is_like(blank)
      and result.available_blocks() == result.free_blocks() == blank.block_count - 1
  }

  claim if succeeds and blank.is_blank() {
    every address: Int { not result.wastes(address) }
  }

  Volume { store: catalog.format(blank) }
}

// Finds the files on a device that was formatted before. It reads and checks every tree. It fails
// with `:blank` if every byte on the device is zero, and with `:damaged` if it refuses any other.
pub fn Volume.open(take formatted: Device) -> Volume fails Problem {
  claim if succeeds { identical(result.device(), formatted) }

  // A caller that formats on `:blank` never wipes anything.
  claim if formatted.is_blank() { fails :blank } else { succeeds or fails :damaged(_) }

  Volume { store: load(formatted) }
}

// Formats a device if every byte on it is zero, and otherwise opens it. Calling `open` and then
// `format` would copy the device, since each takes it, but this doesn't.
pub fn Volume.open_or_format(take found: Device) -> Volume fails Problem {
  // A device with anything on it is never formatted.
  claim if not found.is_blank() {
    if succeeds { identical(result.device(), found) } else { fails :damaged(_) }
  }

  claim if found.is_blank() { succeeds == (found.block_count > 0) }
  claim if succeeds and found.is_blank() {
    result.device().is_like(found)
      and result.available_blocks() == result.free_blocks() == found.block_count - 1
      and (every id: FileId { not result.has(id) })
      and every address: Int { not result.wastes(address) }
  }

  Volume { store: load_or_format(found) }
}

// Gives the device back. It's up to date after every call, so there's nothing to flush.
pub fn Volume.into_device(take self) -> Device {
  claim identical(result, @device())

  take @store.device
}

pub fn Volume.device(self) -> read Device { @store.device }

// The blocks that hold nothing.
pub fn Volume.free_blocks(self) -> Int { @store.space.size() }

// The free blocks, apart from those that are set aside so that the files' trees can always grow.
pub fn Volume.available_blocks(self) -> Int { @store.available }

// Makes a file that's all a hole. It takes one block, whatever its size.
pub fn Volume.create(edit self, size: Int = 0) -> FileId fails Problem {
  claim succeeds == (is_in_range(0, size) and (old self).has_room_for_file())
  claim if succeeds {
    Int(result) == (old self).next_id()
      and Int(result) < @next_id()
      and not (old self).has(result)
      and @has(result)
      and @size_of(result) == size
      and @keeps_others(old self, result)
      and (every block: Int { @kind_at(result, block) is none })
      and every offset: Int { @byte_at(result, offset) == 0 }
  }

  claim if succeeds { @shares_no_more(old self, result) }

  FileId(catalog.add(edit @store, checked_range(0, size).end))
}

// Makes a file with another's size and bytes, without copying its data. The two share each written
// block until one of them changes it. The source's reserved ranges are holes in the clone.
pub fn Volume.clone(edit self, source: FileId) -> FileId fails Problem {
  claim if not (old self).has(source) {
    fails :no_such_file
  } else if not (old self).has_id_left() {
    fails :out_of_range
  } else if (old self).needed_to_clone(source) > (old self).available_blocks() {
    fails :no_space(_)
  } else {
    succeeds
      and @available_blocks() == (old self).available_blocks() - (old self).needed_to_clone(source)
  }

  claim if succeeds {
    Int(result) == (old self).next_id()
      and Int(result) < @next_id()
      and not (old self).has(result)
      and @has(result)
      and @size_of(result) == (old self).size_of(source)
      and @keeps_others(old self, result)
      and every offset: Int {
        @byte_at(result, offset) == (old self).byte_at(source, offset)
      }
  }

  // No data is copied, and no reserved block is shared.
  claim if succeeds {
    every block: Int {
      spec home = (old self).home_of(source, block)
      @home_of(result, block) == if home is some((_, :written)) { home } else { none }
    }
  }

  FileId(catalog.clone(edit @store, Int(source)))
}

// Frees all that a file occupies, except the blocks that another file has. Its id finds nothing
// from then on.
pub fn Volume.delete(edit self, id: FileId) fails Problem {
  claim succeeds == (old self).has(id)
  claim if fails problem { problem is :no_such_file }
  claim not @has(id) and @keeps_others(old self, id) and @shares_no_more(old self, id)

  catalog.remove(edit @store, Int(id))
}

// Growing a file adds a hole. Shrinking it lets go of the blocks that are wholly past its new end.
// It only needs space to copy a shared block that the new end cuts through.
pub fn Volume.resize(edit self, id: FileId, size: Int) fails Problem {
  spec is_allowed = (old self).has(id) and is_in_range(0, size)
  spec is_shrinking = size < (old self).size_of(id)
  claim if not (old self).has(id) {
    fails :no_such_file
  } else if not is_in_range(0, size) {
    fails :out_of_range
  } else if is_shrinking and not (old self).has_room_to_punch(id, size, max_size) {
    fails :no_space(_)
  } else {
    succeeds
  }

  // However full the device is, a resize that needs no copy has room.
  claim if is_allowed and not (old self).cuts_shared_block(id, size) { succeeds }
  claim if succeeds {
    @has_unshared(old self, id, size, if is_shrinking { max_size } else { size })
  }

  claim if succeeds {
    @has(id)
      and @size_of(id) == size
      and @keeps_others(old self, id)
      and (every at: Int {
        @byte_at(id, at) == if at < size { (old self).byte_at(id, at) } else { 0 }
      })
      and every block: Int {
        @kind_at(id, block)
          == if block * @block_size() < size { (old self).kind_at(id, block) } else { none }
      }
  }

  claim if succeeds { @has_traded(old self, id) }

  proof @room_without_copies(id, size, max_size)
  proof @shrinking_touches_the_rest(id, size)
  found = @find(id)
  found.resize(edit @store, checked_range(0, size).end)
  proof file_was_edited(old @store, @store, Int(id), found)
}

// Lists the files, oldest first.
pub fn Volume.files(self) -> List<FileId> {
  claim every id: FileId { result.has(id) == @has(id) }
  claim every j in 0..result.size {
    every i in 0..j { Int(result[i]) < Int(result[j]) }
  }

  catalog.numbers(@store.device).map(number => FileId(number))
}

pub fn Volume.size(self, id: FileId) -> Int fails Problem {
  claim if @has(id) { succeeds and result == @size_of(id) } else { fails :no_such_file }

  @find(id).size(@store.device)
}

// Counts a file's written, reserved and tree blocks. It's quick enough to call after every write.
pub fn Volume.usage(self, id: FileId) -> Usage fails Problem {
  claim succeeds == @has(id)
  claim if fails problem { problem is :no_such_file }
  claim if succeeds {
    result.written == @blocks_written(id)
      and result.tree == @tree_blocks(id)
      and result.total() == @blocks_occupied(id)
  }

  // Holes cost nothing, however many there are.
  claim if succeeds {
    result.written + result.reserved == @blocks_held(id)
      and 1 <= result.tree <= 1 + @blocks_held(id) / extents_per_node(@block_size())
  }

  found = @find(id)
  proof held_is_counted(extents_of(@store.device, found.tree), block_limit)
  proof set_aside_is_enough(@store.device, found.tree)
  found.usage(@store)
}

// Counts the written blocks that another file has too, so that deleting this one wouldn't free
// them. Unlike `usage`, it reads all of the file's extents.
pub fn Volume.shared_blocks(self, id: FileId) -> Int fails Problem {
  claim if @has(id) { succeeds and result == @blocks_shared(id) } else { fails :no_such_file }

  @find(id).count_shared(@store)
}

// Lists a file's extents in order. Whatever lies between them is a hole.
pub fn Volume.extents(self, id: FileId) -> List<Extent> fails Problem {
  claim succeeds == @has(id)
  claim if fails problem { problem is :no_such_file }
  claim if succeeds { is_ordered(result) and is_merged(result) }
  claim if succeeds {
    every block: Int { home_in(result, block)?.1 == @kind_at(id, block) }
  }

  // A written block's bytes are on the device where its extent says.
  claim if succeeds {
    every offset: Int {
      if offset >= 0 and home_in(result, offset / @block_size()) is some((address, :written)) {
        @device().contents(address)[offset % @block_size()] == @byte_at(id, offset)
      }
    }
  }

  @find(id).tree.extents(@store.device)
}

// Returns the bytes in a range, which are fewer than `length` only if the file ends first. It
// fails with `:too_large` if there would be more than 2^30 of them.
pub fn Volume.read(self, id: FileId, offset: Int, length: Int) -> List<u8> fails Problem {
  spec is_allowed = @has(id) and is_in_range(offset, length)
  spec size = max(min(length, @size_of(id) - offset), 0)
  claim succeeds == (is_allowed and size <= 1 << 30)
  claim if fails problem {
    if is_allowed { problem is :too_large } else { @explains(problem, id, offset, length) }
  }

  claim if succeeds {
    result.size == size and every i in 0..result.size { result[i] == @byte_at(id, offset + i) }
  }

  // Nothing that the device held before ever shows through a hole or a reserved range.
  claim if succeeds {
    every i in 0..result.size { @is_data(id, offset + i) or result[i] == 0 }
  }

  found = @find(id)
  range = found.readable(@store.device, checked_range(offset, length))
  if range.length() > max_read_size { fail :too_large }
  var bytes = List.filled(range.length(), u8(0))
  found.read(@store.device, range, edit bytes)
  bytes
}

// Like `read`, but into the front of the caller's buffer, however large that is. Returns how many
// bytes it read.
pub fn Volume.read_into(self, id: FileId, offset: Int, edit buffer: [u8]) -> Int fails Problem {
  claim succeeds == (@has(id) and is_in_range(offset, buffer.size))
  claim if fails problem { @explains(problem, id, offset, buffer.size) }
  claim if fails { buffer == old buffer }
  claim if succeeds {
    result == max(min(buffer.size, @size_of(id) - offset), 0) and every i in 0..buffer.size {
      buffer[i] == if i < result { @byte_at(id, offset + i) } else { (old buffer)[i] }
    }
  }

  found = @find(id)
  range = found.readable(@store.device, checked_range(offset, buffer.size))
  found.read(@store.device, range, edit buffer[..range.length()])
  range.length()
}

// Writes all of the bytes or none, and grows the file if they go past its end. Only the holes that
// it fills, and the shared blocks that it copies, need space.
pub fn Volume.write(edit self, id: FileId, offset: Int, bytes: [u8]) fails Problem {
  spec end = offset + bytes.size
  spec is_allowed = (old self).has(id) and is_in_range(offset, bytes.size)
  claim if not (old self).has(id) {
    fails :no_such_file
  } else if not is_in_range(offset, bytes.size) {
    fails :out_of_range
  } else if not (old self).has_room(id, offset, end) {
    fails :no_space(_)
  } else {
    succeeds
  }

  // However full the device is, blocks that the file alone has can be written.
  claim if is_allowed and (old self).alone_has(id, offset, end) { succeeds }
  claim if succeeds { @has_unshared(old self, id, offset, end) }
  claim if succeeds {
    @has_grown(old self, id, offset, end)
      and @keeps_others(old self, id)
      and (every at: Int {
        @byte_at(id, at)
          == if offset <= at < end { bytes[at - offset] } else { (old self).byte_at(id, at) }
      })
      and every block: Int {
        @kind_at(id, block)
          == if @touches(block, offset, end) {
            some(Kind.written)
          } else {
            (old self).kind_at(id, block)
          }
      }
  }

  claim if succeeds { @has_traded(old self, id) }

  proof @room_without_holes(id, offset, offset + bytes.size)
  found = @find(id)
  found.write(edit @store, checked_range(offset, bytes.size), bytes)
  proof file_was_edited(old @store, @store, Int(id), found)
}

// Gives blocks to every hole that a range touches, and copies every shared block, so that no write
// to it can fail for lack of space until the file is cloned. The holes still read as zeros, and
// what was already written stays. It grows the file as `write` does.
pub fn Volume.reserve(edit self, id: FileId, offset: Int, length: Int) fails Problem {
  spec end = offset + length
  claim if not (old self).has(id) {
    fails :no_such_file
  } else if not is_in_range(offset, length) {
    fails :out_of_range
  } else if not (old self).has_room(id, offset, end) {
    fails :no_space(_)
  } else {
    succeeds
  }

  claim if succeeds {
    @has_grown(old self, id, offset, end)
      and @keeps_others(old self, id)
      and (every at: Int { @byte_at(id, at) == (old self).byte_at(id, at) })
      and every block: Int {
        spec was = (old self).kind_at(id, block)
        @kind_at(id, block)
          == if was is none and @touches(block, offset, end) { some(Kind.reserved) } else { was }
      }
  }

  claim if succeeds { @has_traded(old self, id) }

  claim if succeeds { @has_unshared(old self, id, offset, end) }

  found = @find(id)
  found.reserve(edit @store, checked_range(offset, length))
  proof file_was_edited(old @store, @store, Int(id), found)
}

// Makes a range read as zeros, and lets go of exactly the blocks that lie wholly inside it. It
// never changes the file's size, and only needs space to copy a shared block that it covers in
// part. If it begins at or past the file's end, it does nothing.
pub fn Volume.punch(edit self, id: FileId, offset: Int, length: Int) fails Problem {
  spec end = offset + length
  spec is_allowed = (old self).has(id) and is_in_range(offset, length)
  spec is_past_end = offset >= (old self).size_of(id)
  claim if not (old self).has(id) {
    fails :no_such_file
  } else if not is_in_range(offset, length) {
    fails :out_of_range
  } else if not is_past_end and not (old self).has_room_to_punch(id, offset, end) {
    fails :no_space(_)
  } else {
    succeeds
  }

  // Bytes that a file doesn't have cost nothing to punch.
  claim if is_allowed and is_past_end { succeeds and identical(self, old self) }

  // However full the device is, a punch that needs no copy has room.
  claim if is_allowed
      and not (old self).cuts_shared_block(id, offset)
      and not (old self).cuts_shared_block(id, end) {
    succeeds
  }

  claim if succeeds {
    @has_unshared(old self, id, offset, if is_past_end { offset } else { end })
  }

  claim if succeeds {
    @has(id)
      and @size_of(id) == (old self).size_of(id)
      and @keeps_others(old self, id)
      and (every at: Int {
        @byte_at(id, at) == if offset <= at < end { 0 } else { (old self).byte_at(id, at) }
      })
      and every block: Int {
        spec is_inside = offset <= block * @block_size() and (block + 1) * @block_size() <= end
        @kind_at(id, block) == if is_inside { none } else { (old self).kind_at(id, block) }
      }
  }

  claim if succeeds { @has_traded(old self, id) }

  proof @room_without_copies(id, offset, end)
  found = @find(id)
  found.punch(edit @store, checked_range(offset, length))
  proof file_was_edited(old @store, @store, Int(id), found)
}

// Makes a range read as zeros, and keeps its space. The blocks that lie wholly inside it become
// reserved, and so do the holes that it touches. It takes the same blocks as `reserve` would, and
// grows the file in the same way, so no block moves unless it's shared.
pub fn Volume.zero(edit self, id: FileId, offset: Int, length: Int) fails Problem {
  spec end = offset + length
  spec is_allowed = (old self).has(id) and is_in_range(offset, length)
  claim if not (old self).has(id) {
    fails :no_such_file
  } else if not is_in_range(offset, length) {
    fails :out_of_range
  } else if not (old self).has_room(id, offset, end) {
    fails :no_space(_)
  } else {
    succeeds
  }

  // However full the device is, blocks that the file alone has can be zeroed.
  claim if is_allowed and (old self).alone_has(id, offset, end) { succeeds }
  claim if succeeds {
    @has_grown(old self, id, offset, end)
      and @keeps_others(old self, id)
      and (every at: Int {
        @byte_at(id, at) == if offset <= at < end { 0 } else { (old self).byte_at(id, at) }
      })
      and every block: Int {
        spec was = (old self).kind_at(id, block)
        spec is_inside = offset <= block * @block_size() and (block + 1) * @block_size() <= end
        @kind_at(id, block)
          == if is_inside or (was is none and @touches(block, offset, end)) {
            some(Kind.reserved)
          } else {
            was
          }
      }
  }

  // No block moves, except a shared one that the range touches.
  claim if succeeds {
    every block: Int {
      if (old self).home_of(id, block) is some((address, _)) {
        @home_of(id, block)?.0 == address
          or ((old self).is_shared(id, block) and @touches(block, offset, end))
      }
    }
  }

  claim if succeeds { @has_unshared(old self, id, offset, end) }
  claim if succeeds { @has_traded(old self, id) }

  proof @room_without_holes(id, offset, end)
  found = @find(id)
  found.zero(edit @store, checked_range(offset, length))
  proof file_was_edited(old @store, @store, Int(id), found)
}

// Returns the first offset, at or after this one, that's in a written block, or none if the file
// has no more. It jumps over reserved ranges as well as holes.
pub fn Volume.next_data(self, id: FileId, offset: Int) -> Int? fails Problem {
  claim succeeds == (@has(id) and is_in_range(offset, 0))
  claim if fails problem { @explains(problem, id, offset, 0) }
  claim if succeeds and result is some(found) {
    offset <= found < @size_of(id) and @is_data(id, found)
  }

  // A backup that follows these jumps misses nothing.
  claim if succeeds {
    every at in offset..(result else @size_of(id)) {
      not @is_data(id, at) and @byte_at(id, at) == 0
    }
  }

  proof @only_data_is_nonzero(id)
  @find(id).next_data(@store.device, checked_range(offset, 0).start)
}

// Returns the first offset, at or after this one, that's in a hole or a reserved range, or else the
// file's size. It's none if the offset is at or past the end.
pub fn Volume.next_hole(self, id: FileId, offset: Int) -> Int? fails Problem {
  claim succeeds == (@has(id) and is_in_range(offset, 0))
  claim if fails problem { @explains(problem, id, offset, 0) }
  claim if succeeds { (result is none) == (offset >= @size_of(id)) }
  claim if succeeds and result is some(found) {
    offset <= found <= @size_of(id)
      and (found == @size_of(id) or not @is_data(id, found))
      and every at in offset..found { @is_data(id, at) }
  }

  @find(id).next_hole(@store.device, checked_range(offset, 0).start)
}

fn Volume.find(self, id: FileId) -> File fails Problem { catalog.find(@store, Int(id)) }

fn checked_range(offset: Int, length: Int) -> Range fails Problem {
  Range.checked(offset, length) else fail :out_of_range
}

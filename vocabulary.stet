// The words that a Volume's claims use. Each is worked out from the bytes on the device, or is
// proved to agree with them, and none is built into a program.

part of extents

pub spec fn is_in_range(offset: Int, length: Int) -> Bool {
  offset >= 0 and length >= 0 and offset + length <= 1 << 62
}

pub spec fn Volume.block_size(self) -> BlockSize { @store.device.block_size }

pub spec fn Volume.has(self, id: FileId) -> Bool { @file(id) is not none }

// The id that the next file will get. Every file has a lower one.
pub spec fn Volume.next_id(self) -> Int { next_number(@store.device) }

pub spec fn Volume.size_of(self, id: FileId) -> Int { @file(id)?.length(@store.device) else 0 }

pub spec fn Volume.byte_at(self, id: FileId, offset: Int) -> u8 {
  @file(id)?.byte_at(@store.device, offset) else 0
}

// It's none for a hole.
pub spec fn Volume.kind_at(self, id: FileId, block: Int) -> Kind? {
  (try @file(id)).kind_at(@store.device, block)
}

// The address and the kind of one of a file's blocks. It's none for a hole.
pub spec fn Volume.home_of(self, id: FileId, block: Int) -> (Int, Kind)? {
  home_in(extents_of(@store.device, (try @file(id)).tree), block)
}

// Whether another file has one of this file's blocks too, as `shares_just_common_data` proves.
pub spec fn Volume.is_shared(self, id: FileId, block: Int) -> Bool {
  @file(id) is some(found) and shares(@store, found.tree, block)
}

pub spec fn Volume.blocks_shared(self, id: FileId) -> Int {
  found = @file(id) else return 0
  shared_blocks(@store, found.tree)
}

// Whether a file has one of the device's blocks, in an extent or as a node below its root.
pub spec fn Volume.holds(self, id: FileId, address: Int) -> Bool {
  uses_by(@store.device, Int(id), address) > 0
}

// Whether a block is a file's root, or a node of the list of files.
pub spec fn Volume.lists_files_in(self, address: Int) -> Bool {
  address == 0 or inner_uses(@store.device, catalog.catalog.tree, address) > 0
}

pub spec fn Volume.is_data(self, id: FileId, offset: Int) -> Bool {
  @kind_at(id, offset / @block_size()) == :written
}

// How many of a file's blocks aren't holes.
pub spec fn Volume.blocks_held(self, id: FileId) -> Int {
  claim if @file(id) is some(found) {
    result == held_blocks(extents_of(@store.device, found.tree))
  } by {
    if @file(id) is some(found) {
      held_is_counted(extents_of(@store.device, found.tree), block_limit)
    }
  }

  found = @file(id) else return 0
  block_limit - holes(extents_of(@store.device, found.tree), 0, block_limit)
}

pub spec fn Volume.blocks_written(self, id: FileId) -> Int {
  found = @file(id) else return 0
  written_blocks(extents_of(@store.device, found.tree))
}

// The nodes of a file's tree, including its root.
pub spec fn Volume.tree_blocks(self, id: FileId) -> Int {
  found = @file(id) else return 0
  1 + below(@store.device, found.tree.root).nodes.size
}

pub spec fn Volume.blocks_occupied(self, id: FileId) -> Int { @blocks_held(id) + @tree_blocks(id) }

pub spec fn Volume.is_free(self, address: Int) -> Bool { @store.space.is_free(address) }

// Whether one of a file's blocks is reserved, in this block of the device.
pub spec fn Volume.has_reserved(self, id: FileId, block: Int, address: Int) -> Bool {
  is_reserved_at(@store.device, Int(id), block, address)
}

// Whether one of the device's blocks takes memory, though it holds no root, node or written data.
pub spec fn Volume.wastes(self, address: Int) -> Bool { is_wasted(@store.device, address) }

// Whether a block has any of the bytes from start up to end.
pub spec fn Volume.touches(self, block: Int, start: Int, end: Int) -> Bool {
  max(start, block * @block_size()) < min(end, (block + 1) * @block_size())
}

pub spec fn Volume.alone_has(self, id: FileId, start: Int, end: Int) -> Bool {
  every block: Int {
    not @touches(block, start, end)
      or (@kind_at(id, block) is not none and not @is_shared(id, block))
  }
}

// Whether the available blocks cover the holes in a range, the tree that those could need, and
// copies of its shared blocks.
pub spec fn Volume.has_room(self, id: FileId, start: Int, end: Int) -> Bool {
  found = @file(id) else return false
  start >= end
    or needed_for(@store, found.tree, start / @block_size(), end.ceil_div(@block_size()))
      <= @available_blocks()
}

// Whether the available blocks, with those that a punch gives back, cover its copies.
pub spec fn Volume.has_room_to_punch(self, id: FileId, start: Int, end: Int) -> Bool {
  @file(id) is some(found) and found.needed_to_punch(@store, start, end) <= @available_blocks()
}

pub spec fn Volume.cuts_shared_block(self, id: FileId, offset: Int) -> Bool {
  offset % @block_size() != 0 and @is_shared(id, offset / @block_size())
}

// A refusal of a call on a range of a file gives a reason that's true.
pub spec fn Volume.explains(self, problem: Problem, id: FileId, offset: Int, length: Int) -> Bool {
  match problem {
    :no_such_file => not @has(id)
    :out_of_range => not is_in_range(offset, length)
    :no_space(_) =>
      @has(id) and is_in_range(offset, length) and not @has_room(id, offset, offset + length)
    :damaged(_) | :too_large | :blank => false
  }
}

// A file's root is one more block of the list of files, which is a sparse file itself.
pub spec fn Volume.has_room_for_file(self) -> Bool { catalog.has_room_for_file(@store) }

pub spec fn Volume.has_id_left(self) -> Bool { catalog.has_number_left(@store.device) }

pub spec fn Volume.needed_to_clone(self, id: FileId) -> Int {
  found = @file(id) else return 0
  catalog.needed_for_clone(@store, found)
}

// A file has grown just enough to cover a range, unless that's empty.
pub spec fn Volume.has_grown(self, before: Volume, id: FileId, start: Int, end: Int) -> Bool {
  @has(id) and @size_of(id) == max(before.size_of(id), if start < end { end } else { 0 })
}

// The count of free blocks has fallen by just what a file gained, or risen by just what it lost,
// counting only the blocks that it alone has.
pub spec fn Volume.has_traded(self, before: Volume, id: FileId) -> Bool {
  @free_blocks() + @blocks_occupied(id) - @blocks_shared(id)
    == before.free_blocks() + before.blocks_occupied(id) - before.blocks_shared(id)
}

// A file has stopped sharing just the blocks that a range touches, and none has begun to share any.
pub spec fn Volume.has_unshared(self, before: Volume, id: FileId, start: Int, end: Int) -> Bool {
  @shares_no_more(before, id) and every block: Int {
    @is_shared(id, block) == (before.is_shared(id, block) and not @touches(block, start, end))
  }
}

// No other file has begun to share a block.
pub spec fn Volume.shares_no_more(self, before: Volume, id: FileId) -> Bool {
  every other: FileId {
    every block: Int {
      other == id or not @is_shared(other, block) or before.is_shared(other, block)
    }
  }
}

// No other file has come or gone, or has changed its size, its extents or its bytes.
pub spec fn Volume.keeps_others(self, before: Volume, id: FileId) -> Bool {
  volume.keeps_others(before.store.device, @store.device, Int(id))
}

// So where nothing is wasted, no block that's free or is reserved for a file takes memory.
pub proof fn Volume.wastes_idle_memory(self, id: FileId, block: Int, address: Int) {
  claim if @is_free(address) or @has_reserved(id, block, address) {
    @wastes(address) == @device().stores(address)
  }

  if @is_free(address) or @has_reserved(id, block, address) {
    idle_block_is_waste(@store, Int(id), block, address)
  }
}

// A block is shared just when another file has it too, and a reserved block never is.
pub proof fn Volume.shares_just_common_data(self, id: FileId, block: Int) {
  claim if @home_of(id, block) is some((address, _)) {
    @is_shared(id, block) == any other: FileId { other != id and @holds(other, address) }
  }

  claim if @is_shared(id, block) { @kind_at(id, block) == :written }

  if @file(id) is some(found) and @home_of(id, block) is some((address, _)) {
    data_is_used(extents_of(@store.device, found.tree), address, block)
    sharers_are_files(@store, Int(id), address)
    prove not @store.is_shared(address) or may_be_shared_by(@store.device, Int(id), address)
  }
}

// A block is free just when no file has it, unless it's part of the list of files.
pub proof fn Volume.frees_just_unused_blocks(self, address: Int) {
  require 0 <= address < @device().block_count
  claim @is_free(address)
    == (not @lists_files_in(address) and every id: FileId { not @holds(id, address) })

  if address > 0 { unused_block_is_free(@store, address) }
}

// A file that's all a hole apart from some blocks holds no more than those.
pub proof fn Volume.holds_at_most(self, id: FileId, blocks: [Int]) {
  require every block: Int { @kind_at(id, block) is none or blocks.has(block) }
  claim @blocks_held(id) <= blocks.size

  if @file(id) is some(found) {
    holes_are_many(extents_of(@store.device, found.tree), blocks, 0, block_limit)
  }
}

spec fn Volume.file(self, id: FileId) -> File? { file_at(@store.device, Int(id)) }

proof fn Volume.only_data_is_nonzero(self, id: FileId) {
  claim every offset: Int { @is_data(id, offset) or @byte_at(id, offset) == 0 }
}

proof fn Volume.room_without_holes(self, id: FileId, start: Int, end: Int) {
  claim if @has(id) and is_in_range(start, end - start) and @alone_has(id, start, end) {
    @has_room(id, start, end)
  } by {
    if @file(id) is some(found) and start < end {
      spec (first, last) = (start / @block_size(), end.ceil_div(@block_size()))

      holes_past(extents_of(@store.device, found.tree), first, last, last, false)
      shared_past(@store.sharers, extents_of(@store.device, found.tree), first, last, last, false)
    }
  }
}

proof fn Volume.room_without_copies(self, id: FileId, start: Int, end: Int) {
  claim if @has(id)
      and is_in_range(start, end - start)
      and not @cuts_shared_block(id, start)
      and not @cuts_shared_block(id, end) {
    @has_room_to_punch(id, start, end)
  } by {
    if @file(id) is some(found) { punch_needs_no_room(found, @store, start, end) }
  }
}

proof fn Volume.shrinking_touches_the_rest(self, id: FileId, size: Int) {
  claim every block: Int {
    if 0 <= size < @size_of(id) and @is_shared(id, block) {
      @touches(block, size, max_size) == (block >= size / @block_size())
    }
  } by {
    prove @kind_at(id, block) is not none
    prove block * @block_size() < @size_of(id) <= max_size
  }
}

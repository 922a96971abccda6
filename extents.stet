// Enormous, mostly empty files, each mapped by a tree of extents on a simulated device.
//
// Offsets, lengths and sizes are in bytes. An Extent, a Usage and the counts of space are in
// blocks. A call that fails has changed nothing.

pub module

import ./core/catalog
import ./core/device
import ./core/extent
import ./core/file { File }
import ./core/load { load }
import ./core/problem
import ./core/range { Range }
import ./core/spec/extent_list {
  held_blocks, holes, home_in, is_merged, is_ordered, written_blocks,
}
import ./core/spec/forest { extents_per_node }
import ./core/spec/layout { extents_of, has_room, set_aside_is_enough }
import ./core/spec/volume { file_at, file_was_edited, is_valid, keeps_others, next_number }
import ./core/store { Store }

pub type Device = device.Device
pub type BlockSize = device.BlockSize
pub type Extent = extent.Extent
pub type Kind = extent.Kind
pub type Usage = file.Usage
pub type Problem = problem.Problem
pub type Shortage = problem.Shortage

// The most bytes that a file or a device can have.
pub const max_size = device.max_size

// A volume never gives two files the same id, even after the first has been deleted.
pub type FileId = distinct Int

// A device, and the files on it.
pub type Volume { store: Store }
  claim is_valid(@store)

// Makes a volume with no files, whatever the device held. It takes one block.
pub fn Volume.format(take blank: Device) -> Volume fails Problem {
  Volume { store: catalog.format(blank) }
}

// Finds the files on a device that was formatted before. It reads and checks every tree.
pub fn Volume.open(take formatted: Device) -> Volume fails Problem {
  Volume { store: load(formatted) }
}

// Gives the device back. It's up to date after every call, so there's nothing to flush.
pub fn Volume.into_device(take self) -> Device { take @store.device }

pub fn Volume.device(self) -> read Device { @store.device }

// The blocks that hold nothing.
pub fn Volume.free_blocks(self) -> Int { @store.space.size() }

// The free blocks, apart from those that are set aside so that the files' trees can always grow.
pub fn Volume.available_blocks(self) -> Int { @store.available }

// Makes a file that's all a hole. It takes one block, whatever its size.
pub fn Volume.create(edit self, size: Int = 0) -> FileId fails Problem {
  FileId(catalog.add(edit @store, checked_range(0, size).end))
}

// Frees all that a file occupies. Its id finds nothing from then on.
pub fn Volume.delete(edit self, id: FileId) fails Problem { catalog.remove(edit @store, Int(id)) }

// Growing a file adds a hole. Shrinking it frees the blocks that are wholly past its new end.
pub fn Volume.resize(edit self, id: FileId, size: Int) fails Problem {
  file = @find(id)
  file.resize(edit @store, checked_range(0, size).end)
  proof file_was_edited(old @store, @store, Int(id), file)
}

// Lists the files, oldest first.
pub fn Volume.files(self) -> List<FileId> {
  catalog.numbers(@store.device).map(number => FileId(number))
}

pub fn Volume.size(self, id: FileId) -> Int fails Problem { @find(id).size(@store.device) }

pub fn Volume.usage(self, id: FileId) -> Usage fails Problem { @find(id).usage(@store.device) }

// Lists a file's extents in order. Whatever lies between them is a hole.
pub fn Volume.extents(self, id: FileId) -> List<Extent> fails Problem {
  @find(id).tree.extents(@store.device)
}

// Returns the bytes in a range, which are fewer than `length` only if the file ends first.
pub fn Volume.read(self, id: FileId, offset: Int, length: Int) -> List<u8> fails Problem {
  found = @find(id)
  range = found.readable(@store.device, checked_range(offset, length))
  var bytes = List.filled(range.length(), u8(0))
  found.read(@store.device, range, edit bytes)
  bytes
}

// Like `read`, but into the front of the caller's buffer. Returns how many bytes it read.
pub fn Volume.read_into(self, id: FileId, offset: Int, edit buffer: [u8]) -> Int fails Problem {
  found = @find(id)
  range = found.readable(@store.device, checked_range(offset, buffer.size))
  found.read(@store.device, range, edit buffer[..range.length()])
  range.length()
}

// Writes all of the bytes or none, and grows the file if they go past its end. Only the holes that
// it fills need space.
pub fn Volume.write(edit self, id: FileId, offset: Int, bytes: [u8]) fails Problem {
  file = @find(id)
  file.write(edit @store, checked_range(offset, bytes.size), bytes)
  proof file_was_edited(old @store, @store, Int(id), file)
}

// Gives blocks to every hole that a range touches, so that no write to it can fail for lack of
// space. They still read as zeros, and what was already written stays. It grows the file as `write`
// does.
pub fn Volume.reserve(edit self, id: FileId, offset: Int, length: Int) fails Problem {
  file = @find(id)
  file.reserve(edit @store, checked_range(offset, length))
  proof file_was_edited(old @store, @store, Int(id), file)
}

// Makes a range read as zeros, and frees exactly the blocks that lie wholly inside it. It never
// changes the file's size, and never needs space.
pub fn Volume.punch(edit self, id: FileId, offset: Int, length: Int) fails Problem {
  file = @find(id)
  file.punch(edit @store, checked_range(offset, length))
  proof file_was_edited(old @store, @store, Int(id), file)
}

// Returns the first offset, at or after this one, that's in a written block, or none if the file
// has no more. It jumps over reserved ranges as well as holes.
pub fn Volume.next_data(self, id: FileId, offset: Int) -> Int? fails Problem {
  @find(id).next_data(@store.device, checked_range(offset, 0).start)
}

// Returns the first offset, at or after this one, that's in a hole or a reserved range, or else the
// file's size. It's none if the offset is at or past the end.
pub fn Volume.next_hole(self, id: FileId, offset: Int) -> Int? fails Problem {
  @find(id).next_hole(@store.device, checked_range(offset, 0).start)
}

fn Volume.find(self, id: FileId) -> File fails Problem { catalog.find(@store, Int(id)) }

fn checked_range(offset: Int, length: Int) -> Range fails Problem {
  Range.checked(offset, length) else fail :out_of_range
}

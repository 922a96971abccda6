// Rules about several calls. Each function makes the real calls, so its claim is proved of them.

import ./extents { FileId, Problem, Volume }

// Whatever is written to one file, another reads as it did.
pub fn write_leaves_other_file_alone(
  edit volume: Volume,
  written: FileId,
  other: FileId,
  offset: Int,
  bytes: [u8],
  from: Int,
  length: Int,
) -> Bool fails Problem {
  claim if succeeds and other != written { result }

  before = volume.read(other, from, length)
  volume.write(written, offset, bytes)
  volume.read(other, from, length) == before
}

// A snapshot reads as its source did, though that's then written and deleted.
pub fn snapshot_outlives_source(
  edit volume: Volume,
  disk: FileId,
  offset: Int,
  bytes: [u8],
  from: Int,
  length: Int,
) -> Bool fails Problem {
  claim if succeeds { result }

  before = volume.read(disk, from, length)
  snapshot = volume.clone(disk)
  volume.write(disk, offset, bytes)
  volume.delete(disk)
  volume.read(snapshot, from, length) == before
}

pub fn write_reads_back(edit volume: Volume, file: FileId, offset: Int, bytes: [u8]) -> Bool
    fails Problem {
  claim if succeeds { result }

  volume.write(file, offset, bytes)
  volume.read(file, offset, bytes.size) == bytes
}

// If a volume's device opens again, it has the same files, with the same sizes, bytes and holes.
pub fn reopened(take volume: Volume) -> Volume fails Problem {
  claim if succeeds {
    result.next_id() == volume.next_id() and every file: FileId {
      result.has(file) == volume.has(file)
        and result.size_of(file) == volume.size_of(file)
        and (every offset: Int { result.byte_at(file, offset) == volume.byte_at(file, offset) })
        and every block: Int { result.kind_at(file, block) == volume.kind_at(file, block) }
    }
  }

  Volume.open(volume.into_device())
}

// Another file can take every block that's left, and the reserved range can still be written.
pub fn reservation_is_honored(
  edit volume: Volume,
  file: FileId,
  rival: FileId,
  offset: Int,
  bytes: [u8],
  taken: Int,
) -> Bool fails Problem {
  claim if succeeds { result }

  volume.reserve(file, offset, bytes.size)
  prove volume.alone_has(file, offset, offset + bytes.size)
  volume.reserve(rival, 0, taken)
  prove volume.has(file) and volume.alone_has(file, offset, offset + bytes.size)
  volume.write(file, offset, bytes) catch _ { return false }
  true
}

// Another file can take every block that's left, and any part of the zeroed range can still be
// written, even if it was shared or a hole.
pub fn zeroed_range_can_be_written(
  edit volume: Volume,
  file: FileId,
  rival: FileId,
  start: Int,
  length: Int,
  offset: Int,
  bytes: [u8],
  taken: Int,
) -> Bool fails Problem {
  claim if succeeds and start <= offset and offset + bytes.size <= start + length { result }

  volume.zero(file, start, length)
  prove volume.alone_has(file, start, start + length)
  volume.reserve(rival, 0, taken)
  prove volume.has(file) and volume.alone_has(file, start, start + length)
  volume.write(file, offset, bytes) catch _ { return false }
  true
}

// All of a zeroed range can be read, even what was past the file's end, and it's all zeros.
pub fn zeroed_range_reads_zeros(edit volume: Volume, file: FileId, offset: Int, length: Int) -> Bool
    fails Problem {
  claim if succeeds { result }

  volume.zero(file, offset, length)
  bytes = volume.read(file, offset, length)
  bytes.size == length and bytes.all(byte => byte == 0)
}

// Bytes that were cut off don't come back when the file grows.
pub fn regrown_file_reads_zeros(edit volume: Volume, file: FileId, size: Size, added: Size) -> Bool
    fails Problem {
  claim if succeeds { result }

  volume.resize(file, size)
  volume.resize(file, size + added)
  volume.read(file, size, added).all(byte => byte == 0)
}

// Returns the blocks that a terabyte file occupies after a byte is written at each of three spots.
pub fn blocks_for_three_spots(edit volume: Volume, a: Int, b: Int, c: Int) -> Int fails Problem {
  claim if succeeds and volume.block_size() == 4096 { result <= 4 }

  disk = volume.create(1 << 40)
  volume.write(disk, a, "x")
  volume.write(disk, b, "x")
  volume.write(disk, c, "x")
  proof if volume.block_size() == 4096 {
    volume.holds_at_most(disk, [a / 4096, b / 4096, c / 4096])
  }

  volume.usage(disk).total()
}

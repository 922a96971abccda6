import extents { FileId, Shortage, Usage, Volume, max_size }
import ./helpers { contents, ones, with_file, written, zeros }
import ./reopening { Reopening }

test "a clone shares its source's blocks until one of them is written" {
  var (volume, a) = Reopening.with_file(64, size: 8 * 4096)
  expect volume.free_blocks() == 54

  b = volume.clone(a)
  expect volume.free_blocks() == 53 and volume.device().written_blocks().size == 11
  expect volume.extents(a).size == 1 and volume.extents(b) == volume.extents(a)
  for file in [a, b] {
    expect volume.usage(file) == Usage { written: 8, reserved: 0, tree: 1 }
    expect volume.shared_blocks(file) == 8
    expect volume.usage(file).total() == 9
  }

  volume.write(b, 5000, "x")
  expect volume.free_blocks() == 52
    and volume.shared_blocks(a) == 7
    and volume.shared_blocks(b) == 7

  volume.write(a, 5000, "y")
  expect volume.free_blocks() == 52
  expect volume.contents(a) == concat([ones(5000), "y", ones(27_767)])
  expect volume.contents(b) == concat([ones(5000), "x", ones(27_767)])
}

test "copies merge, and deleting a file frees just the blocks that it alone has" {
  var (volume, a) = Reopening.with_file(64, size: 8 * 4096)
  b = volume.clone(a)
  for block in 2..=4 { volume.write(b, block * 4096, List.filled(4096, u8(0xbb))) }

  expect volume.extents(b).size == 3 and volume.extents(a).size == 1 and volume.free_blocks() == 50

  volume.delete(a)
  expect volume.free_blocks() == 54 and volume.shared_blocks(b) == 0
  expect volume.contents(b) == ones(8192) + List.filled(12_288, u8(0xbb)) + ones(12_288)

  volume.delete(b)
  expect volume.free_blocks() == 63 and volume.device().written_blocks() == [0]
}

test "a punch frees a block for its last holder, and copies those that it covers in part" {
  var (volume, a) = Reopening.with_file(64, size: 8 * 4096)
  b = volume.clone(a)
  c = volume.clone(b)
  volume.punch(a, 0, 8192)
  volume.punch(b, 0, 8192)
  expect volume.free_blocks() == 52
    and volume.usage(c).written == 8
    and volume.shared_blocks(c) == 6

  volume.punch(c, 0, 8192)
  expect volume.free_blocks() == 54

  volume.punch(a, 8292, 8192)
  expect volume.free_blocks() == 52
    and volume.usage(a).written == 5
    and volume.shared_blocks(a) == 3
  expect volume.contents(a) == zeros(8192) + ones(100) + zeros(8192) + ones(16_284)
  for file in [b, c] { expect volume.contents(file) == zeros(8192) + ones(24_576) }
}

test "reserved ranges stay with the source, and reserving copies shared blocks" {
  var (volume, a) = Reopening.with_file(16, size: 2 * 4096)
  volume.reserve(a, 0, 24_576)
  b = volume.clone(a)
  expect volume.free_blocks() == 7 and volume.size(b) == 24_576 and volume.usage(a).reserved == 4
  expect volume.usage(b) == Usage { written: 2, reserved: 0, tree: 1 }
  expect volume.shared_blocks(b) == 2

  volume.reserve(b, 0, 12_288)
  expect volume.free_blocks() == 4
  expect volume.usage(b) == Usage { written: 2, reserved: 1, tree: 1 }
  expect volume.shared_blocks(b) == 0
  for file in [a, b] { expect volume.contents(file) == ones(8192) + zeros(16_384) }
}

test "a full device refuses just the calls that need a copy, unless they give as much back" {
  var (volume, a) = Reopening.with_file(8, size: 4 * 4096)
  volume.reserve(a, 4 * 4096, 4096)
  b = volume.clone(a)
  expect volume.free_blocks() == 0

  before = volume.device_state()
  expect volume.write(a, 0, "x") fails :no_space(Shortage { needed: 1, available: 0 })
  expect volume.reserve(b, 0, 1) fails :no_space(Shortage { needed: 1, available: 0 })
  expect volume.punch(b, 0, 1) fails :no_space(Shortage { needed: 1, available: 0 })
  expect volume.resize(b, 100) fails :no_space(Shortage { needed: 1, available: 0 })
  expect volume.clone(a) fails :no_space(Shortage { needed: 1, available: 0 })
  expect volume.device_state() == before

  volume.write(a, 4 * 4096, ones(4096))
  volume.punch(b, 3 * 4096, 4096)
  expect volume.free_blocks() == 0

  volume.resize(a, 100)
  expect volume.free_blocks() == 1 and volume.contents(a) == ones(100)
  expect volume.contents(b) == ones(12_288) + zeros(8192)
}

test "a clone that has no room for its tree is refused, and uses no id" {
  var (volume, a) = Reopening.with_file(172, size: 166 * 4096)
  expect a == FileId(0)
  expect volume.clone(a) fails :no_space(Shortage { needed: 3, available: 2 })
  expect volume.clone(FileId(7)) fails :no_such_file
  expect volume.create() == FileId(1)
}

test "a clone can take the last available block" {
  var (volume, a) = Reopening.with_file(173, size: 166 * 4096)
  _ = volume.clone(a)
  expect volume.free_blocks() == 4 and volume.available_blocks() == 0
}

test "a clone is refused for its source first, then for its id, and then for space" {
  (full, a) = with_file(4, size: 2 * 4096)
  var device = full.into_device()
  device.edit_block(0).store_le64(8, u64(max_size))  // The size of the list of files.
  var volume = Volume.open(device)
  expect volume.clone(FileId(1)) fails :no_such_file
  expect volume.clone(a) fails :out_of_range
}

test "a copy is made whatever the bytes are, but not for an empty range, past the end or to grow" {
  var (volume, a) = Reopening.with_file(4, size: 4096)
  volume.resize(a, 100)
  b = volume.clone(a)
  expect volume.write(b, 0, ones(1)) fails :no_space(_)
  expect volume.punch(b, 99, 1) fails :no_space(_)

  volume.write(b, 50, "")
  volume.reserve(b, 50, 0)
  volume.punch(b, 50, 0)
  volume.punch(b, 200, 1)
  for size in [100, 9000, 4096] { volume.resize(b, size) }

  expect volume.shared_blocks(b) == 1 and volume.contents(b) == ones(100) + zeros(3996)
  expect volume.resize(b, 200) fails :no_space(_)
}

test "more files can share a block than 16 bits could count" {
  var (volume, last) = with_file(80_000, size: 4096)
  for _ in 0..70_000 { last = volume.clone(last) }
  volume = Volume.open(volume.into_device())
  for file in volume.files()[..70_000] {
    expect volume.shared_blocks(last) == 1
    volume.delete(file)
  }

  expect volume.shared_blocks(last) == 0 and contents(volume, last) == ones(4096)
  expect volume.free_blocks() == 80_000 - 3
}

test "the clone of a file that's only reserved is all a hole" {
  var (volume, a) = Reopening.with_file(16, size: 0)
  volume.reserve(a, 0, 8192)
  b = volume.clone(a)
  expect volume.size(b) == 8192 and volume.extents(b).is_empty() and volume.usage(b).total() == 1
  expect volume.next_data(b, 0) is none and volume.next_hole(b, 0) == 0
  expect volume.usage(a).reserved == 2 and volume.free_blocks() == 11
}

test "one write can cross a shared block, a reserved one and holes" {
  var (volume, a) = Reopening.with_file(64, size: 2 * 4096)
  volume.reserve(a, 8192, 4096)
  b = volume.clone(a)
  volume.write(a, 4196, "x".repeat(12_288))
  expect volume.size(a) == 16_484 and volume.shared_blocks(a) == 1 and volume.free_blocks() == 55
  expect volume.extents(a)
    == [written(0, 1, 2), written(1, 2, 6), written(2, 3, 4), written(3, 5, 7)]
  expect volume.contents(a) == concat([ones(4196), "x".repeat(12_288)])
  expect volume.contents(b) == ones(8192) + zeros(4096)
  expect volume.extents(b) == [written(0, 2, 2)]
}

test "a clone sets blocks aside for just its source's written blocks" {
  var (volume, a) = Reopening.with_file(172, size: 166 * 4096)
  expect volume.clone(a) fails :no_space(Shortage { needed: 3, available: 2 })

  volume.zero(a, 0, 4096)
  b = volume.clone(a)
  expect b == FileId(1) and volume.shared_blocks(b) == 165
  expect volume.usage(b) == Usage { written: 165, reserved: 0, tree: 1 }
  expect volume.free_blocks() == 3 and volume.available_blocks() == 0
}

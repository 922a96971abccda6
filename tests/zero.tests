import extents { Device, FileId, Shortage, Usage, Volume, max_size }
import ./helpers { ones, reserved, terabyte, written, zeros }
import ./reopening { Reopening }

test "whole blocks that are zeroed become reserved where they lie" {
  var (volume, a) = Reopening.with_file(64, size: 8 * 4096)
  volume.zero(a, 8192, 12_288)
  expect volume.extents(a) == [written(0, 2, 2), reserved(2, 5, 4), written(5, 8, 7)]
  expect volume.free_blocks() == 54
  expect volume.next_hole(a, 0) == 8192 and volume.next_data(a, 8192) == 20_480
  expect volume.device().written_blocks() == [0, 1, 2, 3, 7, 8, 9]

  volume.write(a, 8192, ones(12_288))
  expect volume.extents(a) == [written(0, 8, 2)]
}

test "a block that's zeroed in part stays written" {
  var (volume, a) = Reopening.with_file(64, size: 8 * 4096)
  volume.zero(a, 100, 8192)
  layout = [written(0, 1, 2), reserved(1, 2, 3), written(2, 8, 4)]
  expect volume.extents(a) == layout
  expect volume.contents(a) == ones(100) + zeros(8192) + ones(24_476)

  volume.zero(a, 20_000, 10)
  expect volume.extents(a) == layout
  expect volume.contents(a) == ones(100) + zeros(8192) + ones(11_708) + zeros(10) + ones(12_758)

  volume.write(a, 5000, "x")
  expect volume.read(a, 4096, 4096) == concat([zeros(904), "x", zeros(3191)])
}

test "zeroing past the end grows the file with reserved blocks" {
  var (volume, a) = Reopening.with_file(64, size: 2 * 4096)
  volume.zero(a, 4096, 10_000)
  expect volume.size(a) == 14_096 and volume.free_blocks() == 58
  expect volume.extents(a) == [written(0, 1, 2), reserved(1, 4, 3)]
}

test "a full device lets a file be zeroed, and written again" {
  var (volume, a) = Reopening.with_file(10, size: 8 * 4096)
  expect volume.free_blocks() == 0

  volume.zero(a, 0, 32_768)
  expect volume.extents(a) == [reserved(0, 8, 2)] and volume.next_data(a, 0) is none

  volume.write(a, 0, ones(32_768))
  expect volume.contents(a) == ones(32_768)
}

test "zeroing needs room for its holes, and loses no data if it's refused" {
  var (volume, a) = Reopening.with_file(11, size: 8 * 4096)
  before = volume.device_state()
  expect volume.zero(a, 0, 40_960) fails :no_space(Shortage { needed: 2, available: 1 })
  expect volume.device_state() == before

  volume.zero(a, 0, 36_864)
  expect volume.usage(a) == Usage { written: 0, reserved: 9, tree: 1 } and volume.free_blocks() == 0
  expect volume.shared_blocks(a) == 0
}

test "zeroing fills a file's holes so that it's contiguous again" {
  var (volume, a) = Reopening.with_file(64, size: 8 * 4096)
  for block in [1, 3, 5] { volume.punch(a, block * 4096, 4096) }
  volume.zero(a, 4 * 4096, 4096)
  expect volume.extents(a).has(reserved(4, 5, 6)) and volume.free_blocks() == 57

  volume.zero(a, 0, 32_768)
  expect volume.extents(a) == [reserved(0, 8, 2)] and volume.free_blocks() == 54
}

test "zeroing no bytes does nothing, and a missing file is refused before a bad range" {
  var (volume, a) = Reopening.with_file(64, size: 2 * 4096)
  before = volume.device_state()
  volume.zero(a, each(100, terabyte, max_size), 0)
  expect volume.zero(a, -1, 1) fails :out_of_range
  expect volume.zero(a, 0, -1) fails :out_of_range
  expect volume.zero(a, max_size - 1, 2) fails :out_of_range
  expect volume.zero(a, 1, Int.max_value()) fails :out_of_range
  expect volume.zero(FileId(7), -1, 1) fails :no_such_file
  expect volume.zero(a, 0, max_size) fails :no_space(_)
  expect volume.size(a) == 8192 and volume.device_state() == before
}

test "zeroing up to a file's end, short of its last block's, leaves that block written" {
  var (volume, a) = Reopening.with_file(64, size: 2 * 4096)
  volume.resize(a, 5000)
  volume.zero(a, 0, 5000)
  expect volume.contents(a) == zeros(5000) and volume.next_data(a, 0) == 4096
  expect volume.extents(a) == [reserved(0, 1, 2), written(1, 2, 3)]
}

// The larger file would take months if its blocks were visited one by one.
test "a huge file with three written spots is zeroed at once" {
  size = each(terabyte, max_size / 2)
  var volume = Volume.format(Device(2 * size / 4096))
  file = volume.create(size)
  for offset in [0, size / 2, size - 1] { volume.write(file, offset, "x") }

  volume.zero(file, 0, size)
  expect volume.usage(file) == Usage { written: 0, reserved: size / 4096, tree: 1 }
  expect volume.shared_blocks(file) == 0
  expect volume.device().written_blocks().size == 2
}

test "zeroing gives a file its own blocks in place of shared ones, and leaves its clone alone" {
  var (volume, a) = Reopening.with_file(64, size: 8 * 4096)
  b = volume.clone(a)
  volume.zero(a, 4196, 12_288)
  expect volume.extents(a) == [
    written(0, 1, 2),
    written(1, 2, 11),
    reserved(2, 4, 12),
    written(4, 5, 14),
    written(5, 8, 7),
  ]
  expect volume.contents(a) == ones(4196) + zeros(12_288) + ones(16_284)
  expect volume.extents(b) == [written(0, 8, 2)] and volume.contents(b) == ones(32_768)
  expect volume.free_blocks() == 49 and volume.shared_blocks(b) == 4

  // The clone is now those blocks' last holder, so they stay where they are.
  volume.zero(b, 4096, 16_384)
  expect volume.extents(b) == [written(0, 1, 2), reserved(1, 5, 3), written(5, 8, 7)]
  expect volume.free_blocks() == 49
}

test "zeroing needs room for each shared block, so that a later write doesn't" {
  var (volume, a) = Reopening.with_file(9, size: 4 * 4096)
  b = volume.clone(a)
  before = volume.device_state()
  expect volume.zero(a, 0, 16_384) fails :no_space(Shortage { needed: 4, available: 2 })
  expect volume.zero(a, 100, 8192) fails :no_space(Shortage { needed: 3, available: 2 })
  expect volume.device_state() == before

  volume.zero(a, 0, 5000)
  expect volume.free_blocks() == 0

  volume.write(a, 0, "x".repeat(5000))
  expect volume.contents(a) == concat(["x".repeat(5000), ones(11_384)])
    and volume.contents(b) == ones(16_384)
}

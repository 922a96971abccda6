import extents { Extent, FileId, Shortage, Usage, max_size }
import ./helpers { device_state, dirty_volume, ones, with_file, written, zeros }

test "a punch frees the whole blocks inside it, and zeroes its ends" {
  var volume = dirty_volume(16)
  file = volume.create()
  volume.write(file, 0, ones(5 * 4096))
  before = volume.free_blocks()

  volume.punch(file, 4097, 3 * 4096 - 2)
  expect volume.free_blocks() == before + 1
  expect volume.extents(file).map(extent => (extent.start, extent.end)) == [(0, 2), (3, 5)]
  expect volume.read(file, 0, 5 * 4096) == ones(4097) + zeros(3 * 4096 - 2) + ones(4097)
}

test "two punches that each cover half of a block don't free it" {
  var volume = dirty_volume(16)
  file = volume.create()
  volume.write(file, 0, ones(4096))
  for offset in [0, 2048] { volume.punch(file, offset, 2048) }
  expect volume.usage(file).written == 1 and volume.read(file, 0, 4096) == zeros(4096)
}

test "a short last block is only freed by a punch that reaches the block's end" {
  var volume = dirty_volume(16)
  file = volume.create()
  volume.write(file, 0, "short")
  volume.punch(file, 0, 5)
  expect volume.usage(file).written == 1

  volume.punch(file, 0, each(4096, max_size))
  expect volume.usage(file).written == 0 and volume.size(file) == 5
}

test "filling a punched hole again, in either order, leaves one extent" {
  var volume = dirty_volume(16)
  file = volume.create()
  volume.write(file, 0, ones(6 * 4096))
  volume.punch(file, 4096, 3 * 4096)
  for block in each([1, 2, 3], [3, 2, 1]) { volume.write(file, block * 4096, "x") }
  expect volume.extents(file) == [Extent { start: 0, end: 6, address: 2, kind: :written }]
}

test "a full device takes every punch, and the tree is freed with the data" {
  var volume = dirty_volume(403, 128)
  file = volume.create()
  volume.write(file, 0, ones(200 * 128))
  expect volume.available_blocks() == 0

  for block in 1..200 by 2 { volume.punch(file, block * 128, 128) }
  expect volume.extents(file).size == 100 and volume.usage(file).tree > 25

  volume.punch(file, 0, max_size)
  expect volume.usage(file) == Usage { written: 0, reserved: 0, tree: 1 }
  expect volume.shared_blocks(file) == 0
  expect volume.free_blocks() == 401
}

// The file ends partway through its fourth block.
test "a full device takes a punch that begins at or past the end of a cloned file" {
  var (volume, file) = with_file(7, size: 16_000)
  _ = volume.clone(file)
  expect volume.free_blocks() == 0

  before = device_state(volume)
  volume.punch(file, 16_100, 10)
  volume.punch(file, 16_000, 384)
  expect volume.shared_blocks(file) == 4 and device_state(volume) == before

  expect volume.punch(file, 15_999, 2) fails :no_space(Shortage { needed: 1, available: 0 })
  expect volume.punch(file, 0, 16_000) fails :no_space(Shortage { needed: 1, available: 0 })
  expect volume.punch(file, max_size - 1, 2) fails :out_of_range
  expect volume.punch(FileId(7), 16_100, 10) fails :no_such_file
}

test "a punch past the end of a file takes no block, and splits no extent" {
  var (volume, file) = with_file(64, size: 16_000)
  _ = volume.clone(file)
  expect volume.free_blocks() == 57

  volume.punch(file, 16_100, 10)
  expect volume.free_blocks() == 57 and volume.shared_blocks(file) == 4
  expect volume.extents(file) == [Extent { start: 0, end: 4, address: 2, kind: :written }]
}

test "a punch copies a shared last block once the file has grown past the punch's start" {
  var (volume, file) = with_file(64, size: 16_000)
  clone = volume.clone(file)
  volume.resize(file, 16_384)
  expect volume.free_blocks() == 57

  volume.punch(file, 16_100, 10)
  expect volume.free_blocks() == 56 and volume.shared_blocks(file) == 3
  expect volume.extents(file) == [written(0, 3, 2), written(3, 4, 7)]
  expect volume.size(clone) == 16_000
}

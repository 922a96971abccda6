import extents { Device, Extent, Usage, Volume, max_size }
import ./helpers { dirtied, dirty_volume, ones, terabyte, zeros }

test "a reserved range reads as zeros, even in blocks that were punched, or hold rubbish" {
  var volume = dirty_volume(5)
  file = volume.create()
  volume.write(file, 0, ones(3 * 4096))
  volume.punch(file, 0, 3 * 4096)
  if each(false, true) { volume = dirtied(volume) }
  volume.reserve(file, 0, 3 * 4096)
  expect volume.read(file, 0, 3 * 4096) == zeros(3 * 4096)

  volume.write(file, 5000, ones(1))
  expect volume.read(file, 0, 3 * 4096) == zeros(5000) + ones(1) + zeros(3 * 4096 - 5001)
}

test "reserving keeps what was written, and fills the holes around it" {
  var volume = dirty_volume(16)
  file = volume.create()
  volume.write(file, 4096, "kept")
  volume.reserve(file, 100, 2 * 4096)
  expect volume.extents(file).map(extent => extent.kind) == [:reserved, :written, :reserved]
  expect volume.read(file, 4096, 4) == "kept".bytes and volume.size(file) == 100 + 2 * 4096
}

test "a write splits a reserved extent in three, and writing the rest merges them again" {
  var volume = dirty_volume(16)
  file = volume.create()
  volume.reserve(file, 0, 5 * 4096)
  volume.write(file, 2 * 4096, "middle")
  expect volume.extents(file) == [
    Extent { start: 0, end: 2, address: 2, kind: :reserved },
    Extent { start: 2, end: 3, address: 4, kind: :written },
    Extent { start: 3, end: 5, address: 5, kind: :reserved },
  ]

  for block in [4, 0, 1, 3] { volume.write(file, block * 4096, "rest") }
  expect volume.extents(file) == [Extent { start: 0, end: 5, address: 2, kind: :written }]
}

test "a reserved terabyte is one extent, and none of its blocks is written" {
  var volume = Volume.format(Device(2 * terabyte / 4096))
  file = volume.create()
  for half in [0, terabyte / 2] { volume.reserve(file, half, terabyte / 2) }
  expect volume.usage(file) == Usage { written: 0, reserved: terabyte / 4096, tree: 1 }
  expect volume.shared_blocks(file) == 0
  expect volume.extents(file).size == 1 and volume.device().written_blocks().size == 2
}

// Writing every other block in order leaves each node half full, which makes the largest tree.
test "a full device takes every write to a reserved range" {
  var volume = dirty_volume(each(100, 300, 700), each(128, 256, 512, 4096))
  block_size = volume.device().block_size
  file = volume.create()
  var blocks = 0
  loop {
    volume.reserve(file, blocks * block_size, 1) catch :no_space(_) { break }
    blocks += 1
  }

  for block in 0..blocks by 2 { volume.write(file, block * block_size, "x") }
  expect volume.extents(file).size == blocks

  for block in 1..blocks by 2 { volume.write(file, block * block_size, "x") }
  expect volume.usage(file) == Usage { written: blocks, reserved: 0, tree: 1 }
  expect volume.shared_blocks(file) == 0
}

test "a quarter of the largest device can be reserved, opened again and freed" {
  block_size = each(128, 1 << 20)
  var volume = Volume.format(Device(max_size / block_size, block_size))
  file = volume.create()
  available = volume.available_blocks()
  expect volume.reserve(file, 0, max_size) fails :no_space(_)

  volume.reserve(file, max_size - max_size / 4, max_size / 4)
  volume.write(file, max_size - 1, "z")
  volume = Volume.open(volume.into_device())
  expect volume.next_data(file, 0) == max_size - block_size
  expect volume.next_hole(file, max_size - 1) == max_size

  volume.punch(file, 0, max_size)
  expect volume.available_blocks() == available
}

test "a file sets aside one block for every so many that it holds" {
  (block_size, held) = each((4096, 83), (512, 9), (128, 1))
  var volume = Volume.format(Device(1000, block_size))
  file = volume.create()
  before = volume.available_blocks()
  volume.reserve(file, 0, (held - 1) * block_size)
  expect volume.available_blocks() == before - (held - 1)

  volume.reserve(file, 0, held * block_size)
  expect volume.available_blocks() == before - held - 1
}

test "a write of any length clears the rest of its first and last blocks" {
  blocks = each(1, 2, 3, 59, 60, 61, 94, 256, 1025, 5000)
  var volume = dirty_volume(2 * blocks + 20, 128)
  size = (blocks + 2) * 128
  file = volume.create(size)
  if each(true, false) { volume.reserve(file, 0, size) }

  volume.write(file, 128 + 4, ones(blocks * 128 - 8))
  expect volume.read(file, 0, size) == zeros(132) + ones(blocks * 128 - 8) + zeros(132)
}

test "a long write near the start of a reserved range leaves zeros on both sides" {
  var volume = dirty_volume(400, 128)
  file = volume.create()
  volume.reserve(file, 0, 12_800)
  volume.write(file, 4, ones(12_000))
  expect volume.read(file, 0, 12_800) == zeros(4) + ones(12_000) + zeros(796)
}

import extents { Device, FileId, Shortage, Usage, Volume, max_size }
import ./helpers { device_state, dirty_volume, ones, terabyte, zeros }

test "a terabyte file with three written spots occupies four blocks" {
  var volume = dirty_volume(16)
  before = volume.free_blocks()
  disk = volume.create(terabyte)
  spots = [0, terabyte / 2, terabyte - 4]
  for offset in spots { volume.write(disk, offset, "spot") }

  expect volume.size(disk) == terabyte
  expect volume.usage(disk) == Usage { written: 3, reserved: 0, tree: 1 }
  expect volume.shared_blocks(disk) == 0
  expect before - volume.free_blocks() == 4
  for offset in spots { expect volume.read(disk, offset, 4) == "spot".bytes }
}

test "holes read as zeros, and so does the rest of a block that's partly written" {
  var volume = dirty_volume(16)
  file = volume.create(20_000)
  volume.write(file, 8190, ones(4))

  var buffer = ones(20_001)
  expect volume.read_into(file, 0, edit buffer) == 20_000
  expect buffer == zeros(8190) + ones(4) + zeros(11_806) + ones(1)
}

test "a write past the end grows the file, unless it's empty, and a read stops at the end" {
  var volume = dirty_volume(16)
  file = volume.create()
  volume.write(file, 10, "abc")
  volume.write(file, 5000, "")
  expect volume.size(file) == 13
  expect volume.read(file, 11, terabyte) == "bc".bytes
  expect volume.read(file, 99, 5).is_empty()
}

test "the last possible byte can be written, and no range can go past it" {
  var volume = dirty_volume(16, each(128, 4096))
  file = volume.create()
  volume.write(file, max_size - 1, "z")
  expect volume.read(file, max_size - 2, 2) == "\0z".bytes

  expect volume.write(file, each(-1, max_size, Int.max_value()), "z") fails :out_of_range
  expect volume.read(file, 0, -1) fails :out_of_range
  expect volume.create(max_size + 1) fails :out_of_range
  expect volume.create(-1) fails :out_of_range
}

test "a write that doesn't fit changes nothing, and a full device still takes an overwrite" {
  var volume = dirty_volume(6)
  file = volume.create()
  before = device_state(volume)
  expect volume.write(file, 1, ones(4 * 4096)) fails :no_space(Shortage { needed: 5, available: 4 })
  expect device_state(volume) == before

  volume.write(file, 0, ones(4 * 4096))
  volume.write(file, 4095, "ab")
  expect volume.read(file, 4094, 4) == [1, 'a', 'b', 1]
  expect volume.create() fails :no_space(_)
  expect volume.files() == [file]
}

test "an id that the volume never gave out finds nothing" {
  var volume = dirty_volume(4)
  _ = volume.create()
  expect volume.size(FileId(each(-1, 1, Int.max_value()))) fails :no_such_file
}

expect Volume.format(Device(0)) fails :no_space(Shortage { needed: 1, available: 0 })

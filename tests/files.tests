import extents { Device, FileId, Shortage, Usage, Volume, max_size }
import ./helpers { device_state, dirty_volume, ones, written, zeros }

test "bytes that were cut off don't come back when the file grows" {
  var volume = dirty_volume(16)
  file = volume.create()
  volume.write(file, 0, ones(3 * 4096))
  volume.resize(file, 4100)
  expect volume.usage(file).written == 2

  volume.resize(file, 3 * 4096)
  expect volume.read(file, 0, 3 * 4096) == ones(4100) + zeros(3 * 4096 - 4100)
  expect volume.resize(file, -1) fails :out_of_range
}

test "a deleted file's id doesn't find the file that takes its blocks" {
  var volume = dirty_volume(3)
  first = volume.create()
  volume.write(first, 0, "secret")
  volume.delete(first)

  second = volume.create(6)
  expect volume.read(second, 0, 6) == zeros(6)
  expect volume.read(first, 0, 6) fails :no_such_file
  expect volume.shared_blocks(first) fails :no_such_file
  expect volume.delete(first) fails :no_such_file
}

test "a file that takes a deleted file's root doesn't take its counts" {
  var volume = Volume.format(Device(1000, 128))
  deleted = volume.create()
  for block in 0..200 by 2 { volume.write(deleted, block * 128, "x") }
  volume.delete(deleted)

  file = volume.create()
  expect file == FileId(1) and volume.usage(file) == Usage { written: 0, reserved: 0, tree: 1 }

  volume.write(file, 0, "x")
  expect volume.usage(file) == Usage { written: 1, reserved: 0, tree: 1 }
  expect volume.extents(file) == [written(0, 1, 2)]
  expect volume.free_blocks() == 997 and volume.available_blocks() == 995
}

test "many files keep their own bytes, and deleting them frees every block" {
  var volume = dirty_volume(500, 128)
  before = (volume.free_blocks(), volume.available_blocks())
  var files = List<FileId>()
  for number in 0..100 {
    files.push(volume.create())
    volume.write(files[number], 0, "file {number}")
  }

  expect volume.files() == files
  for number in 0..100 by 2 { volume.delete(files[number]) }
  for number in 1..100 by 2 {
    expect volume.read(files[number], 0, 99) == "file {number}".bytes
    volume.delete(files[number])
  }

  expect volume.files().is_empty()
  expect (volume.free_blocks(), volume.available_blocks()) == before
}

test "a file isn't made when there's a block for its root, but none to set aside" {
  var volume = dirty_volume(2, 128)
  before = device_state(volume)
  expect volume.create() fails :no_space(Shortage { needed: 2, available: 1 })
  expect device_state(volume) == before
}

// The list of files sets aside one block for every so many files.
test "a device takes exactly as many files as it has room for" {
  (block_size, files_per_spare) = each((128, 1), (256, 3), (512, 9))
  block_count = each(1..=40)
  var volume = dirty_volume(block_count, block_size), count = 1
  while count + count / files_per_spare < block_count {
    _ = volume.create()
    count += 1
  }

  before = device_state(volume)
  expect volume.create() fails :no_space(_)
  expect device_state(volume) == before and volume.available_blocks() >= 0
}

test "the last id can be used, and then no more files are made" {
  block_size = each(128, 1 << 20)
  var device = dirty_volume(6, block_size).into_device()

  // The list of files has a block for each id that was ever given out, and this word is its size.
  device.edit_block(0).store_le64(8, u64(max_size - block_size))
  var volume = Volume.open(device)
  last = volume.create()
  volume.write(last, 0, "last")
  expect last == FileId(max_size / block_size - 1)

  volume = Volume.open(volume.into_device())
  expect volume.files() == [last] and volume.read(last, 0, 9) == "last".bytes
  volume.delete(last)
  expect volume.create() fails :out_of_range
  expect volume.files().is_empty()
}

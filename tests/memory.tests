// A block takes memory just when it's among its device's written blocks.

import extents { Device, Volume }
import ./helpers { ones, terabyte, zeros }

test "a log that's punched from the front keeps only its last blocks in memory" {
  var volume = Volume.format(Device(1_048_576))
  log = volume.create()
  entry = ones(4096)
  for index in 0..250_000 {
    volume.write(log, index * 4096, entry)
    volume.punch(log, 0, max(index - 1, 0) * 4096)
  }

  expect volume.device().written_blocks().size == 4
}

test "files that replace each other keep only the last one's root in memory" {
  var volume = Volume.format(Device(1_048_576))
  var previous = volume.create()
  for _ in 1..250_000 {
    next = volume.create()
    volume.delete(previous)
    previous = next
  }

  expect volume.device().written_blocks().size == 2
}

test "the device forgets a punched block, and then all of a deleted file" {
  var volume = Volume.format(Device(16))
  file = volume.create()
  volume.write(file, 0, List.filled(12_288, u8(0xaa)))
  expect volume.device().written_blocks().size == 5

  second = volume.extents(file)[0].address + 1
  volume.punch(file, 100, 8192)
  expect volume.device().written_blocks().size == 4
  expect volume.device().block(second) == zeros(4096)
  expect volume.read(file, 0, 12_288)
    == List.filled(100, u8(0xaa)) + zeros(8192) + List.filled(3996, u8(0xaa))

  volume.delete(file)
  expect volume.device().written_blocks() == [0]
}

test "the device forgets the nodes of a tree that has shrunk" {
  var volume = Volume.format(Device(4096, 128))
  file = volume.create()
  for block in 0..400 by 2 { volume.write(file, block * 128, "x") }
  volume.resize(file, 0)
  expect volume.device().written_blocks().size == 2
  expect Volume.open(volume.into_device()).files() == [file]
}

test "punching a reserved terabyte forgets the one block of it that was written" {
  var volume = Volume.format(Device(1 << 30))
  file = volume.create()
  volume.reserve(file, 0, terabyte)
  volume.write(file, 4096, "x")
  volume.punch(file, 0, terabyte)
  expect volume.device().written_blocks().size == 2
}

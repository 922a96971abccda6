// A block takes memory just when it's among its device's written blocks.

import extents { Device, Volume }
import random
import ./helpers { ones, terabyte, zeros }

test "a log that's punched from the front keeps only its last blocks in memory" {
  var volume = Volume.format(Device(1_048_576))
  log = volume.create()
  entry = ones(4096)
  for index in 0..250_000 {
    volume.write(log, index * 4096, entry)
    volume.punch(log, 0, max(index - 1, 0) * 4096)
  }

  expect volume.device().written_blocks().size == 4
}

test "files that replace each other keep only the last one's root in memory" {
  var volume = Volume.format(Device(1_048_576))
  var previous = volume.create()
  for _ in 1..250_000 {
    next = volume.create()
    volume.delete(previous)
    previous = next
  }

  expect volume.device().written_blocks().size == 2
}

test "the device forgets a punched block, and then all of a deleted file" {
  var volume = Volume.format(Device(16))
  file = volume.create()
  volume.write(file, 0, List.filled(12_288, u8(0xaa)))
  expect volume.device().written_blocks().size == 5

  second = volume.extents(file)[0].address + 1
  volume.punch(file, 100, 8192)
  expect volume.device().written_blocks().size == 4
  expect volume.device().block(second) == zeros(4096)
  expect volume.read(file, 0, 12_288)
    == List.filled(100, u8(0xaa)) + zeros(8192) + List.filled(3996, u8(0xaa))

  volume.delete(file)
  expect volume.device().written_blocks() == [0]
}

test "the device forgets the nodes of a tree that has shrunk" {
  var volume = Volume.format(Device(4096, 128))
  file = volume.create()
  for block in 0..400 by 2 { volume.write(file, block * 128, "x") }
  volume.resize(file, 0)
  expect volume.device().written_blocks().size == 2
  expect Volume.open(volume.into_device()).files() == [file]
}

test "punching a reserved terabyte forgets the one block of it that was written" {
  var volume = Volume.format(Device(1 << 30))
  file = volume.create()
  volume.reserve(file, 0, terabyte)
  volume.write(file, 4096, "x")
  volume.punch(file, 0, terabyte)
  expect volume.device().written_blocks().size == 2
}

// What's in every block of a device before it's formatted. The first two are blank.
type Start = nothing | zeros | rubbish

fn expect_memory_follows_files(volume: Volume) {
  device = volume.device()
  rubbish = List.filled(device.block_size, u8(0xee))
  kept = Set.of(device.written_blocks().filter(address => device.block(address) != rubbish))
  var reserved = 0
  for extent in volume.files().flat_map(file => volume.extents(file)) {
    if extent.kind is :reserved { reserved += extent.length() }
    for address in extent.address..extent.address + extent.length() {
      expect kept.has(address) == (extent.kind is :written)
    }
  }

  expect kept.size == device.block_count - volume.free_blocks() - reserved
}

fn take_random_step(edit volume: Volume, edit rng: random.Rng) {
  files = volume.files()
  if files.is_empty() or rng.chance(0.15) {
    _ = volume.create()
    return
  }

  // Half of the steps go to the oldest file, so that its tree grows as well as the list's.
  file = files[if rng.chance(0.5) { 0 } else { rng.below(files.size) }]
  offset = rng.below(100 * 128)
  length = rng.below(if rng.chance(0.95) { 3 * 128 } else { 100 * 128 })
  match rng.below(22) {
    0 => volume.delete(file)
    1 => volume.resize(file, offset)
    2 => volume = Volume.open(volume.device())
    3..=7 => volume.punch(file, offset, length)
    8..=11 => volume.reserve(file, offset, length)
    12 => _ = volume.clone(file)
    13..=14 => volume.zero(file, offset, length)
    else => volume.write(file, offset, List.filled(length, u8(rng.below(2))))
  }
}

test "after any call, just the roots, nodes and data take memory" (start: Start, seed: u32) {
  var device = Device(600, 128), rng = random.new(seed)
  if start is not :nothing {
    for address in 0..600 {
      device.edit_block(address).fill(if start is :zeros { 0 } else { 0xee })
    }
  }

  var volume = Volume.format(device)
  for _ in 0..200 {
    expect_memory_follows_files(volume)
    take_random_step(edit volume, edit rng) catch :no_space(_) {}
  }

  for file in volume.files() {
    volume.delete(file)
    expect_memory_follows_files(volume)
  }
}

test "formatting a device that was filled with zeros gives their memory back" {
  var device = Device(8)
  for address in 0..8 { device.edit_block(address).fill(0) }
  expect Volume.format(device).device().written_blocks() == [0]
}

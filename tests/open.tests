import extents { Device, FileId, Volume, max_size }
import random
import ./helpers { dirty_volume, ones, terabyte }

test "a copy of a device's written blocks opens with the same files" {
  var volume = Volume.format(Device(1 << 20))
  disk = volume.create(terabyte)
  deleted = volume.create()
  volume.write(disk, terabyte / 2, "middle")
  volume.delete(deleted)

  original = volume.into_device()
  var clone = Device(original.block_count)
  for address in original.written_blocks() {
    clone.edit_block(address).copy_from(original.block(address))
  }

  var reopened = Volume.open(clone)
  expect reopened.files() == [disk] and reopened.read(disk, terabyte / 2, 6) == "middle".bytes
  expect reopened.create() != deleted
}

expect Volume.open(Device(each(0, 8))) fails :damaged(0)

// Block 1 is the file's root. Its extents are file blocks 0 and 1 at address 2, and 5 at address 4.
fn small_device() -> Device {
  var volume = dirty_volume(16, 256)
  file = volume.create()
  volume.write(file, 0, ones(512))
  volume.write(file, 5 * 256, "end")
  volume.into_device()
}

// Sets some of the root's 8-byte words, as core/node.stet lays them out.
fn opens_with(words: [(Int, Int)]) -> Bool {
  var device = small_device()
  for (at, value) in words { device.edit_block(1).store_le64(at, u64.wrap(value)) }
  _ = Volume.open(device) catch :damaged(1) { return false }
  true
}

test "a root that breaks a rule is refused" {
  expect opens_with([(8, terabyte)])
  expect not opens_with([(0, 0)])  // It has no signature.
  expect not opens_with([(8, each(-1, max_size + 1))])  // The size is impossible.
  expect not opens_with([(8, each(5 * 256, 5 * 256 + 2))])  // There's data past the end.
  expect not opens_with([(16, 4)])  // The count of blocks is wrong.
  expect not opens_with([(48, 1)])  // The extents overlap in the file.
  expect not opens_with([(48, 2)])  // The extents should have been merged.
  expect not opens_with([(56, each(-1, 0, 1, 3, 16))])  // The block is in use, or doesn't exist.

  // The length is impossible.
  expect not opens_with([(64, each(0, Int.min_value(), Int.max_value()))])

  // The tree would have no room to grow.
  expect not opens_with([(8, terabyte), (16, 14), (64, 12)])
}

fn fragmented_device() -> Device {
  var volume = dirty_volume(200, 128)
  files = [volume.create(), volume.create()]
  for block in 0..60 {
    file = files[Int(block % 4 == 0)]
    if block % 3 == 0 {
      volume.reserve(file, block * 128, 100)
    } else {
      volume.write(file, block * 128, "x")
    }
  }

  volume.into_device()
}

fn exercise(edit volume: Volume, file: FileId) {
  _ = volume.read(file, 0, 8000)
  _ = (volume.next_data(file, 1000), volume.next_hole(file, 1000), volume.usage(file))
  volume.punch(file, 1000, 3000)
  volume.write(file, 500, ones(2000))
  expect volume.read(file, 500, 2000) == ones(2000)
  volume.delete(file)
}

test "a device with a damaged node is refused, or else works" (seed: u32) {
  var rng = random.new(seed)
  sound = fragmented_device()
  nodes = sound.written_blocks().filter(address => sound.block(address)[1] == sound.block(0)[1])
  for _ in 0..50 {
    var device = sound
    edit target = device.edit_block(nodes[rng.below(nodes.size)])
    if rng.chance(0.5) {
      target[rng.below(128)] ^= u8(1 << rng.below(8))
    } else {
      values = [rng.below(200), -rng.below(200), 1 << 55, Int.min_value(), Int.max_value()]
      target.store_le64(8 * rng.below(16), u64.wrap(values[rng.below(values.size)]))
    }

    var volume = Volume.open(device) catch :damaged(_) { continue }
    for file in volume.files() { exercise(edit volume, file) }
    expect volume.free_blocks() == 199
  }
}

test "a leaf whose lengths would overflow their sum is refused before they're added" {
  var device = fragmented_device()
  var address = 1  // This is the first file's root, and the loop goes down to its first leaf.
  while device.block(address).load_le16(4) > 0 {
    address = Int(device.block(address).load_le64(32))
  }

  device.edit_block(address).store_le64(40, u64(Int.max_value()))
  expect address != 1
  expect Volume.open(device) fails :damaged(_)
}

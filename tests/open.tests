import extents { Device, FileId, Kind, Volume, max_size }
import random
import ./helpers { dirty_volume, ones, terabyte }

test "a copy of a device's written blocks opens with the same files" {
  var volume = Volume.format(Device(1 << 20))
  disk = volume.create(terabyte)
  deleted = volume.create()
  volume.write(disk, terabyte / 2, "middle")
  volume.delete(deleted)

  original = volume.into_device()
  var clone = Device(original.block_count)
  for address in original.written_blocks() {
    clone.edit_block(address).copy_from(original.block(address))
  }

  var reopened = Volume.open(clone)
  expect reopened.files() == [disk] and reopened.read(disk, terabyte / 2, 6) == "middle".bytes
  expect reopened.create() != deleted
}

// The level of a tree's root, as core/node.stet lays it out.
fn level_at(device: Device, root: Int) -> Int { device.block(root).load_le16(4) }

fn expect_reopens(volume: Volume) {
  reopened = Volume.open(volume.device())
  expect reopened.files() == volume.files()
  expect reopened.free_blocks() == volume.free_blocks()
  expect reopened.available_blocks() == volume.available_blocks()
  for file in volume.files() {
    expect reopened.extents(file) == volume.extents(file)
    expect reopened.usage(file) == volume.usage(file)
  }
}

// Extents that are added in order leave each node half full, which makes the deepest tree.
test "a file with a deep tree opens again, at small and large block sizes" {
  (block_size, extent_count, level) =
    each((128, 5000, 11), (512, 3000, 3), (4096, 15_000, 2), (1 << 20, 44_000, 1))

  var volume = Volume.format(Device(1 << 20, block_size))
  file = volume.create()
  for index in 0..extent_count { volume.reserve(file, 2 * index * block_size, 1) }
  expect level_at(volume.device(), 1) == level
  expect_reopens(volume)
}

test "a volume opens again after many files have come and gone" (seed: u32) {
  var volume = dirty_volume(700, 128), rng = random.new(seed)
  var files = List<FileId>()
  for _ in 0..150 {
    file = volume.create()
    volume.write(file, 0, "file {Int(file)}")
    files.push(file)
    if rng.chance(0.3) { volume.delete(files.remove(rng.below(files.size))) }
  }

  expect level_at(volume.device(), 0) >= 2
  expect_reopens(volume)

  volume = Volume.open(volume.into_device())
  expect volume.files() == files
  for file in files { expect volume.read(file, 0, 99) == "file {Int(file)}".bytes }
}

expect Volume.open(Device(each(0, 8, 1 << 50))) fails :blank

test "a device that was filled with zeros is blank, until its very last byte is set" {
  var device = Device(8)
  for address in 0..8 { device.edit_block(address).fill(0) }
  expect Volume.open(device) fails :blank

  device.edit_block(7)[4095] = 1
  expect Volume.open(device) fails :damaged(0)
}

test "a device with one byte that isn't zero is damaged, wherever that is" {
  var device = Device(each(8, 1 << 50))
  device.edit_block(each(0, 3, device.block_count - 1))[each(0, 2000, 4095)] = 0x80
  expect Volume.open(device) fails :damaged(0)
}

test "a volume whose first block was zeroed is damaged, and not blank" {
  var volume = Volume.format(Device(8))
  _ = volume.create()
  var device = volume.into_device()
  device.edit_block(0).fill(0)
  expect Volume.open(device) fails :damaged(0)
}

test "a volume isn't found on a device with another block size" {
  original = Volume.format(Device(8, 256)).into_device()
  var other = Device(8, each(128, 512))
  other.edit_block(0)[..128].copy_from(original.block(0)[..128])
  expect Volume.open(other) fails :damaged(0)
}

// Block 1 is the file's root. Its extents are file blocks 0 and 1 at address 2, and 5 at address 4.
fn small_device() -> Device {
  var volume = dirty_volume(16, 256)
  file = volume.create()
  volume.write(file, 0, ones(512))
  volume.write(file, 5 * 256, "end")
  volume.into_device()
}

// Sets some of the root's 8-byte words, as core/node.stet lays them out.
fn opens_with(words: [(Int, Int)]) -> Bool {
  var device = small_device()
  for (at, value) in words { device.edit_block(1).store_le64(at, u64.wrap(value)) }
  _ = Volume.open(device) catch :damaged(1) { return false }
  true
}

test "a root that breaks a rule is refused" {
  expect opens_with([(8, terabyte)])
  expect not opens_with([(0, 0)])  // It has no signature.
  expect not opens_with([(8, each(-1, max_size + 1))])  // The size is impossible.
  expect not opens_with([(8, each(5 * 256, 5 * 256 + 2))])  // There's data past the end.
  expect not opens_with([(16, 4)])  // The count of blocks is wrong.
  expect not opens_with([(48, 1)])  // The extents overlap in the file.
  expect not opens_with([(48, 2)])  // The extents should have been merged.
  expect not opens_with([(56, each(-1, 0, 1, 3, 16))])  // The block is in use, or doesn't exist.

  // The length is impossible.
  expect not opens_with([(64, each(0, Int.min_value(), Int.max_value()))])

  // The tree would have no room to grow.
  expect not opens_with([(8, terabyte), (16, 14), (64, 12)])
}

// Block 0 is the root of the list of files. Its one extent is the file's root.
test "a list of files that breaks a rule is refused" {
  (at, value) = each(
    (40, -1),      // The extent is reserved, though its block holds a good root.
    (8, 256 + 1),  // The size isn't a whole number of blocks.
    (8, 0),        // There's a file past the end, so its id would be given out again.
    (32, 0),       // The list is its own file.
  )

  var device = small_device()
  device.edit_block(0).store_le64(at, u64.wrap(value))
  expect Volume.open(device) fails :damaged(0)
}

// Two files of one block each, whose roots are at 1 and 2. The first's block is at 3, and the
// second's extent has been pointed at the given address.
fn cross_linked(kinds: [Kind], offset: Int, address: Int) -> Device {
  var volume = dirty_volume(16)
  for index, file in [volume.create(), volume.create()] {
    match kinds[index] {
      :written => volume.write(file, index * offset, "x")
      :reserved => volume.reserve(file, index * offset, 1)
    }
  }

  var device = volume.into_device()
  expect Volume.open(device) succeeds
  device.edit_block(2).store_le64(32, u64(address))
  device
}

test "two files may share written data at the same offset" {
  volume = Volume.open(cross_linked([:written, :written], 0, 3))
  expect volume.files().map(file => volume.shared_blocks(file)) == [1, 1]
  expect volume.free_blocks() == 12 and volume.available_blocks() == 12
}

test "two files that share a block in any other way are refused" {
  expect Volume.open(cross_linked([:written, :written], 4096, 3)) fails :damaged(2)
  expect Volume.open(cross_linked([:written, :reserved], 0, 3)) fails :damaged(2)
  expect Volume.open(cross_linked([:reserved, each(Kind.all)], 0, 3)) fails :damaged(2)

  // The roots at 1 and 2 are written blocks 0 and 1 of the list of files.
  expect Volume.open(
    cross_linked([:written, :written], each(0, 4096), each(0, 1, 2))
  ) fails :damaged(2)
}

test "a clone can't have a block twice, at another offset, or where a node is" {
  var volume = dirty_volume(40, 128)
  source = volume.create()
  for block in 0..10 by 2 {
    volume.write(source, block * 128, ones(if block == 2 { 256 } else { 1 }))
  }

  volume.write(source, 20 * 128, "x")
  volume.resize(volume.clone(source), 4 * 128)
  var device = volume.into_device()
  expect Volume.open(device) succeeds

  // This sets the address of the second of the clone's two extents, which has two blocks.
  root = Int(device.block(0).load_le64(56))
  device.edit_block(root).store_le64(56, each(2, 4, 37, 39))
  expect Volume.open(device) fails :damaged(root)
}

fn fragmented_device() -> Device {
  var volume = dirty_volume(200, 128)
  files = [volume.create(), volume.create()]
  for block in 0..60 {
    file = files[Int(block % 4 == 0)]
    if block % 3 == 0 {
      volume.reserve(file, block * 128, 100)
    } else {
      volume.write(file, block * 128, "x")
    }
  }

  volume.into_device()
}

fn exercise(edit volume: Volume, file: FileId) {
  _ = volume.read(file, 0, 8000)
  _ = (volume.next_data(file, 1000), volume.next_hole(file, 1000))
  _ = (volume.usage(file), volume.shared_blocks(file))
  volume.punch(file, 1000, 3000)
  volume.write(file, 500, ones(2000))
  expect volume.read(file, 500, 2000) == ones(2000)
  volume.delete(file)
}

test "a device with a damaged node is refused, or else works" (seed: u32) {
  var rng = random.new(seed)
  sound = fragmented_device()
  nodes = sound.written_blocks().filter(address => sound.block(address)[1] == sound.block(0)[1])
  for _ in 0..50 {
    var device = sound
    edit target = device.edit_block(nodes[rng.below(nodes.size)])
    if rng.chance(0.5) {
      target[rng.below(128)] ^= u8(1 << rng.below(8))
    } else {
      values = [rng.below(200), -rng.below(200), 1 << 55, Int.min_value(), Int.max_value()]
      target.store_le64(8 * rng.below(16), u64.wrap(values[rng.below(values.size)]))
    }

    var volume = Volume.open(device) catch :damaged(_) { continue }
    for file in volume.files() { exercise(edit volume, file) }
    expect volume.free_blocks() == 199
  }
}

// The first file's first leaf, and its parent.
fn first_leaf(device: Device) -> (Int, Int) {
  var parent = 0, address = 1
  while level_at(device, address) > 0 {
    (parent, address) = (address, Int(device.block(address).load_le64(32)))
  }

  (address, parent)
}

test "a leaf whose lengths would overflow their sum is refused before they're added" {
  var device = fragmented_device()
  (address, _) = first_leaf(device)
  device.edit_block(address).store_le64(40, u64(Int.max_value()))
  expect address != 1
  expect Volume.open(device) fails :damaged(_)
}

test "a node that disagrees with its parent is refused" {
  var device = fragmented_device()
  (_, parent) = first_leaf(device)
  at = each(24, 40)  // These are the start and the weight of the parent's first entry.
  value = device.block(parent).load_le64(at)
  device.edit_block(parent).store_le64(at, value + 1)
  expect Volume.open(device) fails :damaged(parent)
}

test "a leaf with no signature, the wrong level, too few entries or too many is refused" {
  var device = fragmented_device()
  (leaf, _) = first_leaf(device)
  (at, value) = each((0, 0), (4, 1), (6, 0), (6, 1), (6, 5))
  device.edit_block(leaf).store_le16(at, u16(value))
  expect Volume.open(device) fails :damaged(leaf)
}

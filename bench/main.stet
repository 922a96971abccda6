// Times each call on a terabyte file that has a million extents.
// It checks the answers too, and exits with an error if one is wrong.
import extents { Device, FileId, Volume }
import random
import ./timing { time, verify }

const terabyte = 1 << 40
const block_size = 4096
const count = 1_000_000
const stride = terabyte / block_size / count * block_size

// A disk with written blocks that are spread over the whole terabyte.
fn scattered_writes(edit volume: Volume) {
  var offsets = List.filled_by(count, i => i * stride), rng = random.new(1)
  var block = List.filled(block_size, u8(1))
  disk = volume.create(terabyte)

  for title in ["write 4 KiB to a hole", "overwrite 4 KiB"] {
    rng.shuffle(edit offsets)
    time(
      title,
      count,
      () => for offset in offsets {
        block.store_le64(0, u64(offset))
        volume.write(disk, offset, block)
      },
    )
  }

  verify(volume.extents(disk).size == count, "the number of extents")
  Console.print(
    "  {count.with_commas()} extents take {volume.usage(disk).tree.with_commas()} tree blocks"
  )

  rng.shuffle(edit offsets)
  time(
    "read 4 KiB",
    count,
    () => for offset in offsets {
      _ = volume.read_into(disk, offset, edit block)
      verify(block.load_le64(0) == u64(offset), "a block's bytes")
    },
  )

  time(
    "jump to the next data",
    count,
    () => for offset in offsets {
      verify(volume.next_data(disk, max(offset - stride / 2, 0)) == offset, "the next data")
    },
  )

  time("punch 4 KiB", count, () => for offset in offsets { volume.punch(disk, offset, block_size) })
  verify(volume.usage(disk).total() == 1, "the blocks left after punching")
  volume.delete(disk)
}

// A reserved terabyte that's cut to pieces, with data only at its very end.
fn fragmented_reservation(edit volume: Volume) -> FileId {
  disk = volume.create()
  time("reserve a terabyte", 1, () => volume.reserve(disk, 0, terabyte))
  time(
    "punch 4 KiB out of it",
    count,
    () => for i in 0..count { volume.punch(disk, i * stride, block_size) },
  )

  volume.write(disk, terabyte - 1, "x")
  time(
    "jump over all the reserved extents",
    count,
    () => for i in 0..count {
      verify(volume.next_data(disk, i) == terabyte - block_size, "the data at the end")
    },
  )

  disk
}

fn sequential_writes(edit volume: Volume) {
  disk = volume.create()
  block = List.filled(block_size, u8(1))
  time("append 4 KiB", count, () => for i in 0..count { volume.write(disk, i * block_size, block) })
  verify(volume.extents(disk).size == 1, "the number of extents after appending")
  volume.delete(disk)
}

// Blocks that are written from the back can't merge, so this is a million extents with no hole.
fn backward_writes() {
  small = 512  // The blocks are small, to save memory.
  var volume = Volume.format(Device(2 * count, small))
  disk = volume.create(terabyte)
  for i in reverse 0..count { volume.write(disk, i * small, "x") }
  verify(volume.extents(disk).size == count, "the number of extents after writing backward")

  time(
    "jump over all the written extents",
    count,
    () => for i in 0..count {
      verify(volume.next_hole(disk, i) == count * small, "the next hole")
    },
  )

  var twin = disk
  time("clone the file, for each extent", count, () => { twin = volume.clone(disk) })
  verify(volume.extents(twin) == volume.extents(disk), "the clone's extents")

  start = Clock.monotonic()
  volume = Volume.open(volume.into_device())
  Console.print("open the volume with both: {Clock.monotonic() - start}")
  verify(volume.shared_blocks(twin) == count, "the shared blocks after opening")
  time("delete the source, for each extent", count, () => volume.delete(disk))
  verify(volume.shared_blocks(twin) == 0, "the shared blocks after deleting")
}

// Clones a gigabyte of data, then clones that clone, and so on.
fn chain_of_clones() {
  var volume = Volume.format(Device(1 << 20))
  var disk = volume.create(terabyte)
  bytes = List.filled_by(1 << 30, i => u8(i % 251))
  volume.write(disk, 0, bytes)
  stored = volume.device().written_blocks().size

  time("clone a gigabyte", 100, () => for _ in 0..100 { disk = volume.clone(disk) })
  verify(volume.device().written_blocks().size == stored + 100, "the blocks that clones take")

  for file in volume.files()[..100] { volume.delete(file) }
  verify(
    volume.size(disk) == terabyte and volume.shared_blocks(disk) == 0,
    "the last clone's usage",
  )
  verify(volume.read(disk, 0, bytes.size) == bytes, "the last clone's bytes")
}

// An image of one extent stays quick to clone, however much another clone has been changed.
fn changed_clone() {
  small = 512
  var volume = Volume.format(Device(1 << 30, small))
  image = volume.create()
  volume.write(image, 0, List.filled(count * small, u8(1)))
  disk = volume.clone(image)

  time(
    "write to a shared block",
    count / 2,
    () => for i in 0..count by 2 { volume.write(disk, i * small, "x") },
  )
  verify(volume.shared_blocks(image) == count / 2, "the blocks that are still shared")
  time("clone the image again", 1000, () => for _ in 0..1000 { _ = volume.clone(image) })
  time("reserve, for each shared block", count / 2, () => volume.reserve(disk, 0, count * small))
  verify(volume.shared_blocks(disk) == 0 and volume.shared_blocks(image) == count, "the copies")
}

// `read` returns a gigabyte at most, and `read_into` can fill more.
fn largest_reads() {
  gigabyte = 1 << 30
  var volume = Volume.format(Device(8))
  disk = volume.create(terabyte)
  volume.write(disk, 0, "hello")

  var bytes = List<u8>()
  time("read a gigabyte", 1, () => { bytes = volume.read(disk, 0, gigabyte) })
  verify(bytes.size == gigabyte and bytes.starts_with("hello\0"), "the largest read")
  verify(volume.read(disk, terabyte - gigabyte, terabyte).size == gigabyte, "the last gigabyte")

  bytes.push(1)
  verify(volume.read_into(disk, 1, edit bytes) == gigabyte + 1, "the size of a larger read_into")
  verify(bytes.starts_with("ello\0") and bytes[gigabyte] == 0, "the bytes of a larger read_into")
}

fn main() {
  largest_reads()
  backward_writes()
  chain_of_clones()
  changed_clone()

  var volume = Volume.format(Device(2 * terabyte / block_size))
  free = volume.free_blocks()

  scattered_writes(edit volume)
  sequential_writes(edit volume)
  disk = fragmented_reservation(edit volume)

  start = Clock.monotonic()
  volume = Volume.open(volume.into_device())
  Console.print("open the volume: {Clock.monotonic() - start}")
  time("delete the file, for each extent", count, () => volume.delete(disk))
  verify(volume.free_blocks() == free, "the free blocks at the end")
}

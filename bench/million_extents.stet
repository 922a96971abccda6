// Times writing, reading, reserving, punching, jumping, cloning, opening and deleting, on files
// that have a million extents or a million blocks.

import extents { Device, FileId, Volume }
import random
import ./common/answers { verify }
import ./common/sizes { block_size, million, sector_size, terabyte }
import ./common/timing { time }

const stride = terabyte / block_size / million * block_size

// A disk with written blocks that are spread over the whole terabyte.
fn scattered_writes(edit volume: Volume) {
  var offsets = List.filled_by(million, i => i * stride), rng = random.new(1)
  var block = List.filled(block_size, u8(1))
  disk = volume.create(terabyte)

  for title in ["write 4 KiB to a hole", "overwrite 4 KiB"] {
    rng.shuffle(edit offsets)
    time(
      title,
      million,
      () => for offset in offsets {
        block.store_le64(0, u64(offset))
        volume.write(disk, offset, block)
      },
    )
  }

  verify(volume.extents(disk).size == million, "the number of extents")
  Console.print(
    "  {million.with_commas()} extents take {volume.usage(disk).tree.with_commas()} tree blocks"
  )

  rng.shuffle(edit offsets)
  time(
    "read 4 KiB",
    million,
    () => for offset in offsets {
      _ = volume.read_into(disk, offset, edit block)
      verify(block.load_le64(0) == u64(offset), "a block's bytes")
    },
  )

  time(
    "jump to the next data",
    million,
    () => for offset in offsets {
      verify(volume.next_data(disk, max(offset - stride / 2, 0)) == offset, "the next data")
    },
  )

  time(
    "punch 4 KiB",
    million,
    () => for offset in offsets { volume.punch(disk, offset, block_size) },
  )
  verify(volume.usage(disk).total() == 1, "the blocks left after punching")
  volume.delete(disk)
}

// A reserved terabyte that's cut to pieces, with data only at its very end.
fn fragmented_reservation(edit volume: Volume) -> FileId {
  disk = volume.create()
  time("reserve a terabyte", 1, () => volume.reserve(disk, 0, terabyte))
  time(
    "punch 4 KiB out of it",
    million,
    () => for i in 0..million { volume.punch(disk, i * stride, block_size) },
  )

  volume.write(disk, terabyte - 1, "x")
  time(
    "jump over all the reserved extents",
    million,
    () => for i in 0..million {
      verify(volume.next_data(disk, i) == terabyte - block_size, "the data at the end")
    },
  )

  disk
}

fn sequential_writes(edit volume: Volume) {
  disk = volume.create()
  block = List.filled(block_size, u8(1))
  time(
    "append 4 KiB",
    million,
    () => for i in 0..million { volume.write(disk, i * block_size, block) },
  )
  verify(volume.extents(disk).size == 1, "the number of extents after appending")
  volume.delete(disk)
}

// Blocks that are written from the back can't merge, so this is a million extents with no hole.
fn backward_writes() {
  var volume = Volume.format(Device(2 * million, sector_size))
  disk = volume.create(terabyte)
  for i in reverse 0..million { volume.write(disk, i * sector_size, "x") }
  verify(volume.extents(disk).size == million, "the number of extents after writing backward")

  time(
    "jump over all the written extents",
    million,
    () => for i in 0..million {
      verify(volume.next_hole(disk, i) == million * sector_size, "the next hole")
    },
  )

  var twin = disk
  time("clone the file, for each extent", million, () => { twin = volume.clone(disk) })
  verify(volume.extents(twin) == volume.extents(disk), "the clone's extents")

  start = Clock.monotonic()
  volume = Volume.open(volume.into_device())
  Console.print("open the volume with both: {Clock.monotonic() - start}")
  verify(volume.shared_blocks(twin) == million, "the shared blocks after opening")
  time("delete the source, for each extent", million, () => volume.delete(disk))
  verify(volume.shared_blocks(twin) == 0, "the shared blocks after deleting")
}

fn main() {
  backward_writes()

  var volume = Volume.format(Device(2 * terabyte / block_size))
  free = volume.free_blocks()

  scattered_writes(edit volume)
  sequential_writes(edit volume)
  disk = fragmented_reservation(edit volume)

  start = Clock.monotonic()
  volume = Volume.open(volume.into_device())
  Console.print("open the volume: {Clock.monotonic() - start}")
  time("delete the file, for each extent", million, () => volume.delete(disk))
  verify(volume.free_blocks() == free, "the free blocks at the end")
}

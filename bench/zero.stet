// Times zeroing on a terabyte, on a million extents, and on a gigabyte that a snapshot shares.

import extents { Device, FileId, Volume }
import ./common/answers { verify }
import ./common/sizes { block_size, gigabyte, million, sector_size, terabyte }
import ./common/timing { time }

fn verify_all_reserved(volume: Volume, disk: FileId) {
  usage = volume.usage(disk)
  blocks = volume.size(disk) / volume.device().block_size
  verify(usage.written == 0 and usage.reserved == blocks, "the usage after zeroing")
}

fn three_spots() {
  var volume = Volume.format(Device(1 << 29))
  disk = volume.create(terabyte)
  for offset in [0, terabyte / 2, terabyte - 1] { volume.write(disk, offset, "x") }

  time("zero a terabyte with three written spots", 1, () => volume.zero(disk, 0, terabyte))
  verify_all_reserved(volume, disk)
}

// A written block, a reserved one and a hole, over and over.
fn fragmented_disk() {
  blocks = million / 2 * 3
  var volume = Volume.format(Device(2 * blocks, sector_size))
  disk = volume.create()
  volume.reserve(disk, 0, blocks * sector_size)
  for block in 0..blocks by 3 {
    volume.write(disk, block * sector_size, "x")
    volume.punch(disk, (block + 2) * sector_size, sector_size)
  }

  verify(volume.extents(disk).size == million, "the number of extents")
  time("zero a file, for each extent", million, () => volume.zero(disk, 0, blocks * sector_size))
  verify_all_reserved(volume, disk)
  verify(volume.extents(disk).size == 1, "the number of extents after zeroing")
  verify(volume.device().written_blocks().size == 2, "the blocks left in memory")
}

fn disk_with_snapshot() {
  var volume = Volume.format(Device(1 << 20))
  disk = volume.create()
  block = List.filled(block_size, u8(1))
  for offset in 0..gigabyte by block_size { volume.write(disk, offset, block) }
  snapshot = volume.clone(disk)

  time("zero a shared gigabyte", 1, () => volume.zero(disk, 0, gigabyte))
  verify_all_reserved(volume, disk)
  for offset in 0..gigabyte by block_size {
    verify(volume.read(snapshot, offset, block_size) == block, "the snapshot's bytes")
  }

  time("zero a written gigabyte", 1, () => volume.zero(snapshot, 0, gigabyte))
  verify_all_reserved(volume, snapshot)
  verify(volume.device().written_blocks().size == 3, "the blocks left in memory")
}

fn main() {
  three_spots()
  fragmented_disk()
  disk_with_snapshot()
}

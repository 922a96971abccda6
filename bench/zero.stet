// Times zeroing on a terabyte, on a million extents, and on a gigabyte that a snapshot shares.
// It checks the answers too, and exits with an error if one is wrong.
import extents { Device, FileId, Volume }
import ./timing { time, verify }

const gigabyte = 1 << 30
const terabyte = 1 << 40
const count = 1_000_000

fn verify_all_reserved(volume: Volume, disk: FileId) {
  usage = volume.usage(disk)
  blocks = volume.size(disk) / volume.device().block_size
  verify(usage.written == 0 and usage.reserved == blocks, "the usage after zeroing")
}

fn three_spots() {
  var volume = Volume.format(Device(1 << 29))
  disk = volume.create(terabyte)
  for offset in [0, terabyte / 2, terabyte - 1] { volume.write(disk, offset, "x") }

  time("zero a terabyte with three written spots", 1, () => volume.zero(disk, 0, terabyte))
  verify_all_reserved(volume, disk)
}

// A written block, a reserved one and a hole, over and over.
fn fragmented_disk() {
  small = 512  // The blocks are small, to save memory.
  blocks = count / 2 * 3
  var volume = Volume.format(Device(2 * blocks, small))
  disk = volume.create()
  volume.reserve(disk, 0, blocks * small)
  for block in 0..blocks by 3 {
    volume.write(disk, block * small, "x")
    volume.punch(disk, (block + 2) * small, small)
  }

  verify(volume.extents(disk).size == count, "the number of extents")
  time("zero a file, for each extent", count, () => volume.zero(disk, 0, blocks * small))
  verify_all_reserved(volume, disk)
  verify(volume.extents(disk).size == 1, "the number of extents after zeroing")
  verify(volume.device().written_blocks().size == 2, "the blocks left in memory")
}

fn disk_with_snapshot() {
  var volume = Volume.format(Device(1 << 20))
  disk = volume.create()
  block = List.filled(4096, u8(1))
  for offset in 0..gigabyte by 4096 { volume.write(disk, offset, block) }
  snapshot = volume.clone(disk)

  time("zero a shared gigabyte", 1, () => volume.zero(disk, 0, gigabyte))
  verify_all_reserved(volume, disk)
  for offset in 0..gigabyte by 4096 {
    verify(volume.read(snapshot, offset, 4096) == block, "the snapshot's bytes")
  }

  time("zero a written gigabyte", 1, () => volume.zero(snapshot, 0, gigabyte))
  verify_all_reserved(volume, snapshot)
  verify(volume.device().written_blocks().size == 3, "the blocks left in memory")
}

fn main() {
  three_spots()
  fragmented_disk()
  disk_with_snapshot()
}

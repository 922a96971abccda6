// Times a long chain of clones, and an image whose clone has been changed in many places.

import extents { Device, Volume }
import ./common/answers { verify }
import ./common/sizes { gigabyte, million, sector_size, terabyte }
import ./common/timing { time, time_within }

// Clones a gigabyte of data, then clones that clone, and so on.
fn chain_of_clones() {
  var volume = Volume.format(Device(1 << 20))
  var disk = volume.create(terabyte)
  bytes = List.filled_by(gigabyte, i => u8(i % 251))
  volume.write(disk, 0, bytes)
  stored = volume.device().written_blocks().size

  time("clone a gigabyte", 100, () => for _ in 0..100 { disk = volume.clone(disk) })
  verify(volume.device().written_blocks().size == stored + 100, "the blocks that clones take")

  for file in volume.files()[..100] { volume.delete(file) }
  verify(
    volume.size(disk) == terabyte and volume.shared_blocks(disk) == 0,
    "the last clone's usage",
  )
  verify(volume.read(disk, 0, bytes.size) == bytes, "the last clone's bytes")
}

// An image stays one extent while its clone is changed in every other block. So it stays quick to
// clone the image, and to million what it shares.
fn changed_clone(places: Int) {
  blocks = 2 * places
  var volume = Volume.format(Device(1 << 30, sector_size))
  image = volume.create()
  volume.write(image, 0, List.filled(blocks * sector_size, u8(1)))
  disk = volume.clone(image)

  Console.print("with a clone that's changed in {places.with_commas()} places:")
  time(
    "  write to a shared block",
    places,
    () => for i in 0..blocks by 2 { volume.write(disk, i * sector_size, "x") },
  )
  verify(volume.usage(disk).written == blocks, "the clone's usage")
  time_within(
    1s,
    "  count the shared blocks of one extent",
    1000,
    () => for _ in 0..1000 {
      verify(volume.shared_blocks(image) == places, "the shared blocks")
    },
  )

  time("  clone the image again", 1000, () => for _ in 0..1000 { _ = volume.clone(image) })
  time(
    "  reserve, for each shared block",
    places,
    () => volume.reserve(disk, 0, blocks * sector_size),
  )
  verify(volume.shared_blocks(disk) == 0 and volume.shared_blocks(image) == blocks, "the copies")
}

fn main() {
  chain_of_clones()
  for places in [40_000, million / 2] { changed_clone(places) }
}

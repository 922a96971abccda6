// Uses a terabyte virtual disk on a 4 MiB device, and backs up just the parts that have data.
import extents { Device, FileId, Volume }

const terabyte = 1 << 40

// A run of data can be far larger than memory, so a backup reads it a piece at a time.
const piece_size = 1 << 20

fn show(volume: Volume, disk: FileId, title: Str) {
  Console.print("{title}: {volume.usage(disk).total()} blocks in use")
  for extent in volume.extents(disk) {
    Console.print(
      "  blocks {extent.start}..{extent.end} are {extent.kind.name} at {extent.address}"
    )
  }
}

// Passes each part of the disk that has data to `save`, in order, with its offset.
pub fn back_up(volume: Volume, disk: FileId, save: fn(Int, [u8])) {
  // Any disk can be backed up, whatever is on it.
  claim succeeds == volume.has(disk)

  var offset = 0
  while volume.next_data(disk, offset) is some(start) {
    end = volume.next_hole(disk, start) else panic("data is always inside the file")
    for at in start..end by piece_size {
      save(at, volume.read(disk, at, min(piece_size, end - at)))
    }

    Console.print("Backed up {end - start} bytes from offset {start}")
    offset = end
  }
}

fn main() {
  var volume = Volume.format(Device(1024))
  disk = volume.create(terabyte)
  volume.write(disk, 0, "boot sector")
  volume.write(disk, terabyte / 2, "a document")
  volume.write(disk, terabyte - 512, "spare partition table")
  show(volume, disk, "Three spots written")

  journal = 1 << 20
  volume.reserve(disk, journal, 100 * 4096)
  volume.write(disk, journal, "first entry")
  volume.write(disk, journal + 4096, "second entry")
  show(volume, disk, "A journal reserved and begun")

  volume.punch(disk, journal + 50 * 4096, terabyte / 2)
  show(volume, disk, "Half the journal and the document punched out")

  // A real backup would store the bytes somewhere.
  back_up(Volume.open(volume.into_device()), disk, (_, _) => {})
}

// Backs up a disk of over a gigabyte, and starts up on it, with little memory to spare.
// It exits with an error if either takes more, or gives a wrong answer.
import extents { Device, FileId, Volume }
import tasks
import ../demo/main { back_up }
import ./timing { time, verify }

const megabyte = 1 << 20
const disk_size = 1025 * megabyte

// Each block begins with its own offset.
fn written_disk() -> (Volume, FileId) {
  var volume = Volume.format(Device(1 << 20)), block = List.filled(4096, u8(1))
  disk = volume.create()
  for offset in 0..disk_size by 4096 {
    block.store_le64(0, u64(offset))
    volume.write(disk, offset, block)
  }

  (volume, disk)
}

fn verify_backup(volume: Volume, disk: FileId) {
  var saved = 0, is_right = true
  back_up(volume, disk, (offset, bytes) => {
    if offset != saved { is_right = false }
    for at in 0..bytes.size by 4096 {
      if bytes.load_le64(at) != u64(offset + at) { is_right = false }
    }

    saved += bytes.size
  })

  verify(is_right and saved == disk_size, "the backup")
}

fn backup() {
  (volume, disk) = written_disk()
  limits = tasks.Limits { memory: 32 * megabyte }
  time(
    "back up 1,025 MiB in a row",
    1,
    () => tasks.isolated(limits: limits, () => verify_backup(volume, disk)),
  )
}

// This limit counts the device too.
fn start_up() {
  tasks.isolated(limits: tasks.Limits { memory: disk_size + 128 * megabyte }, () => {
    (written, disk) = written_disk()
    volume = Volume.open_or_format(written.into_device())
    verify(volume.files() == [disk], "the files after starting up")
    verify_backup(volume, disk)
  })
}

fn main() {
  backup()
  start_up()
}

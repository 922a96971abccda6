// Handles a gigabyte at once: the largest reads, and a backup and a start-up that have little
// memory to spare. It fails if either of those takes more.

import extents { Device, FileId, Volume }
import tasks
import ../demo/main { back_up }
import ./common/answers { verify }
import ./common/sizes { block_size, gigabyte, megabyte, terabyte }
import ./common/timing { time }

const disk_size = 1025 * megabyte

// Each block begins with its own offset.
fn written_disk() -> (Volume, FileId) {
  var volume = Volume.format(Device(1 << 20)), block = List.filled(block_size, u8(1))
  disk = volume.create()
  for offset in 0..disk_size by block_size {
    block.store_le64(0, u64(offset))
    volume.write(disk, offset, block)
  }

  (volume, disk)
}

fn verify_backup(volume: Volume, disk: FileId) {
  var saved = 0, is_right = true
  back_up(volume, disk, (offset, bytes) => {
    if offset != saved { is_right = false }
    for at in 0..bytes.size by block_size {
      if bytes.load_le64(at) != u64(offset + at) { is_right = false }
    }

    saved += bytes.size
  })

  verify(is_right and saved == disk_size, "the backup")
}

fn backup() {
  (volume, disk) = written_disk()
  limits = tasks.Limits { memory: 32 * megabyte }
  time(
    "back up 1,025 MiB in a row",
    1,
    () => tasks.isolated(limits: limits, () => verify_backup(volume, disk)),
  )
}

// This limit counts the device too.
fn start_up() {
  tasks.isolated(limits: tasks.Limits { memory: disk_size + 128 * megabyte }, () => {
    (written, disk) = written_disk()
    volume = Volume.open_or_format(written.into_device())
    verify(volume.files() == [disk], "the files after starting up")
    verify_backup(volume, disk)
  })
}

// `read` returns a gigabyte at most, and `read_into` can fill more.
fn largest_reads() {
  var volume = Volume.format(Device(8))
  disk = volume.create(terabyte)
  volume.write(disk, 0, "hello")

  var bytes = List<u8>()
  time("read a gigabyte", 1, () => { bytes = volume.read(disk, 0, gigabyte) })
  verify(bytes.size == gigabyte and bytes.starts_with("hello\0"), "the largest read")
  verify(volume.read(disk, terabyte - gigabyte, terabyte).size == gigabyte, "the last gigabyte")

  bytes.push(1)
  verify(volume.read_into(disk, 1, edit bytes) == gigabyte + 1, "the size of a larger read_into")
  verify(bytes.starts_with("ello\0") and bytes[gigabyte] == 0, "the bytes of a larger read_into")
}

fn main() {
  largest_reads()
  backup()
  start_up()
}

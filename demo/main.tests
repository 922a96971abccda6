import extents { Device, Volume }
import system { FakeLog, FakeStdout }

test "the demo starts with four blocks, and backs up three stretches of data" {
  var stdout = FakeStdout.new()
  code = with Console = edit stdout, Log = FakeLog.new() { main() }
  printed = stdout.out.utf8_lossy()
  expect code == 0
  expect printed.starts_with("Three spots written: 4 blocks in use\n")
  expect printed.ends_with("""
    Backed up 4096 bytes from offset 0
    Backed up 8192 bytes from offset 1048576
    Backed up 4096 bytes from offset 1099511623680

    """)
}

const megabyte = 1 << 20

// Its ends are near a whole number of half megabytes, so it often ends just where a piece does.
data Run { start: Halves, length: Halves, nudges: (i8, i8) }
type Halves = Int where 0 <= it <= 16
type Runs = List<Run> where it.size <= 4

test "a backup saves all of a disk's data once, in order, a little at a time" (runs: Runs) {
  var volume = Volume.format(Device(1 << 20))
  disk = volume.create()
  for index, run in runs {
    start = max(run.start * megabyte / 2 + run.nudges.0, 0)
    length = max(run.length * megabyte / 2 + run.nudges.1, 0)
    volume.write(disk, start, "run {index} of data".repeat(length / 13 + 1).bytes[..length])
  }

  var restored = List<u8>(), saved = 0
  with Console = FakeStdout.new() {
    back_up(volume, disk, (offset, bytes) => {
      expect offset >= restored.size and 0 < bytes.size <= 2 * megabyte
      restored.grow_to(offset, 0)
      restored.extend(bytes)
      saved += bytes.size
    })
  }

  expect restored == volume.read(disk, 0, volume.size(disk))
  expect saved.ceil_div(4096) == volume.usage(disk).written
}

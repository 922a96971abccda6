// Times scattered writes with a quota check after each, with clones and at several block sizes.
// It fails if the checks are slow.

import extents { Device, FileId, Volume }
import ./common/answers { verify }
import ./common/sizes { megabyte, million, sector_size, terabyte }
import ./common/timing { time, time_within }

// Writes to every other block, and checks the quota each time.
fn scatter(edit volume: Volume, disk: FileId, from: Int, to: Int) {
  for i in from..to {
    volume.write(disk, 2 * i * volume.device().block_size, "x")
    verify(volume.usage(disk).total() > i + 1, "the total after a write")
  }
}

fn verify_usage(volume: Volume, disk: FileId, written: Int, tree: Int, shared: Int) {
  usage = volume.usage(disk)
  verify(usage.written == written and usage.reserved == 0, "the written and reserved blocks")
  verify(usage.tree == tree, "the tree blocks")
  verify(volume.shared_blocks(disk) == shared, "the shared blocks")
}

fn time_checks(volume: Volume, disk: FileId, total: Int) {
  time_within(
    1s,
    "check with {volume.device().block_size}-byte blocks",
    40_000,
    () => for _ in 0..40_000 { verify(volume.usage(disk).total() == total, "the total") },
  )
}

fn unrelated_clone() {
  var volume = Volume.format(Device(1 << 20))
  note = volume.create()
  volume.write(note, 0, "x")
  _ = volume.clone(note)

  disk = volume.create(terabyte)
  time_within(
    1s,
    "write and check beside a clone",
    40_000,
    () => scatter(edit volume, disk, 0, 40_000),
  )
  verify_usage(volume, disk, written: 40_000, tree: 482, shared: 0)
}

fn disk_with_snapshot() {
  var volume = Volume.format(Device(1 << 20))
  disk = volume.create(terabyte)
  var snapshot = disk
  time_within(1s, "write and check with a snapshot", 40_000, () => {
    scatter(edit volume, disk, 0, 20_000)
    snapshot = volume.clone(disk)
    scatter(edit volume, disk, 20_000, 40_000)
  })

  for reopens in [false, true] {
    if reopens { volume = Volume.open(volume.into_device()) }
    verify_usage(volume, disk, written: 40_000, tree: 482, shared: 20_000)
    verify_usage(volume, snapshot, written: 20_000, tree: 241, shared: 20_000)
  }

  time_checks(volume, disk, 40_482)
  volume.delete(snapshot)
  verify_usage(volume, disk, written: 40_000, tree: 482, shared: 0)
}

fn sectors() {
  var volume = Volume.format(Device(1 << 22, sector_size))
  disk = volume.create(terabyte)
  time_within(
    10s,
    "write and check with 512-byte blocks",
    million,
    () => scatter(edit volume, disk, 0, million),
  )
  verify_usage(volume, disk, written: million, tree: 111_106, shared: 0)

  _ = volume.clone(disk)
  time_checks(volume, disk, million + 111_106)
  time(
    "count the shared blocks, for each extent",
    million,
    () => verify(volume.shared_blocks(disk) == million, "the shared blocks"),
  )
}

fn smallest_blocks() {
  var volume = Volume.format(Device(1 << 22, 128))
  disk = volume.create(terabyte)
  time_within(
    1s,
    "write and check with 128-byte blocks",
    40_000,
    () => scatter(edit volume, disk, 0, 40_000),
  )
  for reopens in [false, true] {
    if reopens { volume = Volume.open(volume.into_device()) }
    verify_usage(volume, disk, written: 40_000, tree: 39_989, shared: 0)
  }

  time_checks(volume, disk, 79_989)
  volume.punch(disk, 0, 5_120_000)
  verify_usage(volume, disk, written: 20_000, tree: 19_984, shared: 0)
  volume.punch(disk, 0, terabyte)
  verify(volume.usage(disk).total() == 1, "the total after punching it all")
}

// All of these extents fit in the root. They're reserved, to save memory.
fn largest_blocks() {
  var volume = Volume.format(Device(1 << 20, megabyte))
  disk = volume.create(terabyte)
  for i in 0..40_000 { volume.reserve(disk, 2 * i * megabyte, 1) }
  time_checks(volume, disk, 40_001)
}

fn main() {
  unrelated_clone()
  disk_with_snapshot()
  sectors()
  smallest_blocks()
  largest_blocks()
}

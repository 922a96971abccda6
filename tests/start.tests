import extents { Device, Usage, Volume }
import tasks
import ./helpers { ones, with_file }

const megabyte = 1 << 20

test "start-up formats a new device, unless it has no blocks" {
  volume = Volume.open_or_format(Device(8))
  expect volume.files().is_empty() and volume.free_blocks() == 7
  expect Volume.open_or_format(Device(0)) fails :no_space(_)
}

test "start-up refuses a device with one byte that isn't zero, wherever that is" {
  var device = Device(8)
  device.edit_block(each(0, 3, 7))[each(0, 4095)] = 1
  expect Volume.open_or_format(device) fails :damaged(0)
}

test "start-up keeps a volume whose files have all been deleted, so no id is used twice" {
  var volume = Volume.open_or_format(Device(8))
  deleted = volume.create()
  volume.delete(deleted)
  volume = Volume.open_or_format(volume.into_device())
  expect volume.create() != deleted
}

test "start-up finds what a zeroed file still shares with its clone" {
  var (volume, source) = with_file(64, size: 8 * 4096)
  clone = volume.clone(source)
  volume.zero(source, 4096, 8192)
  volume = Volume.open_or_format(volume.into_device())
  expect volume.usage(source) == Usage { written: 6, reserved: 2, tree: 1 }
  expect volume.usage(clone) == Usage { written: 8, reserved: 0, tree: 1 }
  expect volume.shared_blocks(source) == 6 and volume.shared_blocks(clone) == 6
  expect volume.free_blocks() == 51

  volume.delete(clone)
  expect volume.free_blocks() == 54 and volume.device().written_blocks().size == 8
}

type Contents = zeros | rubbish | file | file_and_clone
type BlockBits = Int where 10 <= it <= 18

// It holds 16 MiB, in memory.
fn device_with(contents: Contents, block_size: Int) -> Device {
  var device = Device(1 << 20, block_size)
  if contents is :zeros | :rubbish {
    for address in 0..16 * megabyte / block_size {
      device.edit_block(address).fill(if contents is :zeros { 0 } else { 0xee })
    }

    return device
  }

  var volume = Volume.format(device)
  disk = volume.create()
  for offset in 0..16 * megabyte by megabyte { volume.write(disk, offset, ones(megabyte)) }
  if contents is :file_and_clone { _ = volume.clone(disk) }
  volume.into_device()
}

test "start-up needs no room for a second device, whatever is on it" (
  contents: Contents,
  bits: BlockBits,
) {
  files = tasks.isolated(limits: tasks.Limits { memory: 24 * megabyte }, () => {
    device = device_with(contents, 1 << bits)
    volume = Volume.open_or_format(device) catch :damaged(_) { return none }
    some(volume.files().size)
  })

  expect files == match contents {
    :zeros => some(0)
    :rubbish => none
    :file => 1
    :file_and_clone => 2
  }
}

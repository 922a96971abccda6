import extents { Device, Extent, FileId, Volume }

pub const terabyte = 1 << 40

// The device starts full of rubbish, so that a block that's read before it's cleared shows up.
pub fn dirty_volume(block_count: Size, block_size: Int = 4096) -> Volume {
  var device = Device(block_count, block_size)
  for address in 0..block_count { device.edit_block(address).fill(0xee) }
  Volume.format(device)
}

// The same volume, with rubbish again in every block that its device has forgotten.
pub fn dirtied(take volume: Volume) -> Volume {
  var device = volume.into_device()
  kept = Set.of(device.written_blocks())
  for address in 0..device.block_count {
    if not kept.has(address) { device.edit_block(address).fill(0xee) }
  }

  Volume.open(device)
}

pub fn zeros(length: Int) -> List<u8> { List.filled(length, u8(0)) }

pub fn ones(length: Int) -> List<u8> { List.filled(length, u8(1)) }

// Every byte on a volume's device, and its counts of space.
pub fn device_state(volume: Volume) -> (List<List<u8>>, Int, Int) {
  device = volume.device()
  blocks = List.filled_by(device.block_count, address => copy device.block(address))
  (blocks, volume.free_blocks(), volume.available_blocks())
}

// A new volume, and a file on it that holds so many ones.
pub fn with_file(block_count: Size, size: Int) -> (Volume, FileId) {
  var volume = Volume.format(Device(block_count))
  file = volume.create()
  volume.write(file, 0, ones(size))
  (volume, file)
}

pub fn contents(volume: Volume, file: FileId) -> List<u8> {
  volume.read(file, 0, volume.size(file))
}

pub fn written(start: Size, end: Size, address: Size) -> Extent {
  Extent { start, end, address, kind: :written }
}

pub fn reserved(start: Size, end: Size, address: Size) -> Extent {
  Extent { start, end, address, kind: :reserved }
}

// A simulated block device. Only the blocks that have been written take memory, so a device can be
// far larger than the machine. It keeps a block's bytes until they're overwritten or discarded.

import ./extent { Span }

// The most bytes in a device or a file. It leaves room in an Int to round up to a whole block.
pub const max_size = 1 << 62

// A tree node fills one block. It needs room for four entries, and counts them in 16 bits.
pub type BlockSize = Int where 128 <= it <= 1 << 20 and it.is_power_of_two()

pub type Device {
  pub readonly block_size: BlockSize,
  pub readonly block_count: Size,
  blocks: Map<Int, List<u8>>,
  zeros: List<u8>,
  discards: Int = 0,  // How many blocks have left the map since it was last shrunk.
}
  claim @zeros == List.filled(@block_size, u8(0))
  claim every address, bytes in @blocks {
    0 <= address < @block_count and bytes.size == @block_size
  }

pub spec fn Device.contents(self, address: Int) -> [u8] {
  claim result.size == @block_size

  if @blocks.get(address) is some(bytes) { bytes } else { @zeros }
}

// Whether a block takes memory.
pub spec fn Device.stores(self, address: Int) -> Bool { @blocks.has(address) }

pub spec fn Device.is_blank(self) -> Bool {
  every address in 0..@block_count { @contents(address) == List.filled(@block_size, u8(0)) }
}

pub spec fn Device.is_like(self, other: Device) -> Bool {
  @block_size == other.block_size and @block_count == other.block_count
}

pub spec fn Device.agrees_at(self, other: Device, address: Int) -> Bool {
  @contents(address) == other.contents(address) and @stores(address) == other.stores(address)
}

pub spec fn Device.differs_only_at(self, other: Device, addresses: [Int]) -> Bool {
  @is_like(other) and every address: Int { addresses.has(address) or @agrees_at(other, address) }
}

// Makes a device whose blocks all hold zeros.
pub fn Device.new(block_count: Size, block_size: BlockSize = 4096) -> Device {
  require block_count <= max_size / block_size

  Device { block_size, block_count, blocks: Map(), zeros: List.filled(block_size, u8(0)) }
}

pub fn Device.block(self, address: Int) -> [u8] {
  require 0 <= address < @block_count
  claim result == @contents(address)

  if @blocks.get(address) is some(bytes) { bytes } else { @zeros }
}

// Returns the block itself, to be changed in place.
pub fn Device.edit_block(edit self, address: Int) -> edit [u8] {
  require 0 <= address < @block_count

  size = @block_size
  @blocks.get_or_insert_by(address, () => List.filled(size, u8(0)))[..]
}

// Copies a run of blocks to another place, which mustn't overlap it.
internal fn Device.copy_run(edit self, run: Span, to: Size) {
  require run.start <= run.end, to + run.length() <= @block_count
  require run.end <= to or to + run.length() <= run.start
  claim @is_like(old self) and every address: Int {
    if to <= address < to + run.length() {
      @contents(address) == (old self).contents(run.start + address - to)
    } else {
      @agrees_at(old self, address)
    }
  }

  for index in 0..run.length() {
    invariant every address: Int {
      if to <= address < to + index {
        @contents(address) == (old self).contents(run.start + address - to)
      } else {
        @agrees_at(old self, address)
      }
    }

    bytes = copy @block(run.start + index)
    @blocks[to + index] = bytes
  }
}

// It only reads the blocks that take memory, so it's quick on a huge device.
internal fn Device.has_only_zeros(self) -> Bool {
  claim result == @is_blank()

  @blocks.all((_, bytes) => bytes == @zeros)
}

// Forgets a run of blocks, so that they hold zeros and take no memory.
internal fn Device.discard(edit self, run: Span) {
  claim @is_like(old self) and every address: Int {
    if run.start <= address < run.end {
      not @stores(address)
    } else {
      @agrees_at(old self, address)
    }
  }

  before = @blocks.size
  if run.length() > before {
    @blocks.retain((address, _) => not run.start <= address < run.end)
  } else {
    for address in run.start..run.end { @blocks.swap_remove(address) }
  }

  // A map keeps the room of the entries that have left it. Shrinking it visits all of the others,
  // so that waits until several times as many have left.
  @discards += before - @blocks.size
  if @discards > 3 * @blocks.size {
    @blocks.shrink_to_fit()
    @discards = 0
  }
}

// The addresses of the blocks that take memory, in order: those that have been written, and haven't
// been discarded since. All the others hold zeros.
pub fn Device.written_blocks(self) -> List<Int> {
  claim every address: Int { result.has(address) == @stores(address) }

  @blocks.keys().sorted()
}

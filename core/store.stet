// What all the files on a device share.
//
// A file is charged for its blocks, and for the largest tree that they could ever need. Only a call
// that adds blocks has to ask for room, then, and it can ask before it changes anything. After that
// it can't run out, however extents and nodes split.

import ./device { BlockSize, Device }
import ./extent { Span }
import ./node { Node }
import ./problem { Problem, Shortage }
import ./space { FreeSpace }
import ./tally { Tally }

pub type Store {
  pub device: Device,
  pub space: FreeSpace,
  pub readonly sharers: Tally,   // How many files have each block, not counting the first.
  pub totals: Map<Int, Totals>,  // Each tree's, by the address of its root.
  pub readonly available: Int,   // The free blocks that aren't set aside for any tree.
}

// The written blocks and the nodes below a tree's root. A root has no room for these, so like the
// free space, they're worked out when a device is opened, and kept up to date from then on.
pub data Totals { written: Int = 0, nodes: Int = 0 }

// This is 1 for a free block and 0 for any other, so that it can be added to a block's other uses.
pub spec fn Store.free(self, address: Int) -> Int { Int(@space.is_free(address)) }

pub spec fn Store.is_shared(self, address: Int) -> Bool { @sharers.at(address) > 0 }

// Every block but the first is free, and none is set aside.
pub spec fn Store.is_unused(self) -> Bool {
  @available == @space.size() == @device.block_count - 1 and every address: Int {
    @space.is_free(address) == (0 < address < @device.block_count) and not @is_shared(address)
  }
}

// The catalog of files has its root here. No file is charged for it.
pub const first_block = 0

// Makes a store in which every block but the first is free.
pub fn Store.new(take device: Device) -> Store fails Problem {
  claim succeeds == (device.block_count > 0)
  claim if succeeds { identical(result.device, device) and result.is_unused() }

  var space = FreeSpace(device.block_count)
  if not space.take_exact(Span { start: first_block, end: first_block + 1 }) {
    fail :no_space(Shortage { needed: 1, available: 0 })
  }

  Store {
    available: space.size(),
    space,
    sharers: Tally(device.block_count),
    totals: Map(),
    device,
  }
}

// At worst, each block is an extent, and each node has only the minimum of m entries. Below the
// root there are then blocks/m + blocks/m² + … nodes, which is less than blocks/(m - 1).
// `nodes_are_few` in spec/forest.stet proves that, and `add_node` has its callers prove there's
// room.
fn charge(blocks: Int, block_size: BlockSize) -> Int {
  blocks + blocks / (node.min_entries(block_size) - 1)
}

// How many available blocks it takes for a file to go from holding one number of blocks to another.
pub fn Store.cost(self, held: Int, wanted: Int) -> Int {
  charge(wanted, @device.block_size) - charge(held, @device.block_size)
}

pub fn Store.check_available(self, needed: Int) fails Problem {
  if needed > @available { fail :no_space(Shortage { needed, available: @available }) }
}

pub fn Store.recharge(edit self, held: Int, wanted: Int) { @available -= @cost(held, wanted) }

// One more file has a run of blocks. It's charged for them like any others, but they take nothing
// from the free space, so that much is refunded.
pub fn Store.add_sharer(edit self, run: Span) {
  @sharers.add(run, 1)
  @available += run.length()
}

// One of the files that share a run of blocks no longer has it, and so loses that refund.
pub fn Store.remove_sharer(edit self, run: Span) {
  @sharers.add(run, -1)
  @available -= run.length()
}

// Nodes fill the device from its far end, so that they don't break up the runs of data.
pub fn Store.add_node(edit self, level: Int) -> Size {
  proved require @space.size() > 0
  claim @available == old @available and @space.size() == (old @space).size() - 1
  claim every other: Int {
    @free(other) + Int(other == result) == (old self).free(other)
  }

  claim @device.differs_only_at(old @device, [result])
  claim Node.of(@device.contents(result))
    == Node { level, file_size: 0, held_blocks: 0, entries: [] }

  address = @space.take_last() else panic("blocks are set aside for every tree node")
  node.format(edit @device.edit_block(address), level)
  address
}

pub fn Store.free_node(edit self, address: Int) {
  claim @available == old @available and @space.size() == (old @space).size() + 1
  claim every other: Int {
    @free(other) == (old self).free(other) + Int(other == address)
  }

  claim @device.differs_only_at(old @device, [address]) and not @device.stores(address)

  block = Span { start: address, end: address + 1 }
  @space.release(block)
  @device.discard(block)
}

// What all the files on a device share, and the books that are kept on them.
//
// A file is charged for its blocks, and for the largest tree that they could ever need. Only a call
// that adds blocks has to ask for room, then, and it can ask before it changes anything. After that
// it can't run out, however extents and nodes split.

import ./device { BlockSize, Device }
import ./extent { Span }
import ./node { Node }
import ./problem { Problem, Shortage }
import ./space { FreeSpace }
import ./spec/forest { below, extents_per_node, node_at, row_is_kept }
import ./tally { Tally }

pub type Store {
  pub device: Device,
  pub space: FreeSpace,
  pub readonly sharers: Tally,            // How many files have each block, not counting the first.
  pub readonly totals: Map<Int, Totals>,  // Each tree's, by the address of its root.
  pub readonly available: Int,            // The free blocks that aren't set aside for any tree.
}

// The written blocks and the nodes below a tree's root. A root has no room for these, so like the
// free space, they're worked out when a device is opened, and kept up to date from then on.
pub data Totals { written: Int = 0, nodes: Int = 0 }

// This is 1 for a free block and 0 for any other, so that it can be added to a block's other uses.
pub spec fn Store.free(self, address: Int) -> Int { Int(@space.is_free(address)) }

pub spec fn Store.is_shared(self, address: Int) -> Bool { @sharers.at(address) > 0 }

// Every block but the first is free, and none is set aside.
pub spec fn Store.is_unused(self) -> Bool {
  @available == @space.size() == @device.block_count - 1 and every address: Int {
    @space.is_free(address) == (0 < address < @device.block_count) and not @is_shared(address)
  }
}

pub spec fn Store.keeps_other_totals(self, before: Store, root: Int) -> Bool {
  every other: Int {
    other == root or @totals.get(other) == before.totals.get(other)
  }
}

pub spec fn Store.with_device(self, device: Device) -> Store { Store { ..self, device } }

// The catalog of files has its root here. No file is charged for it.
pub const first_block = 0

// Makes a store in which every block but the first is free.
pub fn Store.new(take device: Device) -> Store fails Problem {
  claim succeeds == (device.block_count > 0)
  claim if succeeds { identical(result.device, device) and result.is_unused() }

  var space = FreeSpace(device.block_count)
  if not space.take_exact(Span { start: first_block, end: first_block + 1 }) {
    fail :no_space(Shortage { needed: 1, available: 0 })
  }

  Store {
    available: space.size(),
    space,
    sharers: Tally(device.block_count),
    totals: Map(),
    device,
  }
}

// At worst, each block is an extent, and each node has only the minimum of m entries. Below the
// root there are then blocks/m + blocks/m² + … nodes, which is less than blocks/(m - 1).
// `nodes_are_few` in spec/forest.stet proves that, and `add_node` has its callers prove there's
// room.
fn charge(blocks: Int, block_size: BlockSize) -> Int {
  blocks + blocks / (node.min_entries(block_size) - 1)
}

// How many available blocks it takes for a file to go from holding one number of blocks to another.
pub fn Store.cost(self, held: Int, wanted: Int) -> Int {
  charge(wanted, @device.block_size) - charge(held, @device.block_size)
}

pub fn Store.check_available(self, needed: Int) fails Problem {
  if needed > @available { fail :no_space(Shortage { needed, available: @available }) }
}

pub fn Store.recharge(edit self, held: Int, wanted: Int) { @available -= @cost(held, wanted) }

// How many written and reserved blocks a file has, which its root records.
pub fn Store.held_by(self, root: Int) -> Int { node.held_blocks(@device.block(root)) }

// Records that a file has gained or lost blocks, and charges it for them.
pub fn Store.change_held(edit self, root: Int, gain: Int) {
  spec was = node_at(old @device, root)
  spec per_node = extents_per_node((old @device).block_size)
  proved require below(@device, root).uses(root) == 0
  claim @device.differs_only_at(old @device, [root])
  claim below(@device, root) == below(old @device, root)
  claim node_at(@device, root) == Node { ..was, held_blocks: was.held_blocks + gain }
  claim @available + gain + (was.held_blocks + gain) / per_node
    == old @available + was.held_blocks / per_node

  edit block = @device.edit_block(root)
  held = node.held_blocks(block)
  node.set_held_blocks(edit block, held + gain)
  @recharge(held, held + gain)
  proof row_is_kept(old @device, @device, was.entries, was.level)
}

// One more file has a run of blocks. It's charged for them like any others, but they take nothing
// from the free space, so that much is refunded.
pub fn Store.add_sharer(edit self, run: Span) {
  @sharers.add(run, 1)
  @available += run.length()
}

// One of the files that share a run of blocks no longer has it, and so loses that refund.
pub fn Store.remove_sharer(edit self, run: Span) {
  @sharers.add(run, -1)
  @available -= run.length()
}

// Makes a block that's already been taken into the root of a file that's all a hole.
pub fn Store.add_tree(edit self, root: Int, size: Int) {
  claim @device.differs_only_at(old @device, [root])
  claim node_at(@device, root) == Node { level: 0, file_size: size, held_blocks: 0, entries: [] }
  claim @totals.get(root) == Totals {} and @keeps_other_totals(old self, root)

  edit block = @device.edit_block(root)
  node.format(edit block, 0)
  node.set_file_size(edit block, size)
  @totals[root] = Totals {}
}

// Enters a tree that was found on the device in the books, and charges its file for its blocks.
pub fn Store.adopt_tree(edit self, root: Int, totals: Totals) {
  @recharge(0, @held_by(root))
  @totals[root] = totals
}

// Forgets a tree whose root has been freed.
pub fn Store.remove_tree(edit self, root: Int) { @totals.swap_remove(root) }

pub fn Store.add_to_totals(edit self, root: Int, written: Int, nodes: Int) {
  claim (old @totals).get(root) is some(was)
    and @totals.get(root) is some(now)
    and now.written == was.written + written
    and now.nodes == was.nodes + nodes
  claim @keeps_other_totals(old self, root)

  edit totals = @totals[root]
  totals.written += written
  totals.nodes += nodes
}

// Nodes fill the device from its far end, so that they don't break up the runs of data.
pub fn Store.add_node(edit self, level: Int) -> Size {
  proved require @space.size() > 0
  claim @available == old @available and @space.size() == (old @space).size() - 1
  claim every other: Int {
    @free(other) + Int(other == result) == (old self).free(other)
  }

  claim @device.differs_only_at(old @device, [result])
  claim Node.of(@device.contents(result))
    == Node { level, file_size: 0, held_blocks: 0, entries: [] }

  address = @space.take_last() else panic("blocks are set aside for every tree node")
  node.format(edit @device.edit_block(address), level)
  address
}

pub fn Store.free_node(edit self, address: Int) {
  claim @available == old @available and @space.size() == (old @space).size() + 1
  claim every other: Int {
    @free(other) == (old self).free(other) + Int(other == address)
  }

  claim @device.differs_only_at(old @device, [address]) and not @device.stores(address)

  block = Span { start: address, end: address + 1 }
  @space.release(block)
  @device.discard(block)
}

// Reads a volume back from its device. Free space isn't stored, but worked out by walking every
// tree. The walk checks all that the other modules take for granted, so they needn't.

import ./catalog { catalog }
import ./device { Device, max_size }
import ./extent { Extent, Span }
import ./file { File }
import ./node { Entry }
import ./problem { Problem }
import ./range { Range }
import ./space { FreeSpace }
import ./store { Store, first_block }
import ./tree { Tree }

// Each level at least doubles the extents, and a file has at most 2^55 blocks.
const max_level = 55

pub fn load(take device: Device) -> Store fails Problem {
  var store = Store(device) catch :no_space(_) { fail :damaged(first_block) }
  load_file(edit store, catalog)
  verify(catalog.size(store.device) % store.device.block_size == 0, first_block)

  for roots in catalog.tree.extents(store.device) {
    verify(roots.kind is :written, first_block)
    for root in roots.run().start..roots.run().end {
      load_file(edit store, File { tree: Tree { root } })
    }
  }

  store
}

fn verify(holds: Bool, address: Int) fails Problem {
  if not holds { fail :damaged(address) }
}

// What a walk has seen of one file so far.
type Walk { last: Extent? = none, held: Int = 0 }

fn load_file(edit store: Store, file: File) fails Problem {
  root = file.tree.root
  level = node.level(store.device.block(root))
  verify(level <= max_level, root)

  var walk = Walk {}
  walk.visit(store.device, edit store.space, root, level, if level > 0 { 2 } else { 0 })
  verify(walk.held == node.held_blocks(store.device.block(root)), root)

  contents = Range.checked(0, file.size(store.device)) else fail :damaged(root)
  if walk.last is some(last) { verify(ends_cleanly(store.device, last, contents), root) }

  verify(store.cost(0, walk.held) <= store.available, root)
  store.recharge(0, walk.held)
}

// Whether a file has no block past its end, and only zeros past it in its last block.
fn ends_cleanly(device: Device, last: Extent, contents: Range) -> Bool {
  if last.end <= contents.whole_blocks(device.block_size).end { return true }
  if last.end > contents.touched_blocks(device.block_size).end { return false }

  final_block = device.block(last.address_of(last.end - 1))
  last.kind is :reserved or final_block[contents.end % device.block_size..].all(byte => byte == 0)
}

// Takes each block below a node out of the free space, which finds any that's used twice.
// allow(may-not-terminate): each call is one level nearer the leaves, from at most max_level.
fn Walk.visit(
  edit self,
  device: Device,
  edit space: FreeSpace,
  address: Int,
  level: Int,
  min_count: Int,
) fails Problem {
  current = device.block(address)
  verify(node.has_signature(current) and node.level(current) == level, address)
  verify(min_count <= node.count(current) <= node.max_entries(device.block_size), address)

  for index in 0..node.count(current) {
    entry = node.entry(current, index)
    verify(0 <= entry.address < device.block_count, address)
    if level == 0 {
      verify(is_extent(device, entry), address)
      extent = entry.extent()
      verify(@can_follow(extent) and space.take_exact(extent.run()), address)
      @last = extent
      @held += extent.length()
    } else {
      verify(space.take_exact(Span { start: entry.address, end: entry.address + 1 }), address)
      @visit(device, edit space, entry.address, level - 1, node.min_entries(device.block_size))
      verify(entry == node.summary(device.block(entry.address), entry.address), address)
    }
  }
}

fn Walk.can_follow(self, extent: Extent) -> Bool {
  last = @last else return true
  last.end <= extent.start and last.merge(extent) is none
}

fn is_extent(device: Device, entry: Entry) -> Bool {
  entry.weight != 0
    and -device.block_count <= entry.weight <= device.block_count
    and 0 <= entry.start < max_size / device.block_size
}

// The list of a device's files. It's a sparse file itself, whose block n is the root of file n.
// It only grows, so the number of a deleted file is never used again.

import ./device { Device }
import ./extent { Span }
import ./file { File }
import ./mapping
import ./node
import ./problem { Problem }
import ./range { Range }
import ./store { Store, first_block }
import ./tree { Tree }

pub const catalog = File { tree: Tree { root: first_block } }

pub fn format(edit device: Device) { node.format(edit device.edit_block(first_block), 0) }

// Adds a file that's all a hole, and returns its number.
pub fn add(edit store: Store, size: Int) -> Int fails Problem {
  block_size = store.device.block_size
  range = Range.checked(catalog.size(store.device), block_size) else fail :out_of_range
  slot = range.touched_blocks(block_size)
  mapping.check_room(store, catalog.tree, slot)

  address = mapping.make_writable(edit store, catalog.tree, slot).extent.address
  catalog.grow_to_cover(edit store, range)
  edit root = store.device.edit_block(address)
  node.format(edit root, 0)
  node.set_file_size(edit root, size)
  slot.start
}

// Frees a file's blocks, its tree and its root.
pub fn remove(edit store: Store, number: Int) fails Problem {
  find(store.device, number).resize(edit store, 0)
  mapping.unmap(edit store, catalog.tree, Span { start: number, end: number + 1 })
}

pub fn find(device: Device, number: Int) -> File fails Problem {
  extent = catalog.tree.neighbors(device, number).before else fail :no_such_file
  if number >= extent.end { fail :no_such_file }
  File { tree: Tree { root: extent.address_of(number) } }
}

pub fn numbers(device: Device) -> List<Int> {
  catalog.tree.extents(device)
    .flat_map(extent => List.filled_by(extent.length(), i => extent.start + i))
}

import ./device { Device }
import ./extent { Span }
import ./mapping
import ./store { Store, first_block }
import ./tree { Tree }

pub fn span(start: Size, end: Size) -> Span { Span { start, end } }

// A new store, and a tree with no extents whose root is the first block. A node of 128 bytes holds
// four entries, and one of 256 holds nine, so small trees are deep.
pub fn empty_tree(block_count: Size, block_size: Int = 256) -> (Store, Tree) {
  var store = Store(Device(block_count, block_size))
  store.add_tree(first_block, size: 0)
  (store, Tree { root: first_block })
}

// Two files, whose blocks 0 to 7 are both at addresses 1 to 8.
pub fn twins(block_count: Size) -> (Store, Tree, Tree) {
  var (store, first) = empty_tree(block_count)
  second = Tree { root: store.add_node(0) }
  store.add_tree(second.root, size: 0)
  store.recharge(0, 1)  // The list of files would be charged for that root.
  written = mapping.make_writable(edit store, first, span(0, 8)).extent
  for block in 0..8 {
    store.device.edit_block(written.address_of(block)).fill(u8(block + 1))
  }

  mapping.share(edit store, second, written)
  (store, first, second)
}

import ./device { Device }
import ./extent { Span }
import ./mapping
import ./node
import ./store { Store, Totals, first_block }
import ./tree { Tree }

pub fn span(start: Size, end: Size) -> Span { Span { start, end } }

pub fn empty_file(block_count: Size) -> (Store, Tree) {
  var store = Store(Device(block_count, 256))
  node.format(edit store.device.edit_block(first_block), 0)
  store.totals[first_block] = Totals {}
  (store, Tree { root: first_block })
}

// Two files, whose blocks 0 to 7 are both at addresses 1 to 8.
pub fn twins(block_count: Size) -> (Store, Tree, Tree) {
  var (store, first) = empty_file(block_count)
  second = Tree { root: store.add_node(0) }
  store.totals[second.root] = Totals {}
  store.recharge(0, 1)
  written = mapping.make_writable(edit store, first, span(0, 8)).extent
  for block in 0..8 {
    store.device.edit_block(written.address_of(block)).fill(u8(block + 1))
  }

  mapping.share(edit store, second, written)
  (store, first, second)
}

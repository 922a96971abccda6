import ./problem { Shortage }
import ./store { Totals, first_block }

fn empty_file(block_count: Size) -> (Store, Tree) {
  var store = Store(Device(block_count, 256))
  node.format(edit store.device.edit_block(first_block), 0)
  store.totals[first_block] = Totals {}
  (store, Tree { root: first_block })
}

fn span(start: Size, end: Size) -> Span { Span { start, end } }

test "blocks that are added in order make one extent" {
  var (store, tree) = empty_file(100)
  for block in 20..30 {
    expect make_writable(edit store, tree, span(block, block + 1)).is_stale
  }

  expect tree.extents(store.device) == [Extent { start: 20, end: 30, address: 1, kind: :written }]
  expect not make_writable(edit store, tree, span(25, 40)).is_stale
}

test "extents that only touch on the device, or only in the file, stay apart" {
  var (store, tree) = empty_file(100)
  for block in [0, 2, 1] { _ = make_writable(edit store, tree, span(block, block + 1)) }
  expect tree.extents(store.device).map(extent => extent.address) == [1, 3, 2]
}

test "only the holes in a span need room" {
  var (store, tree) = empty_file(9)
  _ = make_writable(edit store, tree, span(2, 6))
  expect check_room(store, tree, span(1, 7)) succeeds
  expect check_room(store, tree, span(0, 8)) fails :no_space(Shortage { needed: 5, available: 3 })
}

// Two files, whose blocks 0 to 7 are both at addresses 1 to 8.
fn twins(block_count: Size) -> (Store, Tree, Tree) {
  var (store, first) = empty_file(block_count)
  second = Tree { root: store.add_node(0) }
  store.totals[second.root] = Totals {}
  store.recharge(0, 1)
  written = make_writable(edit store, first, span(0, 8)).extent
  for block in 0..8 {
    store.device.edit_block(written.address_of(block)).fill(u8(block + 1))
  }

  share(edit store, second, written)
  (store, first, second)
}

test "a shared block is freed and forgotten when the last file lets go of it" {
  var (store, first, second) = twins(100)
  unmap(edit store, first, span(2, 5))
  expect store.space.size() == 90 and store.device.written_blocks().size == 10

  unmap(edit store, second, span(0, 8))
  expect store.space.run_at(3) == span(3, 6)
  expect store.device.written_blocks() == [0, 1, 2, 6, 7, 8, 99]

  unmap(edit store, first, span(0, 8))
  expect store.space.size() == 98 and store.available == 98 and store.sharers.is_all_zeros()
}

test "a shared block is copied to be written, and then its last holder writes it in place" {
  var (store, first, second) = twins(100)
  own = Extent { start: 2, end: 4, address: 9, kind: :written }
  expect make_writable(edit store, second, span(2, 4)) == Writable { extent: own, is_stale: false }
  expect store.device.block(9) == store.device.block(3) and store.device.block(10)[0] == 4
  expect make_writable(edit store, first, span(2, 8)).extent == Extent { ..own, address: 3 }
}

test "a reservation needs room for its copies, which stay written" {
  var (store, _, second) = twins(18)
  expect reserve(edit store, second, span(5, 9)) fails :no_space(Shortage {
    needed: 5,
    available: 4,
  })

  reserve(edit store, second, span(6, 9))
  expect second.extents(store.device) == [
    Extent { start: 0, end: 6, address: 1, kind: :written },
    Extent { start: 6, end: 8, address: 9, kind: :written },
    Extent { start: 8, end: 9, address: 11, kind: :reserved },
  ]
}

test "a reservation doesn't copy the bytes of blocks that are about to be wiped" {
  var (store, _, second) = twins(100)
  reserve(edit store, second, span(2, 6), wiped: span(3, 5))
  expect second.extents(store.device)[1] == Extent { start: 2, end: 6, address: 9, kind: :written }
  expect store.device.written_blocks() == [0, 1, 2, 3, 4, 5, 6, 7, 8, 9, 12, 99]
  expect store.device.block(9)[0] == 3 and store.device.block(12)[0] == 6
}

test "a punch needs room for its copies, less what it gives back" {
  var (store, first, second) = twins(14)
  expect check_room_to_punch(store, second, span(0, 3), span(1, 2)) fails :no_space(Shortage {
    needed: 2,
    available: 0,
  })

  // With five blocks, it would set one fewer aside.
  expect check_room_to_punch(store, second, span(0, 5), span(1, 4)) fails :no_space(Shortage {
    needed: 1,
    available: 0,
  })

  unmap(edit store, first, span(2, 3))
  check_room_to_punch(store, second, span(0, 5), span(1, 4))
  unmap(edit store, second, span(1, 4))
  unshare(edit store, second, span(0, 5))
  expect store.available == 0 and count_shared(store, second, span(0, 8)) == 3
}

import ./helpers { empty_tree, span, twins }
import ./problem { Shortage }

test "blocks that are added in order make one extent" {
  var (store, tree) = empty_tree(100)
  for block in 20..30 {
    expect make_writable(edit store, tree, span(block, block + 1)).is_stale
  }

  expect tree.extents(store.device) == [Extent { start: 20, end: 30, address: 1, kind: :written }]
  expect not make_writable(edit store, tree, span(25, 40)).is_stale
}

test "extents that only touch on the device, or only in the file, stay apart" {
  var (store, tree) = empty_tree(100)
  for block in [0, 2, 1] { _ = make_writable(edit store, tree, span(block, block + 1)) }
  expect tree.extents(store.device).map(extent => extent.address) == [1, 3, 2]
}

test "a shared block is freed and forgotten when the last file lets go of it" {
  var (store, first, second) = twins(100)
  unmap(edit store, first, span(2, 5))
  expect store.space.size() == 90 and store.device.written_blocks().size == 10

  unmap(edit store, second, span(0, 8))
  expect store.space.run_at(3) == span(3, 6)
  expect store.device.written_blocks() == [0, 1, 2, 6, 7, 8, 99]

  unmap(edit store, first, span(0, 8))
  expect store.space.size() == 98 and store.available == 98 and store.sharers.is_all_zeros()
}

test "a shared block is copied to be written, and then its last holder writes it in place" {
  var (store, first, second) = twins(100)
  own = Extent { start: 2, end: 4, address: 9, kind: :written }
  expect make_writable(edit store, second, span(2, 4)) == Writable { extent: own, is_stale: false }
  expect store.device.block(9) == store.device.block(3) and store.device.block(10)[0] == 4
  expect make_writable(edit store, first, span(2, 8)).extent == Extent { ..own, address: 3 }
}

test "a reservation needs room for its copies, which stay written" {
  var (store, _, second) = twins(18)
  expect reserve(edit store, second, span(5, 9)) fails :no_space(Shortage {
    needed: 5,
    available: 4,
  })

  reserve(edit store, second, span(6, 9))
  expect second.extents(store.device) == [
    Extent { start: 0, end: 6, address: 1, kind: :written },
    Extent { start: 6, end: 8, address: 9, kind: :written },
    Extent { start: 8, end: 9, address: 11, kind: :reserved },
  ]
}

import ./helpers { span, twins }

test "zeroing doesn't copy the bytes of the shared blocks that it wholly covers" {
  var (store, _, second) = twins(100)
  take_over(edit store, second, touched: span(2, 6), whole: span(3, 5))
  expect second.extents(store.device)[1] == Extent { start: 2, end: 6, address: 9, kind: :written }
  expect store.device.written_blocks() == [0, 1, 2, 3, 4, 5, 6, 7, 8, 9, 12, 99]
  expect store.device.block(9)[0] == 3 and store.device.block(12)[0] == 6
}

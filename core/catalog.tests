test "a deleted file leaves no totals behind" {
  var store = format(Device(8))
  kept = add(edit store, 0)
  deleted = add(edit store, 0)
  remove(edit store, deleted)
  expect store.totals.keys() == [first_block, find(store, kept).tree.root]
}

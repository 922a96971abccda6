fn node_with(starts: [Int]) -> List<u8> {
  var node = List.filled(256, u8(0xff))
  format(edit node, 0)
  for index, start in starts {
    insert(edit node, index, Entry { start, address: 1, weight: -1 })
  }

  node
}

fn starts_in(node: [u8]) -> List<Int> { List.filled_by(count(node), i => entry(node, i).start) }

test "rank counts the entries that start at or before a block" {
  starts = List.filled_by(each(0..=9), i => 2 * i + 1)
  node = node_with(starts)
  for block in 0..20 {
    expect rank(node, block) == starts.count(start => start <= block)
  }

  expect is_full(node) == (starts.size == max_entries(256))
}

test "entries move from one node to another in order" {
  var left = node_with([1, 2, 3, 4]), right = node_with([7, 8])
  paste(edit right, 0, cut(edit left, 2, 4))
  expect starts_in(left) == [1, 2] and starts_in(right) == [3, 4, 7, 8]
}

test "a node's summary counts only written blocks" {
  var node = node_with([5])
  insert(edit node, 1, Entry.of_extent(Extent { start: 6, end: 9, address: 2, kind: :written }))
  expect summary(node, 40) == Entry { start: 5, address: 40, weight: 3 }
}

import ./extent { Extent, Kind }
import ./helpers { empty_tree }

const extent_count = 600

// Every block up to extent_count is an extent, and the tree is five or more levels deep.
fn deep_tree(kind_of: fn(Int) -> Kind) -> (Device, Int) {
  var (store, tree) = empty_tree(2000, 128)
  for start in 0..extent_count {
    tree.insert(edit store, Extent { start, end: start + 1, address: 1, kind: kind_of(start) })
  }

  expect node.level(store.device.block(tree.root)) >= 4
  (store.device, tree.root)
}

// Wrecks every node that isn't on the way to one of the blocks, so that reading it would panic.
fn keep_paths(edit device: Device, root: Int, blocks: [Int]) {
  var kept = Set.of([root])
  for block in blocks {
    var current = device.block(root)
    while node.level(current) > 0 {
      child = node.entry(current, node.index_for(current, block)).address
      kept.add(child)
      current = device.block(child)
    }
  }

  for address in device.written_blocks() {
    if not kept.has(address) { device.edit_block(address).fill(0xff) }
  }
}

test "a search for a hole only reads the nodes on the way to its start and its end" {
  (from, hole) = each((0, 599), (1, 300), (77, 411), (250, 251), (0, extent_count))
  var (device, root) = deep_tree(block => if block == hole { :reserved } else { :written })
  keep_paths(edit device, root, [from, hole])
  expect first_unwritten(device, root, from) == hole
}

test "a search for data only reads the nodes on the way to its start and its end" {
  (from, found) = each((0, 599), (1, 300), (77, 411), (250, 251))
  var (device, root) = deep_tree(block => if block == found { :written } else { :reserved })
  keep_paths(edit device, root, [from, found])
  expect first_written(device, root, from) == found
}

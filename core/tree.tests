import random
import ./helpers { empty_tree }
import ./store { Totals }

// The first of these is the tree's root.
const block_count = 2000

// Extents in different slots never overlap.
fn random_extent(edit rng: random.Rng, slot: Size) -> Extent {
  Extent {
    start: 4 * slot + rng.below(2),
    end: 4 * slot + 3 + rng.below(2),
    address: rng.below(block_count),
    kind: if rng.chance(0.5) { :written } else { :reserved },
  }
}

// Checks the node's size and what it says about its children, and returns the extents below it.
fn checked_extents(device: Device, address: Int, is_root: Bool) -> List<Extent> {
  current = device.block(address)
  expect is_root or node.count(current) >= node.min_entries(device.block_size)

  entries = List.filled_by(node.count(current), index => node.entry(current, index))
  if node.level(current) == 0 { return entries.map(entry => entry.extent()) }

  expect entries.size >= 2
  var extents = List<Extent>()
  for entry in entries {
    expect node.level(device.block(entry.address)) == node.level(current) - 1
    below = checked_extents(device, entry.address, false)
    expect entry.start == below[0].start
    expect entry.weight == below.sum(item => if item.kind == :written { item.length() } else { 0 })
    extents.append(below)
  }

  extents
}

fn expect_holds(store: Store, tree: Tree, model: [Extent], probe: Int) {
  expect checked_extents(store.device, tree.root, true) == model
  expect tree.extents(store.device) == model
  expect store.totals[tree.root] == Totals {
    written: model.sum(item => if item.kind == :written { item.length() } else { 0 }),
    nodes: block_count - 1 - store.space.size(),
  }

  near = tree.neighbors(store.device, probe)
  expect near.before == model.filter(item => item.start <= probe).last()
  expect near.after == model.filter(item => item.start > probe).first()
}

test "a growing tree stays balanced, and agrees with a sorted list" (seed: u32) {
  var rng = random.new(seed), model = List<Extent>(), slots = List.filled_by(120, slot => slot)
  var (store, tree) = empty_tree(block_count, each(128, 256))
  rng.shuffle(edit slots)
  for slot in slots {
    added = random_extent(edit rng, slot)
    tree.insert(edit store, added)
    model.insert(model.count(item => item.start < added.start), added)
    expect_holds(store, tree, model, rng.below(500))
  }

  expect node.level(store.device.block(tree.root)) >= 2
}

test "a tree whose extents come, change and go ends as a lone root" (seed: u32) {
  var rng = random.new(seed), model = List<Extent>()
  var (store, tree) = empty_tree(block_count, each(128, 256))
  for step in 0..400 {
    slot = rng.below(150)
    incoming = random_extent(edit rng, slot)
    at = model.count(item => item.start / 4 < slot)
    if at == model.size or model[at].start / 4 != slot {
      tree.insert(edit store, incoming)
      model.insert(at, incoming)
    } else if rng.chance(0.5) {
      tree.replace(edit store, model[at], incoming)
      model[at] = incoming
    } else {
      tree.remove(edit store, model.remove(at))
    }

    if step % 4 == 0 { expect_holds(store, tree, model, rng.below(600)) }
  }

  while not model.is_empty() {
    tree.remove(edit store, model.remove(rng.below(model.size)))
    expect_holds(store, tree, model, rng.below(600))
  }

  expect store.space.size() == block_count - 1
}

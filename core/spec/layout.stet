// What a file occupies on a device, and the rules that it keeps there. Nothing here is built into a
// program.

import ../device { Device }
import ../extent { Extent, Kind, Span, block_limit }
import ../store { Store }
import ../tree { Tree }
import ./extent_list {
  data_uses, has_data_at, held_blocks, holes, home_in, homes_are_used, is_merged,
}
import ./forest { below, extents_per_node, node_at, nodes_are_few, row_is_kept }
import ./sharing { is_shared_in, shared_in }

pub spec fn extents_of(device: Device, tree: Tree) -> List<Extent> {
  below(device, tree.root).extents
}

// One of a file's blocks that isn't a hole, with the bytes that the device has there.
pub spec data Slot { address: Int, kind: Kind, bytes: List<u8> }

pub spec fn slot(device: Device, tree: Tree, block: Int) -> Slot? {
  (address, kind) = try home_in(extents_of(device, tree), block)
  Slot { address, kind, bytes: device.contents(address) }
}

// They're the same, except perhaps for their addresses.
pub spec fn is_alike(a: Slot?, b: Slot?) -> Bool { a?.kind == b?.kind and a?.bytes == b?.bytes }

// How many times a file uses one of the device's blocks, for data or for a node below its root.
pub spec fn inner_uses(device: Device, tree: Tree, address: Int) -> Int {
  below(device, tree.root).uses(address) + data_uses(extents_of(device, tree), address)
}

// Whether a file needs the bytes in one of the device's blocks: its root, a node or written data.
pub spec fn needs(device: Device, tree: Tree, address: Int) -> Bool {
  address == tree.root
    or below(device, tree.root).uses(address) > 0
    or has_data_at(extents_of(device, tree), address)
}

// How many blocks a file has for data, and for nodes below its root.
pub spec fn inner_blocks(device: Device, tree: Tree) -> Int {
  below(device, tree.root).nodes.size + held_blocks(extents_of(device, tree))
}

// The blocks that a file's tree could still need, beyond those that it has.
pub spec fn set_aside(device: Device, tree: Tree) -> Int {
  held_blocks(extents_of(device, tree)) / extents_per_node(device.block_size)
    - below(device, tree.root).nodes.size
}

pub spec fn shares(store: Store, tree: Tree, block: Int) -> Bool {
  is_shared_in(store.sharers, extents_of(store.device, tree), block)
}

pub spec fn shared_between(store: Store, tree: Tree, start: Int, end: Int) -> Int {
  shared_in(store.sharers, extents_of(store.device, tree), start, end)
}

pub spec fn shared_blocks(store: Store, tree: Tree) -> Int {
  shared_between(store, tree, 0, block_limit)
}

// A file no longer shares the blocks from one up to another, and shares the rest as it did.
pub spec fn unshares(before: Store, after: Store, tree: Tree, start: Int, end: Int) -> Bool {
  every block: Int {
    shares(after, tree, block) == (shares(before, tree, block) and not start <= block < end)
  }
}

// Each of a file's blocks is where it was on the device, unless it was in a span and was shared.
pub spec fn keeps_addresses(before: Store, after: Store, tree: Tree, span: Span) -> Bool {
  every block: Int {
    if home_in(extents_of(before.device, tree), block) is some((address, _)) {
      home_in(extents_of(after.device, tree), block)?.0 == address
        or (span.start <= block < span.end and shares(before, tree, block))
    }
  }
}

// Below its root, a file uses one of the device's blocks once for written data, or not at all.
pub spec fn may_share(device: Device, tree: Tree, address: Int) -> Bool {
  below(device, tree.root).uses(address) == 0
    and data_uses(extents_of(device, tree), address)
      == Int(has_data_at(extents_of(device, tree), address))
}

// The available blocks that it takes to fill the holes from one block up to another, and to copy
// the shared blocks.
pub spec fn needed_for(store: Store, tree: Tree, start: Int, end: Int) -> Int {
  held = held_blocks(extents_of(store.device, tree))
  added = holes(extents_of(store.device, tree), start, end)
  per_node = extents_per_node(store.device.block_size)
  added + (held + added) / per_node - held / per_node + shared_between(store, tree, start, end)
}

// The blocks that a file holds from one block up to another, and those that it sets aside for them.
pub spec fn charged_for(device: Device, tree: Tree, start: Int, end: Int) -> Int {
  held = held_blocks(extents_of(device, tree))
  inside = end - start - holes(extents_of(device, tree), start, end)
  per_node = extents_per_node(device.block_size)
  inside + held / per_node - (held - inside) / per_node
}

// Each shared block that a punch touches is either copied, or leaves the file without being freed.
pub spec fn needed_for_punch(store: Store, tree: Tree, touched: Span, whole: Span) -> Int {
  shared_between(store, tree, touched.start, touched.end)
    - charged_for(store.device, tree, whole.start, whole.end)
}

pub spec fn has_room(store: Store, tree: Tree, span: Span) -> Bool {
  needed_for(store, tree, span.start, span.end) <= store.available
}

pub spec fn is_well_formed(device: Device, tree: Tree) -> Bool {
  tree.is_sound(device)
    and is_merged(extents_of(device, tree))
    and node_at(device, tree.root).held_blocks == held_blocks(extents_of(device, tree))
}

// It also uses no block twice and none that's free, shares only written data, and the blocks set
// aside for it are free.
pub spec fn is_mapped(store: Store, tree: Tree) -> Bool {
  is_well_formed(store.device, tree)
    and 0 <= store.available <= store.space.size() - set_aside(store.device, tree)
    and (every address: Int {
      inner_uses(store.device, tree, address) + Int(address == tree.root) + store.free(address) <= 1
    })
    and every address: Int {
      if store.is_shared(address) {
        address != tree.root and store.free(address) == 0 and may_share(store.device, tree, address)
      }
    }
}

pub spec fn alone_needs(store: Store, tree: Tree, address: Int) -> Bool {
  needs(store.device, tree, address) and not store.is_shared(address)
}

// Each block that takes memory is one that the file alone needs, or else already took it without
// that.
pub spec fn leaves_no_waste(before: Store, after: Store, tree: Tree) -> Bool {
  every address: Int {
    not after.device.stores(address)
      or alone_needs(after, tree, address)
      or (before.device.stores(address) and not alone_needs(before, tree, address))
  }
}

// Each block that a file has gained or lost is accounted for, in the free space or among the
// sharers, and it has written to no block that another file has.
pub spec fn is_accounted_for(before: Store, after: Store, tree: Tree) -> Bool {
  is_mapped(after, tree)
    and after.device.is_like(before.device)
    and leaves_no_waste(before, after, tree)
    and tree.stays_counted(before, after)
    and after.space.size() - after.available - set_aside(after.device, tree)
      == before.space.size() - before.available - set_aside(before.device, tree)
    and (every address: Int {
      inner_uses(after.device, tree, address) + after.free(address) - after.sharers.at(address)
        == inner_uses(before.device, tree, address)
          + before.free(address)
          - before.sharers.at(address)
    })
    and every address: Int {
      address == tree.root
        or inner_uses(before.device, tree, address) + before.free(address)
          > before.sharers.at(address)
        or after.device.contents(address) == before.device.contents(address)
    }
}

// It has also begun to share nothing, and has only traded its own blocks with the free space.
pub spec fn is_remapped(before: Store, after: Store, tree: Tree) -> Bool {
  is_accounted_for(before, after, tree)
    and has_no_more_sharers(before, after)
    and after.space.size() + inner_blocks(after.device, tree) - shared_blocks(after, tree)
      == before.space.size() + inner_blocks(before.device, tree) - shared_blocks(before, tree)
}

pub spec fn has_no_more_sharers(before: Store, after: Store) -> Bool {
  every address: Int { after.sharers.at(address) <= before.sharers.at(address) }
}

pub spec fn keeps_size(before: Store, after: Store, tree: Tree) -> Bool {
  node_at(after.device, tree.root).file_size == node_at(before.device, tree.root).file_size
}

pub spec fn has_same_blocks(before: Store, after: Store, tree: Tree) -> Bool {
  is_remapped(before, after, tree)
    and identical(after.sharers, before.sharers)
    and after.available == before.available
    and every block: Int {
      slot(after.device, tree, block) == slot(before.device, tree, block)
    }
}

// A tree never has more nodes than its file is charged for.
pub proof fn set_aside_is_enough(device: Device, tree: Tree) {
  require below(device, tree.root).is_sound
  claim set_aside(device, tree) >= 0 and held_blocks(extents_of(device, tree)) >= 0

  nodes_are_few(device, node_at(device, tree.root).entries, node_at(device, tree.root).level)
}

// A file depends on no blocks but its own.
pub proof fn file_is_kept(before: Device, after: Device, tree: Tree) {
  spec was = node_at(before, tree.root)
  spec now = node_at(after, tree.root)

  require after.is_like(before), now.level == was.level, now.entries == was.entries
  require every address: Int {
    inner_uses(before, tree, address) == 0 or after.contents(address) == before.contents(address)
  }

  claim below(after, tree.root) == below(before, tree.root)
  claim every block: Int { slot(after, tree, block) == slot(before, tree, block) }

  row_is_kept(before, after, was.entries, was.level)
  prove every block: Int { slot(after, tree, block) == slot(before, tree, block) } by {
    homes_are_used(extents_of(before, tree), block, block)
  }
}

// Nothing has changed but the bytes in one of the device's blocks.
pub spec fn is_overwritten(before: Store, after: Store, address: Int) -> Bool {
  after.device.differs_only_at(before.device, [address])
    and identical(after.space, before.space)
    and identical(after.totals, before.totals)
    and identical(after.sharers, before.sharers)
    and after.available == before.available
}

// Writing to a block that a file alone has changes none of its others, and nothing about its tree.
pub proof fn data_was_written(before: Store, after: Store, tree: Tree, block: Int) {
  spec extents = extents_of(before.device, tree)

  require is_mapped(before, tree), not shares(before, tree, block)
  require home_in(extents, block) is some((address, :written))
    and is_overwritten(before, after, address)

  claim is_remapped(before, after, tree) and keeps_size(before, after, tree)
  claim below(after.device, tree.root) == below(before.device, tree.root)
  claim every other: Int {
    other == block or slot(after.device, tree, other) == slot(before.device, tree, other)
  }

  homes_are_used(extents, block, block)
  prove if home_in(extents, block) is some(place) { has_data_at(extents, place.0) }
  prove after.device.contents(tree.root) == before.device.contents(tree.root)
  row_is_kept(
    before.device,
    after.device,
    node_at(before.device, tree.root).entries,
    node_at(before.device, tree.root).level,
  )
  prove every other: Int {
    other == block or slot(after.device, tree, other) == slot(before.device, tree, other)
  } by {
    homes_are_used(extents, block, other)
  }
}

// Reads a volume back from its device. Free space isn't stored, but worked out by walking every
// tree. The walk checks all that the other modules take for granted, so they needn't.

part proofs/load

import ./catalog { catalog }
import ./device { Device, max_size }
import ./extent { Extent, Span }
import ./file { File }
import ./node { Entry, capacity }
import ./problem { Problem }
import ./range { Range }
import ./space { FreeSpace }
import ./spec/extent_list { data_uses, held_blocks, home_in, is_merged, is_ordered }
import ./spec/forest {
  Forest, below, branch, branch_of, leaf, node_at, row, row_around, row_of_none,
}
import ./spec/layout { extents_of, inner_uses, is_well_formed, set_aside }
import ./spec/volume { counts_one_more, file_at, is_valid, is_valid_up_to, number_limit, skips_gap }
import ./store { Store, first_block }
import ./tree { Tree }

// Each level at least doubles the extents, and a file has at most 2^55 blocks.
const max_level = 55

pub fn load(take device: Device) -> Store fails Problem {
  claim if succeeds { is_valid(result) and identical(result.device, device) }
  claim if device.is_blank() { fails :blank } else { succeeds or fails :damaged(_) }

  if device.has_only_zeros() { fail :blank }
  var store = Store(device)
  spec blank = store
  load_file(edit store, catalog)
  verify(catalog.size(store.device) % store.device.block_size == 0, first_block)
  proof catalog_was_loaded(blank, store)

  extents = catalog.tree.extents(store.device)
  for index, roots in extents {
    // The files that have been loaded so far make a valid volume.
    invariant is_valid_up_to(store, end_of(extents[..index]))

    proof skips_to(store, extents, index)
    verify(roots.kind is :written, first_block)
    load_files(edit store, roots)
  }

  store
}

fn load_files(edit store: Store, roots: Extent) fails Problem {
  proved require is_valid_up_to(store, roots.start) and roots.kind is :written
  proved require extents_of(store.device, catalog.tree).has(roots)
  claim identical(store.device, (old store).device)
  claim if succeeds { is_valid_up_to(store, roots.end) }
  claim if fails problem { problem is :damaged(_) }

  for number in roots.start..roots.end {
    invariant identical(store.device, (old store).device) and is_valid_up_to(store, number)

    spec before = store
    file = File { tree: Tree { root: roots.address_of(number) } }
    load_file(edit store, file)
    proof file_was_loaded(before, store, number, file)
  }
}

fn verify(holds: Bool, address: Int) fails Problem {
  if not holds { fail :damaged(address) }
}

// What a walk has seen of one file so far.
type Walk { last: Extent? = none, held: Int = 0, seen: ProofOnly<List<Extent>> = proof_only([]) }

fn load_file(edit store: Store, file: File) fails Problem {
  claim identical(store.device, (old store).device)
  claim if succeeds { is_loaded(old store, store, file) }
  claim if fails problem { problem is :damaged(_) }

  root = file.tree.root
  level = node.level(store.device.block(root))
  verify(level <= max_level, root)

  var walk = Walk {}
  walk.visit(store.device, edit store.space, root, level, if level > 0 { 2 } else { 0 })
  verify(walk.held == node.held_blocks(store.device.block(root)), root)

  contents = Range.checked(0, file.size(store.device)) else fail :damaged(root)
  if walk.last is some(last) { verify(ends_cleanly(store.device, last, contents), root) }

  proof if walk.last is none { hole_ends_cleanly(store.device, file) }
  proof if walk.last is some(last) { last_ends_cleanly(store.device, file, last) }
  verify(store.cost(0, walk.held) <= store.available, root)
  store.recharge(0, walk.held)
}

// Whether a file has no block past its end, and only zeros past it in its last block.
fn ends_cleanly(device: Device, last: Extent, contents: Range) -> Bool {
  proved require contents.start == 0
  claim if result { is_clean_end(device, last, contents.end) }

  if last.end <= contents.whole_blocks(device.block_size).end { return true }
  if last.end > contents.touched_blocks(device.block_size).end { return false }

  final_block = device.block(last.address_of(last.end - 1))
  last.kind is :reserved or final_block[contents.end % device.block_size..].all(byte => byte == 0)
}

// Takes each block below a node out of the free space, which finds any that's used twice.
// allow(may-not-terminate): each call is one level nearer the leaves, from at most max_level.
fn Walk.visit(
  edit self,
  device: Device,
  edit space: FreeSpace,
  address: Int,
  level: Int,
  min_count: Int,
) fails Problem {
  spec found = below(device, address)
  proved require @is_consistent()
  claim if fails problem { problem is :damaged(_) }
  claim if succeeds {
    node_at(device, address).level == level
      and min_count <= node_at(device, address).entries.size <= capacity(device.block_size)
      and has_walked(old self, self, old space, space, found)
  }

  spec entries = node_at(device, address).entries
  proof row_of_none(device, level)
  current = device.block(address)
  verify(node.has_signature(current) and node.level(current) == level, address)
  verify(min_count <= node.count(current) <= node.max_entries(device.block_size), address)

  for index in 0..node.count(current) {
    invariant has_walked(old self, self, old space, space, row(device, entries[..index], level))

    spec (walk_before, space_before) = (self, space)
    entry = node.entry(current, index)
    verify(0 <= entry.address < device.block_count, address)
    if level == 0 {
      verify(is_extent(device, entry), address)
      extent = entry.extent()
      verify(@can_follow(extent) and space.take_exact(extent.run()), address)
      @last = extent
      @held += extent.length()
      @seen = proof_only(@seen + [extent])
      proof extent_was_walked(walk_before, self, space_before, space, device, entry, extent)
    } else {
      verify(space.take_exact(Span { start: entry.address, end: entry.address + 1 }), address)
      @visit(device, edit space, entry.address, level - 1, node.min_entries(device.block_size))
      verify(entry == node.summary(device.block(entry.address), entry.address), address)
      proof branch_of(device, entry, level)
    }

    prove has_walked(walk_before, self, space_before, space, branch(device, entry, level))
    proof row_around(device, entries, level, index)
  }
}

fn Walk.can_follow(self, extent: Extent) -> Bool {
  last = @last else return true
  last.end <= extent.start and last.merge(extent) is none
}

fn is_extent(device: Device, entry: Entry) -> Bool {
  entry.weight != 0
    and -device.block_count <= entry.weight <= device.block_count
    and 0 <= entry.start < max_size / device.block_size
}

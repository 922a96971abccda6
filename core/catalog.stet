// The list of a device's files. It's a sparse file itself, whose block n is the root of file n.
// It only grows, so the number of a deleted file is never used again.

part proofs/catalog

import ./device { Device, max_size }
import ./extent { Extent, Span, block_limit, home }
import ./file { File, is_all_zeros, punch_needs_no_room }
import ./mapping
import ./problem { Problem }
import ./range { Range }
import ./room
import ./spec/extent_list {
  has_data_at, held_blocks, holes_past, home_in, homes_are_used, is_ordered, occupies,
  written_blocks,
}
import ./spec/forest { Forest, below, extents_per_node, node_at }
import ./spec/layout {
  data_was_written, extents_of, has_no_more_sharers, inner_uses, is_accounted_for, is_remapped,
  is_well_formed, keeps_size, needed_for, slot, unshares,
}
import ./spec/volume {
  catalog_is_mapped, catalog_is_untouched, catalog_was_edited, data_can_be_shared,
  empty_file_is_bare, file_at, file_is_valid, file_was_edited, is_bare, is_good_catalog,
  is_good_file, is_only_data, is_recounted, is_same_file, is_valid, keeps_others, next_number,
  other_file_is_untouched, skips_gap, stays_good, total_uses, wastes_no_more,
}
import ./store { Store, first_block }
import ./tree { Tree }

pub const catalog = File { tree: Tree { root: first_block } }

pub fn format(take blank: Device) -> Store fails Problem {
  claim succeeds == (blank.block_count > 0)
  claim if succeeds {
    is_valid(result)
      and result.device.is_like(blank)
      and result.available == result.space.size() == blank.block_count - 1
      and every number: Int { file_at(result.device, number) is none }
  }

  claim if succeeds and blank.is_blank() {
    every address: Int { address == first_block or not result.device.stores(address) }
  }

  var store = Store(blank)

  // Blocks that were filled with zeros take memory, even on a blank device.
  if store.device.has_only_zeros() {
    store.device.discard(Span { start: 0, end: store.device.block_count })
  }

  store.add_tree(first_block, size: 0)
  proof is_empty(store.device, catalog)
  prove every address: Int { total_uses(store.device, 0, address) == 0 }
  proof skips_gap(store, 0, block_limit)
  store
}

pub spec fn has_number_left(device: Device) -> Bool {
  0 <= next_number(device) < max_size / device.block_size
}

pub spec fn needed_for_file(store: Store) -> Int {
  needed_for(store, catalog.tree, next_number(store.device), next_number(store.device) + 1)
}

// The catalog can take another file.
pub spec fn has_room_for_file(store: Store) -> Bool {
  has_number_left(store.device) and needed_for_file(store) <= store.available
}

// A clone needs a root, and the blocks that it sets aside for its tree.
pub spec fn needed_for_clone(store: Store, original: File) -> Int {
  needed_for_file(store)
    + written_blocks(extents_of(store.device, original.tree)) / extents_per_node(
      store.device.block_size
    )
}

// Before some block, a file has just the written blocks of these extents. From there on it has
// none.
pub spec fn mirrors(device: Device, twin: File, extents: [Extent], end: Int) -> Bool {
  every block: Int {
    home_in(extents_of(device, twin.tree), block)
      == if block < end and home_in(extents, block) is some((_, :written)) {
        home_in(extents, block)
      } else {
        none
      }
  }
}

// Adds a file that's all a hole, and returns its number.
pub fn add(edit store: Store, size: Int) -> Int fails Problem {
  proved require is_valid(store) and 0 <= size <= max_size
  claim succeeds == has_room_for_file(old store)
  claim if fails { identical(store, old store) }
  claim wastes_no_more((old store).device, store.device) and has_no_more_sharers(old store, store)
  claim if succeeds {
    store.available == (old store).available - needed_for_file(old store)
  }

  claim if succeeds {
    is_valid(store)
      and keeps_others((old store).device, store.device, result)
      and result == next_number((old store).device) == next_number(store.device) - 1
      and file_at(store.device, result) is some(file)
      and file.length(store.device) == size
      and is_all_zeros(file, store.device)
  }

  proof catalog_is_mapped(store)
  range = next_place(store.device)
  place = range.touched_blocks(store.device.block_size)
  prove place.start == next_number(store.device) and place.end == place.start + 1
  room.check_room(store, catalog.tree, place)

  address = mapping.make_writable(edit store, catalog.tree, place).extent.address
  catalog.grow_to_cover(edit store, range)
  spec grown = store
  prove home_in(extents_of(store.device, catalog.tree), place.start) == (address, :written)
  store.add_tree(address, size)
  spec formatted = grown.with_device(store.device)
  proof data_was_written(grown, formatted, catalog.tree, place.start)
  proof is_empty(store.device, File { tree: Tree { root: address } })
  proof was_added(old store, formatted, store, place.start)
  place.start
}

// Adds a file that shares all of another's written blocks, and returns its number.
pub fn clone(edit store: Store, source: Int) -> Int fails Problem {
  spec before = (old store).device
  proved require is_valid(store)
  claim if file_at(before, source) is some(file) {
    if not has_number_left(before) {
      fails :out_of_range
    } else if needed_for_clone(old store, file) > (old store).available {
      fails :no_space(_)
    } else {
      succeeds
    }
  } else {
    fails :no_such_file
  }

  claim if fails { identical(store, old store) }
  claim wastes_no_more(before, store.device)
  claim if succeeds {
    is_valid(store)
      and keeps_others(before, store.device, result)
      and result == next_number(before) == next_number(store.device) - 1
      and file_at(before, source) is some(file)
      and file_at(store.device, result) is some(added)
      and added.length(store.device) == file.length(before)
      and mirrors(store.device, added, extents_of(before, file.tree), block_limit)
      and store.available == (old store).available - needed_for_clone(old store, file)
      and every offset: Int {
        added.byte_at(store.device, offset) == file.byte_at(before, offset)
      }
  }

  original = find(store, source)
  check_room_for_clone(store, original)
  number = add(edit store, original.size(store.device))
  prove number != source and is_same_file(before, store.device, source)
  twin = find(store, number)
  spec created = store
  share_all(edit store, original, twin, proof_only(source), proof_only(number))
  proof others_stay_kept(before, created.device, store.device, number)
  prove is_same_file(before, store.device, source)
  proof mirror_has_same_bytes(store.device, original, twin)
  number
}

fn check_room_for_clone(store: Store, original: File) fails Problem {
  proved require is_valid(store) and is_well_formed(store.device, original.tree)
  proved require original.tree.is_counted(store)
  claim if not has_number_left(store.device) {
    fails :out_of_range
  } else if needed_for_clone(store, original) > store.available {
    fails :no_space(_)
  } else {
    succeeds and has_room_for_file(store)
  }

  _ = next_place(store.device)  // A lack of ids is reported before a lack of space.
  files = store.held_by(first_block)
  written = original.usage(store).written
  spec number = next_number(store.device)
  prove file_at(store.device, number) is none
  proof holes_past(extents_of(store.device, catalog.tree), number, number + 1, number + 1, true)
  store.check_available(store.cost(files, files + 1) + store.cost(0, written) - written)
}

// Gives a file that's all a hole each of another's written extents.
fn share_all(
  edit store: Store,
  original: File,
  twin: File,
  source: ProofOnly<Int>,
  number: ProofOnly<Int>,
) {
  spec before = (old store).device
  spec all = extents_of(before, original.tree)
  proved require can_be_cloned(store, source, original, number, twin) and is_all_zeros(twin, before)
  claim has_cloned(old store, store, number, twin, all, all.size)
  claim mirrors(store.device, twin, all, block_limit)

  extents = original.tree.extents(store.device)
  proof hole_has_no_extents(store.device, twin)
  for index, extent in extents {
    invariant has_cloned(old store, store, number, twin, all, index)
    invariant mirrors(store.device, twin, all, all.get(index)?.start else block_limit)

    spec earlier = store
    proof nothing_lies_between(all, index)
    if extent.kind is :reserved { continue }
    proof can_share_next(old store, store, source, original, number, twin, index)
    mapping.share(edit store, twin.tree, extent)
    proof next_was_shared(old store, earlier, store, source, original, number, twin, index)
  }
}

// Returns the bytes of the catalog that the next file's root will be.
fn next_place(device: Device) -> Range fails Problem {
  Range.checked(catalog.size(device), device.block_size) else fail :out_of_range
}

// Frees a file's blocks, its tree and its root.
pub fn remove(edit store: Store, number: Int) fails Problem {
  proved require is_valid(store)
  claim succeeds == (file_at((old store).device, number) is not none)
  claim if fails problem { problem is :no_such_file and identical(store, old store) }
  claim is_valid(store) and keeps_others((old store).device, store.device, number)
  claim wastes_no_more((old store).device, store.device) and has_no_more_sharers(old store, store)
  claim file_at(store.device, number) is none
    and next_number(store.device) == next_number((old store).device)

  file = find(store, number)
  proof punch_needs_no_room(file, store, 0, max_size)
  file.resize(edit store, 0)
  proof file_was_edited(old store, store, number, file)
  proof empty_file_is_bare(store.device, number, file)
  proof catalog_is_mapped(store)
  spec emptied = store
  mapping.unmap(edit store, catalog.tree, Span { start: number, end: number + 1 })
  spec unlisted = store
  store.remove_tree(file.tree.root)
  proof was_removed(emptied, unlisted, store, number)
}

pub fn find(store: Store, number: Int) -> File fails Problem {
  proved require is_valid(store)
  claim if succeeds {
    file_at(store.device, number) == result
      and result.is_valid(store)
      and result.tree.is_counted(store)
      and 0 <= number < block_limit
  }

  claim if fails problem {
    problem is :no_such_file and file_at(store.device, number) is none
  }

  extent = catalog.tree.neighbors(store.device, number).before else fail :no_such_file
  if number >= extent.end { fail :no_such_file }
  file = File { tree: Tree { root: extent.address_of(number) } }
  proof file_is_valid(store, number, file)
  file
}

pub spec fn is_ascending(numbers: [Int]) -> Bool {
  every j in 0..numbers.size {
    every i in 0..j { numbers[i] < numbers[j] }
  }
}

pub fn numbers(device: Device) -> List<Int> {
  proved require is_good_catalog(device)
  claim every number: Int { result.has(number) == (file_at(device, number) is not none) }
  claim is_ascending(result)

  var found = List<Int>()
  extents = catalog.tree.extents(device)
  for index, extent in extents {
    invariant every number: Int {
      found.has(number) == any earlier in extents[..index] { earlier.start <= number < earlier.end }
    }

    spec before = found
    for number in extent.start..extent.end {
      invariant every other: Int {
        found.has(other) == (before.has(other) or extent.start <= other < number)
      }

      invariant is_ascending(found) and every other in found { other < number }

      found.push(number)
    }
  }

  found
}

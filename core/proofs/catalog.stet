// Why adding, cloning or removing a file leaves a valid volume.

part of catalog

// A root with no entries is a good file.
proof fn is_empty(device: Device, file: File) {
  spec root = node_at(device, file.tree.root)

  require root.level == 0,
    root.held_blocks == 0,
    root.entries.size == 0,
    0 <= root.file_size <= max_size

  claim below(device, file.tree.root) == Forest {}
  claim is_well_formed(device, file.tree)
    and is_all_zeros(file, device)
    and file.ends_cleanly(device)
}

proof fn was_added(before: Store, after: Store, last: Store, number: Int) {
  require is_recounted(before, after, last, number)
  require is_valid(before),
    number == next_number(before.device),
    is_remapped(before, after, catalog.tree)
  require catalog.length(after.device)
    == catalog.length(before.device) + before.device.block_size
    <= max_size
  require every other: Int {
    other == number
      or slot(after.device, catalog.tree, other) == slot(before.device, catalog.tree, other)
  }

  require is_bare(after.device, number), is_good_file(after.device, number)
  require unshares(before, after, catalog.tree, number, number + 1)
  claim is_valid(last) and keeps_others(before.device, after.device, number)
  claim wastes_no_more(before.device, after.device)
  claim next_number(after.device) == number + 1

  prove next_number(after.device) == number + 1
  prove file_at(before.device, number) is none

  catalog_was_edited(before, after, last, number)
}

proof fn was_removed(before: Store, after: Store, last: Store, number: Int) {
  require is_recounted(before, after, last, number)
  require is_valid(before), 0 <= number < block_limit, is_bare(before.device, number)
  require is_remapped(before, after, catalog.tree), keeps_size(before, after, catalog.tree)
  require unshares(before, after, catalog.tree, number, number + 1)
  require every other: Int {
    slot(after.device, catalog.tree, other)
      == if other == number { none } else { slot(before.device, catalog.tree, other) }
  }

  claim is_valid(last) and keeps_others(before.device, after.device, number)
  claim wastes_no_more(before.device, after.device)
  claim file_at(after.device, number) is none

  prove slot(after.device, catalog.tree, number) is none

  catalog_was_edited(before, after, last, number)
}

// Cloning

// Two files have the same size, and there's room for the second's tree to hold the first's data.
spec fn can_be_cloned(store: Store, source: Int, original: File, number: Int, twin: File) -> Bool {
  device = store.device
  is_valid(store)
    and source != number
    and file_at(device, source) == original
    and file_at(device, number) == twin
    and twin.length(device) == original.length(device)
    and written_blocks(extents_of(device, original.tree)) / extents_per_node(device.block_size)
      <= store.available
}

// A file has been charged for the written ones among the first few extents, and no other has
// changed.
spec fn has_cloned(
  start: Store,
  now: Store,
  number: Int,
  twin: File,
  extents: [Extent],
  done: Int,
) -> Bool {
  held = held_blocks(extents_of(now.device, twin.tree))
  0 <= done <= extents.size
    and is_valid(now)
    and keeps_others(start.device, now.device, number)
    and wastes_no_more(start.device, now.device)
    and next_number(now.device) == next_number(start.device)
    and file_at(now.device, number) == twin
    and keeps_size(start, now, twin.tree)
    and held == written_blocks(extents[..done])
    and now.available == start.available - held / extents_per_node(start.device.block_size)
}

proof fn hole_has_no_extents(device: Device, file: File) {
  spec extents = extents_of(device, file.tree)

  require is_all_zeros(file, device), is_ordered(extents)

  claim extents.size == 0

  if extents.size > 0 { prove file.kind_at(device, extents[0].start) is not none }
}

proof fn nothing_lies_between(extents: [Extent], index: Int) {
  require is_ordered(extents), 0 <= index < extents.size

  spec next = extents.get(index + 1)?.start else block_limit
  claim extents[index].end <= next
  claim every block in extents[index].start..next {
    home_in(extents, block) == home(extents[index], block)
  }
}

proof fn others_stay_kept(first: Device, second: Device, third: Device, number: Int) {
  require keeps_others(first, second, number), keeps_others(second, third, number)
  claim keeps_others(first, third, number)
}

proof fn mirror_has_same_bytes(device: Device, original: File, twin: File) {
  require mirrors(device, twin, extents_of(device, original.tree), block_limit)
  claim every offset: Int {
    twin.byte_at(device, offset) == original.byte_at(device, offset)
  }
}

proof fn mirror_ends_cleanly(device: Device, original: File, twin: File, end: Int) {
  require mirrors(device, twin, extents_of(device, original.tree), end)
  require original.ends_cleanly(device), twin.length(device) == original.length(device)
  claim twin.ends_cleanly(device)
}

proof fn can_share_next(
  start: Store,
  now: Store,
  source: Int,
  original: File,
  number: Int,
  twin: File,
  index: Int,
) {
  spec all = extents_of(start.device, original.tree)
  spec per_node = extents_per_node(start.device.block_size)

  require 0 <= index < all.size, all[index].kind is :written
  require can_be_cloned(start, source, original, number, twin),
    has_cloned(start, now, number, twin, all, index)
  require mirrors(now.device, twin, all, all[index].start)

  spec extent = all[index]
  spec held = held_blocks(extents_of(now.device, twin.tree))
  claim twin.is_valid(now)
  claim (held + (extent.end - extent.start)) / per_node - held / per_node <= now.available
  claim every address: Int {
    if occupies(extent, address) {
      is_only_data(now, block_limit, address)
        and address != twin.tree.root
        and inner_uses(now.device, twin.tree, address) == 0
    }
  } by {
    spec block = extent.start + address - extent.address
    prove home_in(all, block) == (address, :written)
    data_can_be_shared(now, source, original, address)
    prove every other: Int {
      home_in(extents_of(now.device, twin.tree), other) != (address, :written)
    } by {
      homes_are_used(all, block, other)
    }

    prove not has_data_at(extents_of(now.device, twin.tree), address)
  }

  file_is_valid(now, number, twin)
  file_is_valid(start, source, original)
  prove is_same_file(start.device, now.device, source)
  homes_are_used(extents_of(now.device, catalog.tree), number, number)
  prove held + (extent.end - extent.start)
    == written_blocks(all[..index + 1])
    <= written_blocks(all)
}

proof fn next_was_shared(
  start: Store,
  before: Store,
  after: Store,
  source: Int,
  original: File,
  number: Int,
  twin: File,
  index: Int,
) {
  spec all = extents_of(start.device, original.tree)
  spec next = all.get(index + 1)?.start else block_limit
  spec held = held_blocks(extents_of(after.device, twin.tree))

  require 0 <= index < all.size
  require can_be_cloned(start, source, original, number, twin),
    has_cloned(start, before, number, twin, all, index)
  require is_accounted_for(before, after, twin.tree), keeps_size(before, after, twin.tree)
  require mirrors(after.device, twin, all, next), held == written_blocks(all[..index + 1])
  require after.available == start.available - held / extents_per_node(start.device.block_size)
  require every address: Int {
    not after.is_shared(address)
      or before.is_shared(address)
      or is_only_data(before, block_limit, address)
  }

  claim has_cloned(start, after, number, twin, all, index + 1)

  prove is_same_file(start.device, before.device, source)
  catalog_is_untouched(before, after, number, twin)
  other_file_is_untouched(before, after, number, twin, source)
  stays_good(before.device, after.device, source)
  mirror_ends_cleanly(after.device, original, twin, next)
  file_was_edited(before, after, number, twin)
  others_stay_kept(start.device, before.device, after.device, number)
}

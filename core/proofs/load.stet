// Why a device that passes the walk keeps every rule of a volume.

part of load

spec fn Walk.is_consistent(self) -> Bool {
  is_ordered(@seen)
    and is_merged(@seen)
    and @last == @seen.last()
    and @held == held_blocks(@seen)
    and every extent in @seen {
      @last is some(last) and (extent == last or extent.end <= last.start)
    }
}

// A walk has passed over a sound forest, and has taken all of its blocks from the free space.
spec fn has_walked(
  before: Walk,
  after: Walk,
  was_free: FreeSpace,
  is_free: FreeSpace,
  found: Forest,
) -> Bool {
  found.is_sound
    and after.is_consistent()
    and after.seen == before.seen + found.extents
    and is_free.size() + found.nodes.size + held_blocks(found.extents) == was_free.size()
    and every address: Int {
      Int(is_free.is_free(address)) + found.uses(address) + data_uses(found.extents, address)
        == Int(was_free.is_free(address))
    }
}

proof fn extent_was_walked(
  before: Walk,
  after: Walk,
  was_free: FreeSpace,
  is_free: FreeSpace,
  device: Device,
  entry: Entry,
  extent: Extent,
) {
  require before.is_consistent(), leaf(entry) == Forest { extents: [extent] }
  require if before.last is some(last) { last.end <= extent.start and is_merged([last, extent]) }
  require after.last == extent, after.seen == before.seen + [extent]
  require after.held == before.held + (extent.end - extent.start)
  require is_free.has_lost(was_free, Span {
    start: extent.address,
    end: extent.address + (extent.end - extent.start),
  })

  claim has_walked(before, after, was_free, is_free, branch(device, entry, 0))
}

spec fn is_clean_end(device: Device, last: Extent, size: Int) -> Bool {
  start = (last.end - 1) * device.block_size
  final_block = device.contents(last.address + (last.end - 1 - last.start))
  start < size
    and (last.kind is :reserved
      or every i in size - start..device.block_size { final_block[i] == 0 })
}

proof fn hole_ends_cleanly(device: Device, file: File) {
  require extents_of(device, file.tree).size == 0, 0 <= file.length(device) <= max_size
  claim file.ends_cleanly(device)
}

proof fn last_ends_cleanly(device: Device, file: File, last: Extent) {
  spec extents = extents_of(device, file.tree)
  spec size = file.length(device)

  require is_ordered(extents), extents.has(last), every extent in extents { extent.end <= last.end }
  require 0 <= size <= max_size, is_clean_end(device, last, size)

  claim file.ends_cleanly(device)

  prove every offset: Int { offset < size or file.byte_at(device, offset) == 0 }
}

// A file keeps the rules, its blocks are no longer free, and blocks are set aside for its tree.
spec fn is_loaded(before: Store, after: Store, file: File) -> Bool {
  device = after.device
  is_well_formed(device, file.tree)
    and file.ends_cleanly(device)
    and after.available >= 0
    and after.space.size() - after.available - set_aside(device, file.tree)
      == before.space.size() - before.available
    and every address: Int {
      after.free(address) + inner_uses(device, file.tree, address) == before.free(address)
    }
}

proof fn catalog_was_loaded(blank: Store, after: Store) {
  spec device = after.device

  require is_loaded(blank, after, catalog), catalog.length(device) % device.block_size == 0
  require blank.available == blank.space.size(), device.block_count > 0
  require every address: Int {
    blank.space.is_free(address) == (0 < address < device.block_count)
  }

  claim is_valid_up_to(after, 0)

  prove every number: Int {
    file_at(device, number) is none or catalog.kind_at(device, number) is not none
  }
}

proof fn file_was_loaded(before: Store, after: Store, number: Int, file: File) {
  require is_valid_up_to(before, number), number >= 0, identical(after.device, before.device)
  require home_in(extents_of(before.device, catalog.tree), number) == (file.tree.root, :written)
  require is_loaded(before, after, file)
  claim is_valid_up_to(after, number + 1)

  counts_one_more(after.device, number)
}

spec fn end_of(extents: [Extent]) -> Int { extents.last()?.end else 0 }

// There are no files between one of the catalog's extents and the next, or after the last.
proof fn skips_to(store: Store, extents: [Extent], index: Int) {
  spec to = extents.get(index)?.start else number_limit

  require extents == extents_of(store.device, catalog.tree), 0 <= index <= extents.size
  require is_valid_up_to(store, end_of(extents[..index]))

  claim is_valid_up_to(store, to)

  unfold is_ordered(extents)

  skips_gap(store, end_of(extents[..index]), to)
}

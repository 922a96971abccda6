// Why a device that passes the walk keeps every rule of a volume.

part of load

spec fn Walk.is_consistent(self) -> Bool {
  is_ordered(@seen)
    and is_merged(@seen)
    and @last == @seen.last()
    and @held == held_blocks(@seen)
    and @written == written_blocks(@seen)
    and every extent in @seen {
      @last is some(last) and (extent == last or extent.end <= last.start)
    }
}

// It's reading the same device in the same way, and has marked nothing unless files may share.
spec fn Loader.continues(self, before: Loader) -> Bool {
  identical(@store.device, before.store.device)
    and @can_share == before.can_share
    and (@can_share or identical(@marks, before.marks))
}

// Each shared block is marked, and no marked block is free.
spec fn Loader.agrees(self) -> Bool {
  every address: Int {
    if @marks.at(address) > 0 { @store.free(address) == 0 } else { not @store.is_shared(address) }
  }
}

// A block that was already in use still is, with the same mark.
spec fn Loader.follows(self, before: Loader) -> Bool {
  @agrees() and every address: Int {
    if before.store.free(address) == 0 {
      @store.free(address) == 0 and @marks.at(address) == before.marks.at(address)
    }
  }
}

// The files below some number make a valid volume, in which only their written data is marked.
spec fn Loader.covers(self, count: Int) -> Bool {
  is_valid_up_to(@store, count) and @agrees() and every address: Int {
    @marks.at(address) == 0 or is_only_data(@store, count, address)
  }
}

// This falls by one for each use of a block.
spec fn Loader.balance(self, address: Int) -> Int {
  @store.free(address) - @store.sharers.at(address)
}

spec fn Loader.set_aside(self) -> Int { @store.space.size() - @store.available }

spec fn bears_mark(extent: Extent, mark: Int) -> Bool {
  extent.kind is :written and mark == block_limit + extent.start - extent.address
}

// A forest's blocks are in use, and any mark on them is that of a written extent.
spec fn Loader.records(self, found: Forest) -> Bool {
  (every address: Int {
    found.uses(address) == 0 or @store.free(address) + @marks.at(address) == 0
  })
    and every extent in found.extents {
      every address: Int {
        if occupies(extent, address) {
          @store.free(address) == 0
            and (@marks.at(address) == 0 or bears_mark(extent, @marks.at(address)))
        }
      }
    }
}

// A walk has passed over a sound forest, and has taken or shared all of its blocks.
spec fn has_walked(before: Walk, after: Walk, was: Loader, now: Loader, found: Forest) -> Bool {
  found.is_sound
    and after.is_consistent()
    and after.seen == before.seen + found.extents
    and after.nodes == before.nodes + found.nodes.size
    and now.follows(was)
    and now.records(found)
    and now.set_aside() + found.nodes.size + held_blocks(found.extents) == was.set_aside()
    and every address: Int {
      now.balance(address) + found.uses(address) + data_uses(found.extents, address)
        == was.balance(address)
    }
}

// Each block from start up to end has one more use, and has this mark.
spec fn has_taken(was: Loader, now: Loader, start: Int, end: Int, mark: Int) -> Bool {
  now.follows(was) and now.set_aside() + (end - start) == was.set_aside() and every address: Int {
    now.balance(address) + Int(start <= address < end) == was.balance(address)
      and if start <= address < end {
        now.store.free(address) == 0 and now.marks.at(address) == mark
      }
  }
}

proof fn extent_was_walked(
  before: Walk,
  after: Walk,
  was: Loader,
  now: Loader,
  device: Device,
  entry: Entry,
  extent: Extent,
) {
  spec mark = now.marks.at(extent.address)

  require before.is_consistent(), leaf(entry) == Forest { extents: [extent] }
  require if before.last is some(last) { last.end <= extent.start and is_merged([last, extent]) }
  require after.last == extent, after.seen == before.seen + [extent]
  require after.held == before.held + (extent.end - extent.start), after.nodes == before.nodes
  require after.written == before.written + written_length(extent)
  require has_taken(was, now, extent.address, extent.address + (extent.end - extent.start), mark)
  require mark == 0 or bears_mark(extent, mark)

  claim has_walked(before, after, was, now, branch(device, entry, 0))
}

proof fn walks_join(
  first: Walk,
  second: Walk,
  third: Walk,
  start: Loader,
  middle: Loader,
  end: Loader,
  front: Forest,
  back: Forest,
) {
  require has_walked(first, second, start, middle, front),
    has_walked(second, third, middle, end, back)
  claim has_walked(first, third, start, end, front.join(back))
}

// Two extents with the same mark would have a common block at the same offset, so they'd overlap.
proof fn marked_block_is_used_once(extents: [Extent], address: Int, mark: Int) {
  require is_ordered(extents)
  require every extent in extents { not occupies(extent, address) or bears_mark(extent, mark) }
  decreases extents.size
  claim data_uses(extents, address) == Int(any extent in extents { occupies(extent, address) })

  if extents.size > 0 {
    marked_block_is_used_once(extents[..extents.size - 1], address, mark)
  }
}

proof fn marked_blocks_are_data(device: Device, tree: Tree, loader: Loader) {
  spec extents = extents_of(device, tree)

  require is_ordered(extents), loader.records(below(device, tree.root))

  claim every address: Int {
    if loader.marks.at(address) > 0 { may_share(device, tree, address) }
  } by {
    marked_block_is_used_once(extents, address, loader.marks.at(address))
    if extents.first_where(extent => occupies(extent, address)) is some(found) {
      prove home_in(extents, found.start + address - found.address) == (address, :written)
    }
  }
}

spec fn is_clean_end(device: Device, last: Extent, size: Int) -> Bool {
  start = (last.end - 1) * device.block_size
  final_block = device.contents(last.address + (last.end - 1 - last.start))
  start < size
    and (last.kind is :reserved
      or every i in size - start..device.block_size { final_block[i] == 0 })
}

proof fn hole_ends_cleanly(device: Device, file: File) {
  require extents_of(device, file.tree).size == 0, 0 <= file.length(device) <= max_size
  claim file.ends_cleanly(device)
}

proof fn last_ends_cleanly(device: Device, file: File, last: Extent) {
  spec extents = extents_of(device, file.tree)
  spec size = file.length(device)

  require is_ordered(extents), extents.has(last), every extent in extents { extent.end <= last.end }
  require 0 <= size <= max_size, is_clean_end(device, last, size)

  claim file.ends_cleanly(device)

  prove every offset: Int { offset < size or file.byte_at(device, offset) == 0 }
}

// A file keeps the rules, its blocks are no longer free, and its tree is counted and has blocks set
// aside.
spec fn is_loaded(before: Loader, after: Loader, file: File) -> Bool {
  device = after.store.device
  is_well_formed(device, file.tree)
    and file.ends_cleanly(device)
    and file.tree.is_counted(after.store)
    and file.tree.stays_counted(before.store, after.store)
    and after.store.available >= 0
    and after.follows(before)
    and after.set_aside() - set_aside(device, file.tree) == before.set_aside()
    and (every address: Int {
      after.marks.at(address) == 0 or may_share(device, file.tree, address)
    })
    and every address: Int {
      after.balance(address) + inner_uses(device, file.tree, address) == before.balance(address)
    }
}

proof fn catalog_was_loaded(blank: Loader, after: Loader) {
  spec device = after.store.device

  require is_loaded(blank, after, catalog), catalog.length(device) % device.block_size == 0
  require blank.store.is_unused(), identical(blank.store.device, device), device.block_count > 0
  require every address: Int { after.marks.at(address) == 0 }

  claim after.covers(0)

  prove every number: Int {
    file_at(device, number) is none or catalog.kind_at(device, number) is not none
  }
}

proof fn file_was_loaded(before: Loader, after: Loader, number: Int, file: File) {
  spec device = before.store.device

  require before.covers(number), number >= 0, identical(after.store.device, device)
  require home_in(extents_of(device, catalog.tree), number) == (file.tree.root, :written)
  require is_loaded(before, after, file)

  claim after.covers(number + 1)

  counts_one_more(device, number)
  prove every address: Int {
    if after.marks.at(address) > 0 { is_only_data(after.store, number + 1, address) }
  } by {
    prove every other in 0..number { may_be_shared_by(device, other, address) } by {
      uses_are_counted(device, number, other, other, address)
    }
  }
}

spec fn end_of(extents: [Extent]) -> Int { extents.last()?.end else 0 }

// There are no files between one of the catalog's extents and the next, or after the last.
proof fn skips_to(loader: Loader, extents: [Extent], index: Int) {
  spec to = extents.get(index)?.start else block_limit

  require extents == extents_of(loader.store.device, catalog.tree), 0 <= index <= extents.size
  require loader.covers(end_of(extents[..index]))

  claim loader.covers(to)

  unfold is_ordered(extents)

  skips_gap(loader.store, end_of(extents[..index]), to)
}

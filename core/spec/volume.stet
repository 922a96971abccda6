// The rules that a whole volume keeps. Nothing here is built into a program.

import ../catalog { catalog }
import ../device { Device, max_size }
import ../extent { block_limit }
import ../file { File, same_bytes }
import ../store { Store, first_block }
import ../tree { Tree }
import ./extent_list { data_is_used, has_data_at, home_in, homes_are_used }
import ./forest { below, node_at, nodes_are_few, row_is_kept }
import ./layout {
  extents_of, file_is_kept, inner_uses, is_accounted_for, is_mapped, is_remapped, is_well_formed,
  leaves_no_waste, may_share, needs, set_aside, set_aside_is_enough, shares, slot, unshares,
}

pub spec fn is_valid(store: Store) -> Bool { is_valid_up_to(store, block_limit) }

// The rules, for a volume that had only the files with numbers below `count`.
pub spec fn is_valid_up_to(store: Store, count: Int) -> Bool {
  device = store.device
  is_good_catalog(device)
    and (every number in 0..count { is_good_file(device, number) })
    and (every number in 0..count { is_counted(store, number) })
    // Each block is free, or else is used once, and once more for each of its sharers.
    and (every address: Int {
      Int(address == first_block)
          + inner_uses(device, catalog.tree, address)
          + total_uses(device, count, address)
          + store.free(address)
        == Int(0 <= address < device.block_count) + store.sharers.at(address)
    })
    and (every address: Int {
      not store.is_shared(address) or is_only_data(store, count, address)
    })
    // The free blocks are those that are available, and those that are set aside.
    and store.available >= 0
    and store.space.size()
      == store.available + set_aside(device, catalog.tree) + total_set_aside(device, count)
}

// A block is in use, and only as the written data of files, none of which has it twice.
pub spec fn is_only_data(store: Store, count: Int, address: Int) -> Bool {
  first_block < address < store.device.block_count
    and inner_uses(store.device, catalog.tree, address) + store.free(address) == 0
    and every number in 0..count { may_be_shared_by(store.device, number, address) }
}

pub spec fn may_be_shared_by(device: Device, number: Int, address: Int) -> Bool {
  file = file_at(device, number) else return true
  may_share(device, file.tree, address)
}

pub spec fn is_good_catalog(device: Device) -> Bool {
  is_well_formed(device, catalog.tree)
    and next_number(device) * device.block_size == catalog.length(device)
    and 0 <= catalog.length(device) <= max_size
    and every number: Int {
      file_at(device, number) is none or 0 <= number < next_number(device)
    }
}

pub spec fn is_good_file(device: Device, number: Int) -> Bool {
  file = file_at(device, number) else return true
  catalog.kind_at(device, number) == :written
    and is_well_formed(device, file.tree)
    and file.ends_cleanly(device)
}

pub spec fn is_counted(store: Store, number: Int) -> Bool {
  file = file_at(store.device, number) else return true
  file.tree.is_counted(store)
}

// No file's totals have changed, except perhaps one's.
spec fn keeps_other_totals(before: Store, after: Store, number: Int) -> Bool {
  every other: Int {
    if other != number and file_at(before.device, other) is some(file) {
      after.totals.get(file.tree.root) == before.totals.get(file.tree.root)
    }
  }
}

pub spec fn next_number(device: Device) -> Int { catalog.length(device) / device.block_size }

pub spec fn file_at(device: Device, number: Int) -> File? {
  (root, _) = try home_in(extents_of(device, catalog.tree), number)
  File { tree: Tree { root } }
}

// A file has the same size, extents and bytes on both devices, or is on neither.
pub spec fn is_same_file(before: Device, after: Device, number: Int) -> Bool {
  home_in(extents_of(after, catalog.tree), number)
      == home_in(extents_of(before, catalog.tree), number)
    and if file_at(before, number) is some(file) {
      node_at(after, file.tree.root) == node_at(before, file.tree.root)
        and below(after, file.tree.root) == below(before, file.tree.root)
        and every offset: Int { file.byte_at(after, offset) == file.byte_at(before, offset) }
    }
}

pub spec fn keeps_others(before: Device, after: Device, number: Int) -> Bool {
  after.is_like(before)
    and every other: Int { other == number or is_same_file(before, after, other) }
}

pub spec fn is_needed_by(device: Device, number: Int, address: Int) -> Bool {
  file_at(device, number) is some(file) and needs(device, file.tree, address)
}

// A block takes memory, though neither the catalog nor any file needs its bytes.
pub spec fn is_wasted(device: Device, address: Int) -> Bool {
  device.stores(address)
    and not needs(device, catalog.tree, address)
    and every number: Int { not is_needed_by(device, number, address) }
}

pub spec fn wastes_no_more(before: Device, after: Device) -> Bool {
  every address: Int { not is_wasted(after, address) or is_wasted(before, address) }
}

pub spec fn uses_by(device: Device, number: Int, address: Int) -> Int {
  if file_at(device, number) is some(file) { inner_uses(device, file.tree, address) } else { 0 }
}

pub spec fn set_aside_by(device: Device, number: Int) -> Int {
  if file_at(device, number) is some(file) { set_aside(device, file.tree) } else { 0 }
}

pub spec fn total_uses(device: Device, count: Int, address: Int) -> Int {
  opaque

  claim result >= 0

  if count <= 0 {
    0
  } else {
    total_uses(device, count - 1, address) + uses_by(device, count - 1, address)
  }
}

pub spec fn total_set_aside(device: Device, count: Int) -> Int {
  opaque

  if count <= 0 {
    0
  } else {
    total_set_aside(device, count - 1) + set_aside_by(device, count - 1)
  }
}

pub proof fn uses_are_counted(device: Device, count: Int, a: Int, b: Int, address: Int) {
  decreases max(count, 0)
  claim total_uses(device, count, address)
    >= (if 0 <= a < count { uses_by(device, a, address) } else { 0 })
      + (if 0 <= b < count and b != a { uses_by(device, b, address) } else { 0 })

  if count > 0 { uses_are_counted(device, count - 1, a, b, address) }
}

proof fn one_file_has_all_uses(device: Device, count: Int, number: Int, address: Int) {
  require every other in 0..count { other == number or uses_by(device, other, address) == 0 }
  decreases max(count, 0)
  claim total_uses(device, count, address)
    == if 0 <= number < count { uses_by(device, number, address) } else { 0 }

  if count > 0 { one_file_has_all_uses(device, count - 1, number, address) }
}

proof fn set_aside_is_counted(device: Device, count: Int, number: Int) {
  require every other in 0..count { is_good_file(device, other) }
  decreases max(count, 0)
  claim total_set_aside(device, count)
    >= if 0 <= number < count { set_aside_by(device, number) } else { 0 }

  if count > 0 {
    set_aside_is_counted(device, count - 1, number)
    if file_at(device, count - 1) is some(file) { set_aside_is_enough(device, file.tree) }
  }
}

proof fn totals_differ_by_one(
  before: Device,
  after: Device,
  count: Int,
  number: Int,
  address: Int,
) {
  require keeps_others(before, after, number), count <= block_limit
  decreases max(count, 0)
  claim total_uses(after, count, address) - total_uses(before, count, address)
    == if 0 <= number < count {
      uses_by(after, number, address) - uses_by(before, number, address)
    } else {
      0
    }

  claim total_set_aside(after, count) - total_set_aside(before, count)
    == if 0 <= number < count {
      set_aside_by(after, number) - set_aside_by(before, number)
    } else {
      0
    }

  unfold total_uses(after, count, address)
  unfold total_uses(before, count, address)
  unfold total_set_aside(after, count)
  unfold total_set_aside(before, count)
  if count > 0 {
    totals_differ_by_one(before, after, count - 1, number, address)
    prove count - 1 == number or is_same_file(before, after, count - 1)
  }
}

pub proof fn catalog_is_mapped(store: Store) {
  require is_valid(store)
  claim is_mapped(store, catalog.tree)

  set_aside_is_counted(store.device, block_limit, -1)
}

pub proof fn file_is_valid(store: Store, number: Int, file: File) {
  require is_valid(store), file_at(store.device, number) == file
  claim 0 <= number < block_limit and file.is_valid(store) and file.tree.is_counted(store)

  prove 0 <= number < block_limit and is_good_file(store.device, number)

  set_aside_is_counted(store.device, block_limit, number)
  set_aside_is_enough(store.device, catalog.tree)
  homes_are_used(extents_of(store.device, catalog.tree), number, number)
  prove every address: Int {
    inner_uses(store.device, file.tree, address)
        + Int(address == file.tree.root)
        + store.free(address)
      <= 1
  } by {
    uses_are_counted(store.device, block_limit, number, number, address)
    prove not store.is_shared(address) or may_be_shared_by(store.device, number, address)
  }

  prove every address: Int {
    not store.is_shared(address) or may_share(store.device, file.tree, address)
  }
}

// No other file has the same root.
proof fn roots_are_apart(store: Store, number: Int, file: File) {
  require is_mapped(store, catalog.tree), file_at(store.device, number) == file
  claim every other: Int { other == number or file_at(store.device, other) != file } by {
    homes_are_used(extents_of(store.device, catalog.tree), number, other)
  }
}

pub spec fn is_used_by_another(device: Device, number: Int, address: Int) -> Bool {
  any other in 0..block_limit { other != number and uses_by(device, other, address) > 0 }
}

// The count of sharers is never stale.
pub proof fn sharers_are_files(store: Store, number: Int, address: Int) {
  spec device = store.device

  require is_valid(store), 0 <= address < block_limit, uses_by(device, number, address) > 0

  claim store.is_shared(address) == is_used_by_another(device, number, address)

  prove 0 <= number < block_limit
  if store.is_shared(address) {
    if not is_used_by_another(device, number, address) {
      one_file_has_all_uses(device, block_limit, number, address)
    }
  } else {
    prove every other in 0..block_limit {
      other == number or uses_by(device, other, address) == 0
    } by {
      uses_are_counted(device, block_limit, number, other, address)
    }
  }
}

pub proof fn data_can_be_shared(store: Store, number: Int, file: File, address: Int) {
  spec device = store.device

  require is_valid(store),
    file_at(device, number) == file,
    has_data_at(extents_of(device, file.tree), address)
  require 0 <= address < block_limit

  claim is_only_data(store, block_limit, address)

  prove 0 <= number < block_limit
  if not store.is_shared(address) {
    uses_are_counted(device, block_limit, number, number, address)
    prove every other in 0..block_limit { may_be_shared_by(device, other, address) } by {
      uses_are_counted(device, block_limit, number, other, address)
    }
  }
}

pub proof fn unused_block_is_free(store: Store, address: Int) {
  spec device = store.device
  spec is_in_no_file = every number in 0..block_limit { uses_by(device, number, address) == 0 }

  require is_valid(store), first_block < address < device.block_count

  claim store.space.is_free(address)
    == (inner_uses(device, catalog.tree, address) == 0 and is_in_no_file)

  if is_in_no_file { one_file_has_all_uses(device, block_limit, -1, address) }
  prove every number in 0..block_limit {
    uses_by(device, number, address) <= total_uses(device, block_limit, address)
  } by {
    uses_are_counted(device, block_limit, number, number, address)
  }
}

pub spec fn is_reserved_at(device: Device, number: Int, block: Int, address: Int) -> Bool {
  file_at(device, number) is some(file)
    and home_in(extents_of(device, file.tree), block) == (address, :reserved)
}

// Only written data is shared, so nothing needs a block that's free or reserved.
pub proof fn idle_block_is_waste(store: Store, number: Int, block: Int, address: Int) {
  spec device = store.device

  require is_valid(store)
  require store.space.is_free(address) or is_reserved_at(device, number, block, address)

  claim is_wasted(device, address) == device.stores(address)

  if file_at(device, number) is some(file) {
    prove 0 <= number < block_limit
    data_is_used(extents_of(device, file.tree), address, block)
    prove not store.is_shared(address) or may_be_shared_by(device, number, address)
  }

  prove not store.is_shared(address)
  uses_are_counted(device, block_limit, number, number, address)
  prove not needs(device, catalog.tree, address)
  prove every other: Int { not is_needed_by(device, other, address) } by {
    if file_at(device, other) is some(second) {
      prove 0 <= other < block_limit
      homes_are_used(extents_of(device, catalog.tree), other, other)
      data_is_used(extents_of(device, second.tree), address, block)
      uses_are_counted(device, block_limit, number, other, address)
    }
  }
}

// A file is unchanged if none of its blocks is.
proof fn is_untouched(before: Device, after: Device, number: Int) {
  require after.is_like(before)
  require home_in(extents_of(after, catalog.tree), number)
    == home_in(extents_of(before, catalog.tree), number)
  require if file_at(before, number) is some(file) {
    after.contents(file.tree.root) == before.contents(file.tree.root)
  }

  require every address: Int {
    uses_by(before, number, address) == 0 or after.contents(address) == before.contents(address)
  }

  claim is_same_file(before, after, number)

  if file_at(before, number) is some(file) {
    file_is_kept(before, after, file.tree)
    same_bytes(file, before, after)
  }
}

pub proof fn stays_good(before: Device, after: Device, number: Int) {
  require after.is_like(before), is_same_file(before, after, number), is_good_file(before, number)
  claim is_good_file(after, number)
}

// The volume is valid again if the books balance for the one file that changed, and for the
// catalog.
proof fn stays_valid(before: Store, after: Store, number: Int) {
  require is_valid(before),
    0 <= number < block_limit,
    keeps_others(before.device, after.device, number)
  require is_good_catalog(after.device), is_good_file(after.device, number), after.available >= 0
  require is_counted(after, number), keeps_other_totals(before, after, number)
  require every address: Int {
    inner_uses(after.device, catalog.tree, address)
        + uses_by(after.device, number, address)
        + after.free(address)
        - after.sharers.at(address)
      == inner_uses(before.device, catalog.tree, address)
        + uses_by(before.device, number, address)
        + before.free(address)
        - before.sharers.at(address)
  }

  require every address: Int {
    if after.is_shared(address) {
      is_only_data(before, block_limit, address)
        and inner_uses(after.device, catalog.tree, address) + after.free(address) == 0
        and may_be_shared_by(after.device, number, address)
    }
  }

  require after.space.size()
      - after.available
      - set_aside(after.device, catalog.tree)
      - set_aside_by(after.device, number)
    == before.space.size()
      - before.available
      - set_aside(before.device, catalog.tree)
      - set_aside_by(before.device, number)
  claim is_valid(after)

  prove every other in 0..block_limit { is_good_file(after.device, other) } by {
    if other != number { stays_good(before.device, after.device, other) }
  }

  prove every other in 0..block_limit { is_counted(after, other) } by {
    prove other == number
      or (is_same_file(before.device, after.device, other) and is_counted(before, other))
  }

  prove every address: Int {
    if after.is_shared(address) { is_only_data(after, block_limit, address) }
  } by {
    prove every other in 0..block_limit { may_be_shared_by(after.device, other, address) } by {
      prove may_be_shared_by(before.device, other, address)
    }
  }

  totals_differ_by_one(before.device, after.device, block_limit, number, 0)
  prove every address: Int {
    total_uses(after.device, block_limit, address) - total_uses(before.device, block_limit, address)
      == uses_by(after.device, number, address) - uses_by(before.device, number, address)
  } by {
    totals_differ_by_one(before.device, after.device, block_limit, number, address)
  }
}

pub proof fn catalog_is_untouched(before: Store, after: Store, number: Int, file: File) {
  spec top = node_at(before.device, first_block)

  require is_valid(before), file_at(before.device, number) == file, 0 <= number < block_limit
  require is_accounted_for(before, after, file.tree)

  claim node_at(after.device, first_block) == top
  claim below(after.device, first_block) == below(before.device, first_block)

  homes_are_used(extents_of(before.device, catalog.tree), number, number)
  prove every address: Int {
    below(before.device, first_block).uses(address) + Int(address == first_block) == 0
      or after.device.contents(address) == before.device.contents(address)
  } by {
    uses_are_counted(before.device, block_limit, number, number, address)
  }

  row_is_kept(before.device, after.device, top.entries, top.level)
}

pub proof fn other_file_is_untouched(
  before: Store,
  after: Store,
  number: Int,
  file: File,
  other: Int,
) {
  require is_valid(before), file_at(before.device, number) == file, 0 <= number < block_limit
  require is_accounted_for(before, after, file.tree), other != number
  require below(after.device, first_block) == below(before.device, first_block)
  claim is_same_file(before.device, after.device, other)

  if file_at(before.device, other) is some(second) {
    prove 0 <= other < block_limit
    homes_are_used(extents_of(before.device, catalog.tree), number, other)
    homes_are_used(extents_of(before.device, catalog.tree), other, number)
    uses_are_counted(before.device, block_limit, number, other, second.tree.root)
    prove every address: Int {
      uses_by(before.device, other, address) == 0
        or after.device.contents(address) == before.device.contents(address)
    } by {
      uses_are_counted(before.device, block_limit, number, other, address)
    }
  }

  is_untouched(before.device, after.device, other)
}

proof fn others_need_the_same(before: Device, after: Device, number: Int) {
  require keeps_others(before, after, number)
  claim every address: Int {
    every other: Int {
      other == number or is_needed_by(after, other, address) == is_needed_by(before, other, address)
    }
  }
}

// A block that one file lets go of is still needed if it was shared.
proof fn leaves_none_wasted(before: Store, after: Store, number: Int, file: File, address: Int) {
  require is_valid(before), keeps_others(before.device, after.device, number)
  require file_at(before.device, number) == file, file_at(after.device, number) == file
  require below(after.device, first_block) == below(before.device, first_block)
  require is_mapped(before, file.tree), leaves_no_waste(before, after, file.tree)
  claim not is_wasted(after.device, address) or is_wasted(before.device, address)

  if before.is_shared(address) and needs(before.device, file.tree, address) {
    sharers_are_files(before, number, address)
    prove every other in 0..block_limit {
      other == number
        or uses_by(before.device, other, address) == 0
        or is_needed_by(after.device, other, address)
    } by {
      prove may_be_shared_by(before.device, other, address)
    }
  }
}

pub proof fn file_was_edited(before: Store, after: Store, number: Int, file: File) {
  require is_valid(before), file_at(before.device, number) == file
  require is_accounted_for(before, after, file.tree), file.ends_cleanly(after.device)
  require every address: Int {
    not after.is_shared(address)
      or before.is_shared(address)
      or is_only_data(before, block_limit, address)
  }

  claim is_valid(after) and keeps_others(before.device, after.device, number)
  claim wastes_no_more(before.device, after.device)
  claim file_at(after.device, number) == file
    and next_number(after.device) == next_number(before.device)

  prove 0 <= number < block_limit and is_good_file(before.device, number)

  catalog_is_untouched(before, after, number, file)
  prove every other: Int {
    other == number or is_same_file(before.device, after.device, other)
  } by {
    if other != number { other_file_is_untouched(before, after, number, file, other) }
  }

  file_is_valid(before, number, file)
  catalog_is_mapped(before)
  roots_are_apart(before, number, file)
  stays_valid(before, after, number)
  prove every address: Int {
    not is_wasted(after.device, address) or is_wasted(before.device, address)
  } by {
    leaves_none_wasted(before, after, number, file, address)
  }
}

// There's no such file, or it has nothing but its root.
pub spec fn is_bare(device: Device, number: Int) -> Bool {
  file = file_at(device, number) else return true
  below(device, file.tree.root).extents.size == 0 and below(device, file.tree.root).nodes.size == 0
}

pub proof fn empty_file_is_bare(device: Device, number: Int, file: File) {
  require file_at(device, number) == file, is_good_file(device, number), file.length(device) == 0
  claim is_bare(device, number)

  spec extents = extents_of(device, file.tree)
  if extents.size > 0 { prove file.kind_at(device, extents[0].start) is not none }
  nodes_are_few(
    device,
    node_at(device, file.tree.root).entries,
    node_at(device, file.tree.root).level,
  )
}

// A bare file needs only its root, and the catalog needs that too, as one of its written blocks.
proof fn bare_file_needs_its_root(device: Device, number: Int) {
  require is_bare(device, number), is_good_file(device, number)
  claim every address: Int {
    not is_needed_by(device, number, address) or needs(device, catalog.tree, address)
  }
}

proof fn catalog_shares_nothing(before: Store, after: Store, number: Int) {
  require is_valid(before), is_mapped(after, catalog.tree)
  require unshares(before, after, catalog.tree, number, number + 1)
  claim every address: Int {
    not after.is_shared(address) or inner_uses(after.device, catalog.tree, address) == 0
  }

  prove every block: Int { not shares(after, catalog.tree, block) } by {
    homes_are_used(extents_of(before.device, catalog.tree), block, block)
  }

  prove every address: Int {
    not after.is_shared(address) or not has_data_at(extents_of(after.device, catalog.tree), address)
  }
}

// Nothing has changed but the totals for the root that a file had at first, or has now.
pub spec fn is_recounted(first: Store, before: Store, after: Store, number: Int) -> Bool {
  found = file_at(first.device, number) else file_at(after.device, number)
  file = found else return false
  identical(after.device, before.device)
    and identical(after.space, before.space)
    and identical(after.sharers, before.sharers)
    and after.available == before.available
    and is_counted(after, number)
    and after.keeps_other_totals(before, file.tree.root)
}

// A bare file has been added to the catalog, or taken out of it, and then so have its totals.
pub proof fn catalog_was_edited(before: Store, after: Store, last: Store, number: Int) {
  require is_recounted(before, after, last, number)
  require is_valid(before), 0 <= number < block_limit, is_remapped(before, after, catalog.tree)
  require every other: Int {
    other == number
      or slot(after.device, catalog.tree, other) == slot(before.device, catalog.tree, other)
  }

  require is_bare(before.device, number), is_bare(after.device, number)
  require unshares(before, after, catalog.tree, number, number + 1)
  require is_good_catalog(after.device), is_good_file(after.device, number)
  claim is_valid(last) and keeps_others(before.device, after.device, number)
  claim wastes_no_more(before.device, after.device)

  prove every other: Int {
    other == number or is_same_file(before.device, after.device, other)
  } by {
    if other != number {
      prove every address: Int {
        uses_by(before.device, other, address) == 0
          or after.device.contents(address) == before.device.contents(address)
      } by {
        uses_are_counted(before.device, block_limit, other, other, address)
      }

      is_untouched(before.device, after.device, other)
    }
  }

  catalog_shares_nothing(before, after, number)
  catalog_is_mapped(before)
  prove keeps_other_totals(before, last, number) by {
    if file_at(before.device, number) is some(file) { roots_are_apart(before, number, file) }
    if file_at(after.device, number) is some(file) { roots_are_apart(after, number, file) }
    prove every other: Int { file_at(before.device, other) != catalog } by {
      homes_are_used(extents_of(before.device, catalog.tree), other, other)
    }
  }

  stays_valid(before, last, number)
  others_need_the_same(before.device, after.device, number)
  bare_file_needs_its_root(before.device, number)
}

// Passing over numbers that no file has.
pub proof fn skips_gap(store: Store, from: Int, to: Int) {
  require is_valid_up_to(store, from), 0 <= from <= to
  require every number in from..to { file_at(store.device, number) is none }
  decreases to - from
  claim is_valid_up_to(store, to)

  if from < to { skips_gap(store, from, to - 1) }
}

pub proof fn counts_one_more(device: Device, count: Int) {
  require count >= 0
  claim total_set_aside(device, count + 1)
    == total_set_aside(device, count) + set_aside_by(device, count)
  claim every address: Int {
    total_uses(device, count + 1, address)
      == total_uses(device, count, address) + uses_by(device, count, address)
  }
}

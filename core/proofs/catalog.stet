// Why adding or removing a file leaves a valid volume.

part of catalog

// A root with no entries is a good file.
proof fn is_empty(device: Device, file: File) {
  spec root = node_at(device, file.tree.root)

  require root.level == 0,
    root.held_blocks == 0,
    root.entries.size == 0,
    0 <= root.file_size <= max_size

  claim below(device, file.tree.root) == Forest {}
  claim is_well_formed(device, file.tree)
    and is_all_zeros(file, device)
    and file.ends_cleanly(device)
}

proof fn was_added(before: Store, after: Store, number: Int) {
  require is_valid(before),
    number == next_number(before.device),
    is_remapped(before, after, catalog.tree)
  require catalog.length(after.device)
    == catalog.length(before.device) + before.device.block_size
    <= max_size
  require every other: Int {
    other == number
      or slot(after.device, catalog.tree, other) == slot(before.device, catalog.tree, other)
  }

  require is_bare(after.device, number), is_good_file(after.device, number)
  claim is_valid(after) and keeps_others(before.device, after.device, number)
  claim wastes_no_more(before.device, after.device)
  claim next_number(after.device) == number + 1

  prove next_number(after.device) == number + 1
  prove file_at(before.device, number) is none

  catalog_was_edited(before, after, number)
}

proof fn was_removed(before: Store, after: Store, number: Int) {
  require is_valid(before), 0 <= number < number_limit, is_bare(before.device, number)
  require is_remapped(before, after, catalog.tree), keeps_size(before, after, catalog.tree)
  require every other: Int {
    slot(after.device, catalog.tree, other)
      == if other == number { none } else { slot(before.device, catalog.tree, other) }
  }

  claim is_valid(after) and keeps_others(before.device, after.device, number)
  claim wastes_no_more(before.device, after.device)
  claim file_at(after.device, number) is none

  prove slot(after.device, catalog.tree, number) is none

  catalog_was_edited(before, after, number)
}

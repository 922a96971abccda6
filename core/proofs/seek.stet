// Why a search can step over a subtree by its weight.

part of seek

// What a search learns from one entry.
proof fn look_at(device: Device, entries: [node.Entry], level: Int, index: Int) {
  require row(device, entries, level).is_searchable(), 0 <= index < entries.size

  spec entry = entries[index]
  spec all = row(device, entries, level).extents
  spec front = row(device, entries[..index], level).extents
  spec inside = branch(device, entry, level).extents
  claim row(device, entries[..index + 1], level).extents == front + inside
  claim every extent in front { extent.end <= entry.start }
  claim every extent in inside { entry.start <= extent.start }
  claim every block: Int {
    if is_written(inside, block) { is_written(all, block) }
  }

  claim every block: Int {
    if is_written(all, block) {
      is_written(front, block)
        or is_written(inside, block)
        or every extent in inside { extent.end <= block }
    }
  }

  claim inside.size > 0
  claim if level > 0 {
    below(device, entry.address).is_searchable() and below(device, entry.address).extents == inside
  } else {
    inside.size == 1 and inside[0] == entry.extent()
  }

  claim if entry.weight <= 0 {
    every extent in inside { extent.kind is :reserved }
  }

  claim if index + 1 < entries.size
      and entry.start + max(entry.weight, 0) == entries[index + 1].start {
    every block: Int {
      is_written(inside, block) == (entry.start <= block < entries[index + 1].start)
    }
  }

  search_around(device, entries, level, index)
  branch_sums_up(device, entry, level)
  weight_tells(
    inside,
    entry.start,
    if index + 1 < entries.size { entries[index + 1].start } else { block_limit },
  )
}

// Searches a tree for the next block that is written, or that isn't. Each search steps over whole
// subtrees by their weights, so it reads only a few nodes on each level, however far it goes.

import ./device { Device }
import ./node
import ./spec/extent_list { is_written, weight_tells }
import ./spec/forest {
  below, branch, branch_sums_up, node_at, row, row_around, row_sums_up, search_around,
  starts_ascend,
}

// Returns the first written block below a node that's at or after `from`.
// allow(may-not-terminate): each call is one level nearer the leaves.
pub fn first_written(device: Device, address: Int, from: Int) -> Int? {
  spec extents = below(device, address).extents
  proved require below(device, address).is_searchable()
  claim if result is some(block) { block >= from and is_written(extents, block) }
  claim every block: Int {
    if block >= from and is_written(extents, block) { result is some(first) and first <= block }
  }

  spec entries = node_at(device, address).entries
  spec level = node_at(device, address).level
  proof starts_ascend(device, entries, level)
  current = device.block(address)
  first = node.index_for(current, from)
  proof if entries.size > 0 { search_around(device, entries, level, first) }

  for index in first..node.count(current) {
    invariant every extent in row(device, entries[..index], level).extents {
      extent.kind is :reserved or extent.end <= from
    }

    entry = node.entry(current, index)
    proof look_at(device, entries, level, index)
    if entry.written() == 0 { continue }
    if node.level(current) > 0 {
      if first_written(device, entry.address, from) is some(block) { return block }
      prove every extent in below(device, entry.address).extents {
        not is_written(below(device, entry.address).extents, extent.end - 1) or extent.end <= from
      }
    } else if entry.extent().end > from {
      return max(entry.start, from)
    }
  }

  none
}

// Returns the first block at or after `from` that isn't in a written extent below a node.
// allow(may-not-terminate): each call is one level nearer the leaves.
pub fn first_unwritten(device: Device, address: Int, from: Int) -> Int {
  spec extents = below(device, address).extents
  proved require below(device, address).is_searchable()
  claim result >= from and not is_written(extents, result)
  claim every block in from..result { is_written(extents, block) }

  spec entries = node_at(device, address).entries
  spec level = node_at(device, address).level
  proof starts_ascend(device, entries, level)
  current = device.block(address)
  first = node.index_for(current, from)
  proof if entries.size > 0 { search_around(device, entries, level, first) }

  var block = from
  for index in first..node.count(current) {
    invariant block >= from and every passed in from..block { is_written(extents, passed) }
    invariant not is_written(row(device, entries[..index], level).extents, block)

    entry = node.entry(current, index)
    proof look_at(device, entries, level, index)
    if entry.start > block { break }
    if node.level(current) == 0 or is_solid(current, index) {
      block = max(block, entry.start + entry.written())
    } else {
      block = first_unwritten(device, entry.address, block)
    }
  }

  block
}

// Whether every block from a child's start up to the next child's is written.
fn is_solid(parent: [u8], index: Int) -> Bool {
  child = node.entry(parent, index)
  index + 1 < node.count(parent)
    and child.start + child.written() == node.entry(parent, index + 1).start
}

// What a search learns from one entry.
proof fn look_at(device: Device, entries: [node.Entry], level: Int, index: Int) {
  require row(device, entries, level).is_searchable(), 0 <= index < entries.size

  spec entry = entries[index]
  spec all = row(device, entries, level).extents
  spec front = row(device, entries[..index], level).extents
  spec inside = branch(device, entry, level).extents
  claim row(device, entries[..index + 1], level).extents == front + inside
  claim every extent in front { extent.end <= entry.start }
  claim every extent in inside { entry.start <= extent.start }
  claim every block: Int {
    if is_written(inside, block) { is_written(all, block) }
  }

  claim every block: Int {
    if is_written(all, block) {
      is_written(front, block)
        or is_written(inside, block)
        or every extent in inside { extent.end <= block }
    }
  }

  claim inside.size > 0
  claim if level > 0 {
    below(device, entry.address).is_searchable() and below(device, entry.address).extents == inside
  } else {
    inside.size == 1 and inside[0] == entry.extent()
  }

  claim if entry.weight <= 0 {
    every extent in inside { extent.kind is :reserved }
  }

  claim if index + 1 < entries.size
      and entry.start + max(entry.weight, 0) == entries[index + 1].start {
    every block: Int {
      is_written(inside, block) == (entry.start <= block < entries[index + 1].start)
    }
  }

  search_around(device, entries, level, index)
  branch_sums_up(device, entry, level)
  weight_tells(
    inside,
    entry.start,
    if index + 1 < entries.size { entries[index + 1].start } else { 1 << 56 },
  )
}

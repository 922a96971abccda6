// Searches a tree for the next block that is written, or that isn't. Each search steps over whole
// subtrees by their weights, so it reads only a few nodes on each level, however far it goes.

part proofs/seek

import ./device { Device }
import ./extent { block_limit }
import ./node
import ./spec/extent_list { is_written, weight_tells }
import ./spec/forest { below, branch, branch_sums_up, node_at, row, search_around, starts_ascend }

// Returns the first written block below a node that's at or after `from`.
// allow(may-not-terminate): each call is one level nearer the leaves.
pub fn first_written(device: Device, address: Int, from: Int) -> Int? {
  spec extents = below(device, address).extents
  proved require below(device, address).is_searchable()
  claim if result is some(block) { block >= from and is_written(extents, block) }
  claim every block: Int {
    if block >= from and is_written(extents, block) { result is some(first) and first <= block }
  }

  spec entries = node_at(device, address).entries
  spec level = node_at(device, address).level
  proof starts_ascend(device, entries, level)
  current = device.block(address)
  first = node.index_for(current, from)
  proof if entries.size > 0 { search_around(device, entries, level, first) }

  for index in first..node.count(current) {
    invariant every extent in row(device, entries[..index], level).extents {
      extent.kind is :reserved or extent.end <= from
    }

    entry = node.entry(current, index)
    proof look_at(device, entries, level, index)
    if entry.written() == 0 { continue }
    if node.level(current) > 0 {
      if first_written(device, entry.address, from) is some(block) { return block }
      prove every extent in below(device, entry.address).extents {
        not is_written(below(device, entry.address).extents, extent.end - 1) or extent.end <= from
      }
    } else if entry.extent().end > from {
      return max(entry.start, from)
    }
  }

  none
}

// Returns the first block at or after `from` that isn't in a written extent below a node.
// allow(may-not-terminate): each call is one level nearer the leaves.
pub fn first_unwritten(device: Device, address: Int, from: Int) -> Int {
  spec extents = below(device, address).extents
  proved require below(device, address).is_searchable()
  claim result >= from and not is_written(extents, result)
  claim every block in from..result { is_written(extents, block) }

  spec entries = node_at(device, address).entries
  spec level = node_at(device, address).level
  proof starts_ascend(device, entries, level)
  current = device.block(address)
  first = node.index_for(current, from)
  proof if entries.size > 0 { search_around(device, entries, level, first) }

  var block = from
  for index in first..node.count(current) {
    invariant block >= from and every passed in from..block { is_written(extents, passed) }
    invariant not is_written(row(device, entries[..index], level).extents, block)

    entry = node.entry(current, index)
    proof look_at(device, entries, level, index)
    if entry.start > block { break }
    if node.level(current) == 0 or is_solid(current, index) {
      block = max(block, entry.start + entry.written())
    } else {
      block = first_unwritten(device, entry.address, block)
    }
  }

  block
}

// Whether every block from a child's start up to the next child's is written.
fn is_solid(parent: [u8], index: Int) -> Bool {
  child = node.entry(parent, index)
  index + 1 < node.count(parent)
    and child.start + child.written() == node.entry(parent, index + 1).start
}

// Searches a tree for the next block that is written, or that isn't. Each search steps over whole
// subtrees by their weights, so it reads only a few nodes on each level, however far it goes.

import ./device { Device }
import ./node

// Returns the first written block below a node that's at or after `from`.
// allow(may-not-terminate): each call is one level nearer the leaves.
pub fn first_written(device: Device, address: Int, from: Int) -> Int? {
  current = device.block(address)
  for index in node.index_for(current, from)..node.count(current) {
    entry = node.entry(current, index)
    if entry.written() == 0 { continue }
    if node.level(current) > 0 {
      if first_written(device, entry.address, from) is some(block) { return block }
    } else if entry.extent().end > from {
      return max(entry.start, from)
    }
  }

  none
}

// Returns the first block at or after `from` that isn't in a written extent below a node.
// allow(may-not-terminate): each call is one level nearer the leaves.
pub fn first_unwritten(device: Device, address: Int, from: Int) -> Int {
  current = device.block(address)
  var block = from
  for index in node.index_for(current, from)..node.count(current) {
    entry = node.entry(current, index)
    if entry.start > block { break }
    if node.level(current) == 0 or is_solid(current, index) {
      block = max(block, entry.start + entry.written())
    } else {
      block = first_unwritten(device, entry.address, block)
    }
  }

  block
}

// Whether every block from a child's start up to the next child's is written.
fn is_solid(parent: [u8], index: Int) -> Bool {
  child = node.entry(parent, index)
  index + 1 < node.count(parent)
    and child.start + child.written() == node.entry(parent, index + 1).start
}

// What a tree on a device means: the extents below a row of entries, the nodes that hold them, and
// whether those nodes keep the rules. Nothing here is built into a program.

import ../device { BlockSize, Device }
import ../extent { Extent, Kind, block_limit }
import ../node { Entry, Node, capacity, is_ascending, total_weight }
import ./extent_list { is_ordered, order_of_join, written_blocks }

pub spec data Forest {
  extents: List<Extent> = [],
  nodes: List<Int> = [],  // Their addresses.
  full_nodes: Int = 0,
  is_sound: Bool = true,
}

pub spec fn Forest.join(self, next: Forest) -> Forest {
  Forest {
    extents: @extents + next.extents,
    nodes: @nodes + next.nodes,
    full_nodes: @full_nodes + next.full_nodes,
    is_sound: @is_sound and next.is_sound,
  }
}

// How many of its nodes are in a block. In a tree that's intact, that's 0 or 1.
pub spec fn Forest.uses(self, address: Int) -> Int { @nodes.count_of(address) }

pub spec fn Forest.is_searchable(self) -> Bool { @is_sound and is_ordered(@extents) }

// One less than the entries in a node that's half full.
pub spec fn extents_per_node(block_size: BlockSize) -> Int {
  claim result >= 1

  capacity(block_size) / 2 - 1
}

pub spec fn node_at(device: Device, address: Int) -> Node { Node.of(device.contents(address)) }

// All that's below a node, which doesn't include that node.
pub spec fn below(device: Device, address: Int) -> Forest {
  row(device, node_at(device, address).entries, node_at(device, address).level)
}

// All that some entries stand for, in a node of the given level.
pub spec fn row(device: Device, entries: [Entry], level: Int) -> Forest {
  opaque

  decreases (max(level, 0), entries.size + 1)
  claim result.full_nodes >= 0

  last = entries.last() else return Forest {}
  row(device, entries[..entries.size - 1], level).join(branch(device, last, level))
}

pub spec fn branch(device: Device, entry: Entry, level: Int) -> Forest {
  opaque

  decreases (max(level, 0), 0)
  claim result.full_nodes >= 0

  if level <= 0 { return leaf(entry) }
  child = node_at(device, entry.address)
  parent_of(entry, level, child, row(device, child.entries, level - 1), capacity(device.block_size))
}

pub spec fn leaf(entry: Entry) -> Forest {
  length = entry.weight.abs()
  if length == 0
      or entry.start < 0
      or entry.address < 0
      or max(entry.start, entry.address) + length > block_limit {
    return Forest { is_sound: false }
  }

  kind = if entry.weight > 0 { Kind.written } else { :reserved }
  Forest {
    extents: [
      Extent { start: entry.start, end: entry.start + length, address: entry.address, kind },
    ],
  }
}

// A child is one level down, is at least half full, and is summed up by its entry.
pub spec fn parent_of(entry: Entry, level: Int, child: Node, inner: Forest, most: Int) -> Forest {
  Forest {
    extents: inner.extents,
    nodes: [entry.address] + inner.nodes,
    full_nodes: inner.full_nodes + Int(child.entries.size >= most),
    is_sound: inner.is_sound
      and child.level == level - 1
      and most / 2 <= child.entries.size <= most
      and child.entries.size > 0
      and entry.start == child.entries[0].start
      and entry.weight == total_weight(child.entries),
  }
}

pub proof fn row_of_none(device: Device, level: Int) { claim row(device, [], level) == Forest {} }

pub proof fn row_of_one(device: Device, entry: Entry, level: Int) {
  claim row(device, [entry], level) == branch(device, entry, level)
}

pub proof fn row_of_join(device: Device, a: [Entry], b: [Entry], level: Int) {
  decreases b.size
  claim row(device, a + b, level) == row(device, a, level).join(row(device, b, level))

  if b.size > 0 { row_of_join(device, a, b[..b.size - 1], level) }
}

// A row is what comes before an entry, that entry's branch, and what comes after it.
pub proof fn row_around(device: Device, entries: [Entry], level: Int, index: Int) {
  require 0 <= index < entries.size

  spec front = row(device, entries[..index], level)
  spec middle = branch(device, entries[index], level)
  spec back = row(device, entries[index + 1..], level)
  claim row(device, entries[..index + 1], level) == front.join(middle)
  claim row(device, entries[index..], level) == middle.join(back)
  claim row(device, entries, level) == front.join(middle).join(back)

  row_of_one(device, entries[index], level)
  row_of_join(device, [entries[index]], entries[index + 1..], level)
  row_of_join(device, entries[..index + 1], entries[index + 1..], level)
}

// A row's first start and its weights are those of the extents at the bottom.
pub proof fn row_sums_up(device: Device, entries: [Entry], level: Int) {
  spec all = row(device, entries, level)

  require row(device, entries, level).is_sound
  decreases (max(level, 0), entries.size + 1)

  claim all.extents.size >= entries.size and total_weight(entries) == written_blocks(all.extents)
  claim if entries.size > 0 { all.extents[0].start == entries[0].start } else { all == Forest {} }

  unfold row(device, entries, level)
  if entries.last() is some(last) { row_sums_up(device, entries[..entries.size - 1], level) }
}

pub proof fn branch_sums_up(device: Device, entry: Entry, level: Int) {
  spec all = branch(device, entry, level)

  require branch(device, entry, level).is_sound
  decreases (max(level, 0), 0)

  claim all.extents.size > 0 and all.extents[0].start == entry.start
  claim max(entry.weight, 0) == written_blocks(all.extents)
  claim if level <= 0 {
    all == leaf(entry)
  } else {
    entry.weight >= 0
      and node_at(device, entry.address).level == level - 1
      and node_at(device, entry.address).entries.size > 0
      and below(device, entry.address).is_sound
      and below(device, entry.address).extents == all.extents
      and [entry.address] + below(device, entry.address).nodes == all.nodes
  }

  if level > 0 {
    spec entries = node_at(device, entry.address).entries
    row_sums_up(device, entries, level - 1)
  }
}

// In a row that's in order, an entry's extents lie between its start and the next entry's.
pub proof fn search_around(device: Device, entries: [Entry], level: Int, index: Int) {
  require row(device, entries, level).is_searchable(), 0 <= index < entries.size

  spec front = row(device, entries[..index], level)
  spec middle = branch(device, entries[index], level)
  spec back = row(device, entries[index + 1..], level)
  claim row(device, entries, level).extents == front.extents + middle.extents + back.extents
  claim front.is_sound and middle.is_searchable() and back.is_sound
  claim middle.extents.size > 0 and middle.extents[0].start == entries[index].start
  claim (front.extents.size == 0) == (index == 0)
  claim every extent in front.extents { extent.end <= entries[index].start }
  claim every extent in middle.extents { entries[index].start <= extent.start }
  claim if index + 1 < entries.size {
    back.extents.size > 0
      and back.extents[0].start == entries[index + 1].start
      and (every extent in middle.extents { extent.end <= entries[index + 1].start })
      and every extent in back.extents { entries[index + 1].start <= extent.start }
  } else {
    back.extents.size == 0
  }

  row_around(device, entries, level, index)
  order_of_join(front.extents + middle.extents, back.extents)
  row_sums_up(device, entries[..index], level)
  branch_sums_up(device, entries[index], level)
  row_sums_up(device, entries[index + 1..], level)
}

pub proof fn starts_ascend(device: Device, entries: [Entry], level: Int) {
  require row(device, entries, level).is_searchable()
  claim is_ascending(entries)

  prove every i in 1..entries.size { entries[i - 1].start < entries[i].start } by {
    search_around(device, entries, level, i - 1)
  }
}

// A leaf's entries are its extents.
pub proof fn leaf_row(device: Device, entries: [Entry]) {
  spec all = row(device, entries, 0)

  require all.is_sound

  claim all.nodes.size == 0 and all.full_nodes == 0 and all.extents.size == entries.size
  claim every i in 0..entries.size { leaf(entries[i]).extents == [all.extents[i]] }

  if entries.last() is some(last) { leaf_row(device, entries[..entries.size - 1]) }
}

// A row depends on no blocks but those of its nodes.
pub proof fn row_is_kept(before: Device, after: Device, entries: [Entry], level: Int) {
  require after.is_like(before)
  require every address: Int {
    row(before, entries, level).uses(address) == 0
      or after.contents(address) == before.contents(address)
  }

  decreases (max(level, 0), entries.size)
  claim row(after, entries, level) == row(before, entries, level)

  unfold row(before, entries, level)
  unfold row(after, entries, level)
  if entries.last() is some(last) {
    row_is_kept(before, after, entries[..entries.size - 1], level)
    if level > 0 {
      prove row(before, entries, level).uses(last.address) > 0
      row_is_kept(before, after, node_at(before, last.address).entries, level - 1)
    }
  }
}

// The branch of an entry whose child is one level down.
pub proof fn branch_of(device: Device, entry: Entry, level: Int) {
  spec child = node_at(device, entry.address)

  require level > 0, branch(device, entry, level).is_sound or child.level == level - 1

  claim child.level == level - 1
  claim branch(device, entry, level)
    == parent_of(entry, level, child, below(device, entry.address), capacity(device.block_size))
}

// A tree has one node at most for every so many extents, even if each of its full nodes is split.
pub proof fn nodes_are_few(device: Device, entries: [Entry], level: Int) {
  spec all = row(device, entries, level)

  require all.is_sound
  decreases (max(level, 0), entries.size)

  claim entries.size + (all.nodes.size + all.full_nodes) * extents_per_node(device.block_size)
    <= all.extents.size

  if entries.last() is some(last) {
    nodes_are_few(device, entries[..entries.size - 1], level)
    if level > 0 {
      nodes_are_few(device, node_at(device, last.address).entries, level - 1)
    }
  }
}

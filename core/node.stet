// The layout of a tree node, which is read and edited in place in its device block.
//
//   Offset  Bytes  Field (little-endian)
//        0      4  A signature, which includes the block size
//        4      2  The level, which is 0 for a leaf
//        6      2  The number of entries
//        8      8  In a root, the file's size in bytes
//       16      8  In a root, how many written and reserved blocks the file has
//       24     24  Each entry's start, address and weight, in order of start

part proofs/node

import ./device { BlockSize }
import ./extent { Extent }

const header_size = 24
const entry_size = 24

// In a leaf, an entry is an extent, and its weight is the length, negated if it's reserved. Higher
// up, it's a child, with the start of the first extent below it, and the number of written blocks
// there. The weights let a search for data or for a hole step over whole subtrees.
pub data Entry { start: Int, address: Int, weight: Int }

// What a block holds, as the table above lays it out. Claims about nodes are in these terms.
pub spec data Node { level: Int, file_size: Int, held_blocks: Int, entries: List<Entry> }

pub spec fn Node.of(block: [u8]) -> Node {
  opaque

  claim result.level >= 0

  if block.size < 24 {
    return Node { level: 0, file_size: 0, held_blocks: 0, entries: [] }
  }

  Node {
    level: block.load_le16(4),
    file_size: number_at(block, 8),
    held_blocks: number_at(block, 16),
    entries: entries_at(block, 24, block.load_le16(6)),
  }
}

pub spec fn Node.with_entries(self, entries: [Entry]) -> Node { Node { ..self, entries } }

// The entries in the bytes that `cut` returns.
pub spec fn unpacked(bytes: [u8]) -> List<Entry> { entries_at(bytes, 0, bytes.size / 24) }

pub spec fn capacity(block_size: Int) -> Int { (block_size - 24) / 24 }

pub spec fn total_weight(entries: [Entry]) -> Int { entries.sum(entry => max(entry.weight, 0)) }

pub spec fn is_ascending(entries: [Entry]) -> Bool {
  every j in 0..entries.size {
    every i in 0..j { entries[i].start < entries[j].start }
  }
}

// Whether the entries that start at or before a block are just the first so many.
pub spec fn is_rank(entries: [Entry], block: Int, rank: Int) -> Bool {
  0 <= rank <= entries.size
    and every i in 0..entries.size { (entries[i].start <= block) == (i < rank) }
}

// Whether a search for a block should go on in the entry at this index.
pub spec fn is_index_for(entries: [Entry], block: Int, index: Int) -> Bool {
  (index == 0 or (0 < index < entries.size and entries[index].start <= block))
    and (index + 1 >= entries.size or entries[index + 1].start > block)
}

pub fn Entry.of_extent(extent: Extent) -> Entry {
  claim result.extent() == extent

  weight = match extent.kind {
    :written => extent.length()
    :reserved => -extent.length()
  }

  Entry { start: extent.start, address: extent.address, weight }
}

pub fn Entry.extent(self) -> Extent {
  Extent {
    start: @start,
    end: @start + @weight.abs(),
    address: @address,
    kind: if @weight > 0 { :written } else { :reserved },
  }
}

pub fn Entry.written(self) -> Int { max(@weight, 0) }

pub fn max_entries(block_size: BlockSize) -> Int { (block_size - header_size) / entry_size }

// Every node but a root has at least this many.
pub fn min_entries(block_size: BlockSize) -> Int { max_entries(block_size) / 2 }

// Makes a block into a node with no entries.
pub fn format(edit block: [u8], height: Int) {
  claim Node.of(block) == Node { level: height, file_size: 0, held_blocks: 0, entries: [] }

  block[..header_size].fill(0)
  block.store_le32(0, signature(block.size))
  set_level(edit block, height)
}

pub fn has_signature(block: [u8]) -> Bool { block.load_le32(0) == signature(block.size) }

fn signature(block_size: Size) -> u32 { 0xe7e4_7500 + u32(u64(block_size).bit_width()) }

pub fn level(node: [u8]) -> Int {
  require node.size >= header_size
  claim result == Node.of(node).level

  node.load_le16(4)
}

pub fn set_level(edit node: [u8], height: Int) {
  require entries_fit(node)
  claim Node.of(node) == Node { ..Node.of(old node), level: height }

  node.store_le16(4, u16(height))
}

pub fn count(node: [u8]) -> Int {
  require node.size >= header_size
  claim result == Node.of(node).entries.size

  node.load_le16(6)
}

fn set_count(edit node: [u8], total: Int) { node.store_le16(6, u16(total)) }

pub fn file_size(root: [u8]) -> Int {
  require root.size >= header_size
  claim result == Node.of(root).file_size

  load(root, 8)
}

pub fn set_file_size(edit root: [u8], size: Int) {
  require entries_fit(root)
  claim Node.of(root) == Node { ..Node.of(old root), file_size: size }

  store(edit root, 8, size)
}

pub fn held_blocks(root: [u8]) -> Int {
  require root.size >= header_size
  claim result == Node.of(root).held_blocks

  load(root, 16)
}

pub fn set_held_blocks(edit root: [u8], blocks: Int) {
  require entries_fit(root)
  claim Node.of(root) == Node { ..Node.of(old root), held_blocks: blocks }

  store(edit root, 16, blocks)
}

// Opening a device checks this of every node, before any of its entries is read.
fn entries_fit(node: [u8]) -> Bool {
  node.size >= header_size and entry_offset(count(node)) <= node.size
}

pub fn is_full(node: [u8]) -> Bool {
  require entries_fit(node)
  claim result == (Node.of(node).entries.size >= capacity(node.size))

  entry_offset(count(node) + 1) > node.size
}

pub fn entry(node: [u8], index: Int) -> Entry {
  require entries_fit(node), 0 <= index < count(node)
  claim 0 <= index < Node.of(node).entries.size and result == Node.of(node).entries[index]

  bytes = node[entry_offset(index)..][..entry_size]
  Entry { start: load(bytes, 0), address: load(bytes, 8), weight: load(bytes, 16) }
}

pub fn set_entry(edit node: [u8], index: Int, value: Entry) {
  require entries_fit(node), 0 <= index < count(node)
  spec was = Node.of(old node)
  claim Node.of(node) == was.with_entries(was.entries.with_item_at(index, value))

  at = entry_offset(index)
  store(edit node, at, value.start)
  store(edit node, at + 8, value.address)
  store(edit node, at + 16, value.weight)
  proof part_was_set(old node, node, index, index + 1)
}

// Returns how many entries start at or before a block.
pub fn rank(node: [u8], block: Int) -> Int {
  require entries_fit(node)
  spec entries = Node.of(node).entries
  claim if is_ascending(entries) { is_rank(entries, block, result) }

  prove every i in 0..entries.size { entries[i].start == number_at(node, 24 + 24 * i) }
  var low = 0, left = count(node)
  if left == 0 { return 0 }

  // Comparisons of random keys can't be predicted, so this binary search doesn't branch on them.
  // It fetches both of the keys that the next step might need, since most leaves aren't in cache.
  while left > 1 {
    invariant low >= 0 and left >= 1 and low + left <= entries.size
    invariant low == 0 or entries[low].start <= block
    invariant if is_ascending(entries) and low + left < entries.size {
      entries[low + left].start > block
    }

    half = left >> 1
    node.prefetch(entry_offset(low + (half >> 1)))
    node.prefetch(entry_offset(low + half + (half >> 1)))
    low += half * Int(load(node, entry_offset(low + half)) <= block)
    left -= half
  }

  low + Int(load(node, entry_offset(low)) <= block)
}

// Returns the index of the last entry that starts at or before a block, or else of the first.
pub fn index_for(node: [u8], block: Int) -> Int {
  require entries_fit(node)
  claim if is_ascending(Node.of(node).entries) {
    is_index_for(Node.of(node).entries, block, result)
  }

  max(rank(node, block) - 1, 0)
}

// Returns the entry by which its parent refers to this node.
pub fn summary(node: [u8], address: Int) -> Entry {
  require entries_fit(node), count(node) > 0
  spec entries = Node.of(node).entries
  claim entries.size > 0 and result.start == entries[0].start
  claim result.address == address and result.weight == total_weight(entries)

  Entry { start: entry(node, 0).start, address, weight: written(node) }
}

fn written(node: [u8]) -> Int {
  claim result == total_weight(Node.of(node).entries)

  var total = 0
  for index in 0..count(node) {
    total = total.checked_add(entry(node, index).written())
      else panic("a node's extents fit on the device, as opening it checks")
  }

  total
}

pub fn insert(edit node: [u8], index: Int, value: Entry) {
  spec was = Node.of(old node)
  claim 0 <= index <= was.entries.size < capacity(node.size)
  claim Node.of(node) == was.with_entries(was.entries[..index] + [value] + was.entries[index..])

  open_gap(edit node, index, 1)
  set_entry(edit node, index, value)
}

// Inserts the entries that `cut` took from another node.
pub fn paste(edit node: [u8], index: Int, entries: [u8]) {
  require entries.size % entry_size == 0
  spec was = Node.of(old node)
  claim 0 <= index <= was.entries.size and Node.of(node).entries.size <= capacity(node.size)
  claim Node.of(node)
    == was.with_entries(was.entries[..index] + unpacked(entries) + was.entries[index..])

  open_gap(edit node, index, entries.size / entry_size)
  spec opened = node
  node[entry_offset(index)..][..entries.size].copy_from(entries)
  proof part_was_set(opened, node, index, index + entries.size / 24)
  proof same_entries(entries, 0, node, 24 + 24 * index, entries.size / 24)
}

// Removes the entries from one index up to another, and returns their bytes.
pub fn cut(edit node: [u8], from: Int, to: Int) -> List<u8> {
  spec was = Node.of(old node)
  claim 0 <= from <= to <= was.entries.size and unpacked(result) == was.entries[from..to]
  claim Node.of(node) == was.with_entries(was.entries[..from] + was.entries[to..])

  entries = copy node[entry_offset(from)..entry_offset(to)]
  remove(edit node, from, to)
  entries
}

pub fn remove(edit node: [u8], from: Int, to: Int) {
  require entries_fit(node), 0 <= from <= to <= count(node)
  spec was = Node.of(old node)
  claim to <= was.entries.size
  claim Node.of(node) == was.with_entries(was.entries[..from] + was.entries[to..])

  node.copy_items(entry_offset(to), entry_offset(from), (count(node) - to) * entry_size)
  set_count(edit node, count(node) - (to - from))
  proof tail_was_moved(old node, node, from, to, from)
}

fn open_gap(edit node: [u8], index: Int, width: Size) {
  require entries_fit(node), 0 <= index <= count(node)
  spec was = Node.of(old node)
  claim {
    spec now = Node.of(node)
    index <= was.entries.size
      and was.entries.size + width == now.entries.size <= capacity(node.size)
      and now == was.with_entries(now.entries)
      and now.entries[..index] == was.entries[..index]
      and now.entries[index + width..] == was.entries[index..]
  }

  node.copy_items(
    entry_offset(index),
    entry_offset(index + width),
    (count(node) - index) * entry_size,
  )
  set_count(edit node, count(node) + width)
  proof tail_was_moved(old node, node, index, index, index + width)
}

fn entry_offset(index: Int) -> Int { header_size + index * entry_size }

fn load(bytes: [u8], at: Int) -> Int { Int.wrap(bytes.load_le64(at)) }

fn store(edit bytes: [u8], at: Int, number: Int) {
  require 0 <= at, at + 8 <= bytes.size
  claim number_at(bytes, at) == number
  claim every i in 0..bytes.size { at <= i < at + 8 or bytes[i] == (old bytes)[i] }

  bytes.store_le64(at, u64.wrap(number))
}

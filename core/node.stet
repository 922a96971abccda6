// The layout of a tree node, which is read and edited in place in its device block.
//
//   Offset  Bytes  Field (little-endian)
//        0      4  A signature, which includes the block size
//        4      2  The level, which is 0 for a leaf
//        6      2  The number of entries
//        8      8  In a root, the file's size in bytes
//       16      8  In a root, how many written and reserved blocks the file has
//       24     24  Each entry's start, address and weight, in order of start

import ./device { BlockSize }
import ./extent { Extent }

const header_size = 24
const entry_size = 24

// In a leaf, an entry is an extent, and its weight is the length, negated if it's reserved. Higher
// up, it's a child, with the start of the first extent below it, and the number of written blocks
// there. The weights let a search for data or for a hole step over whole subtrees.
pub data Entry { start: Int, address: Int, weight: Int }

pub fn Entry.of_extent(extent: Extent) -> Entry {
  claim result.extent() == extent

  weight = match extent.kind {
    :written => extent.length()
    :reserved => -extent.length()
  }

  Entry { start: extent.start, address: extent.address, weight }
}

pub fn Entry.extent(self) -> Extent {
  Extent {
    start: @start,
    end: @start + @weight.abs(),
    address: @address,
    kind: if @weight > 0 { :written } else { :reserved },
  }
}

pub fn Entry.written(self) -> Int { max(@weight, 0) }

pub fn max_entries(block_size: BlockSize) -> Int { (block_size - header_size) / entry_size }

// Every node but a root has at least this many.
pub fn min_entries(block_size: BlockSize) -> Int { max_entries(block_size) / 2 }

// Makes a block into a node with no entries.
pub fn format(edit block: [u8], height: Int) {
  block[..header_size].fill(0)
  block.store_le32(0, signature(block.size))
  set_level(edit block, height)
}

pub fn has_signature(block: [u8]) -> Bool { block.load_le32(0) == signature(block.size) }

fn signature(block_size: Size) -> u32 { 0xe7e4_7500 + u32(u64(block_size).bit_width()) }

pub fn level(node: [u8]) -> Int { node.load_le16(4) }
pub fn set_level(edit node: [u8], height: Int) { node.store_le16(4, u16(height)) }

pub fn count(node: [u8]) -> Int {
  require node.size >= header_size

  node.load_le16(6)
}

fn set_count(edit node: [u8], total: Int) { node.store_le16(6, u16(total)) }

pub fn file_size(root: [u8]) -> Int { load(root, 8) }
pub fn set_file_size(edit root: [u8], size: Int) { store(edit root, 8, size) }

pub fn held_blocks(root: [u8]) -> Int { load(root, 16) }
pub fn set_held_blocks(edit root: [u8], blocks: Int) { store(edit root, 16, blocks) }

// Opening a device checks this of every node, before any of its entries is read.
fn entries_fit(node: [u8]) -> Bool {
  node.size >= header_size and entry_offset(count(node)) <= node.size
}

pub fn is_full(node: [u8]) -> Bool {
  require entries_fit(node)

  entry_offset(count(node) + 1) > node.size
}

pub fn entry(node: [u8], index: Int) -> Entry {
  require entries_fit(node), 0 <= index < count(node)

  bytes = node[entry_offset(index)..][..entry_size]
  Entry { start: load(bytes, 0), address: load(bytes, 8), weight: load(bytes, 16) }
}

pub fn set_entry(edit node: [u8], index: Int, value: Entry) {
  edit bytes = node[entry_offset(index)..][..entry_size]
  store(edit bytes, 0, value.start)
  store(edit bytes, 8, value.address)
  store(edit bytes, 16, value.weight)
}

// Returns how many entries start at or before a block.
pub fn rank(node: [u8], block: Int) -> Int {
  require entries_fit(node)

  var low = 0, left = count(node)
  if left == 0 { return 0 }

  // Comparisons of random keys can't be predicted, so this binary search doesn't branch on them.
  // It fetches both of the keys that the next step might need, since most leaves aren't in cache.
  while left > 1 {
    half = left >> 1
    node.prefetch(entry_offset(low + (half >> 1)))
    node.prefetch(entry_offset(low + half + (half >> 1)))
    low += half * Int(load(node, entry_offset(low + half)) <= block)
    left -= half
  }

  low + Int(load(node, entry_offset(low)) <= block)
}

// Returns the index of the last entry that starts at or before a block, or else of the first.
pub fn index_for(node: [u8], block: Int) -> Int { max(rank(node, block) - 1, 0) }

// Returns the entry by which its parent refers to this node.
pub fn summary(node: [u8], address: Int) -> Entry {
  require entries_fit(node), count(node) > 0

  Entry { start: entry(node, 0).start, address, weight: written(node) }
}

pub fn written(node: [u8]) -> Int {
  var total = 0
  for index in 0..count(node) {
    total = total.checked_add(entry(node, index).written())
      else panic("a node's extents fit on the device, as opening it checks")
  }

  total
}

pub fn insert(edit node: [u8], index: Int, value: Entry) {
  open_gap(edit node, index, 1)
  set_entry(edit node, index, value)
}

// Inserts the entries that `cut` took from another node.
pub fn paste(edit node: [u8], index: Int, entries: [u8]) {
  open_gap(edit node, index, entries.size / entry_size)
  node[entry_offset(index)..][..entries.size].copy_from(entries)
}

// Removes the entries from one index up to another, and returns their bytes.
pub fn cut(edit node: [u8], from: Int, to: Int) -> List<u8> {
  entries = copy node[entry_offset(from)..entry_offset(to)]
  remove(edit node, from, to)
  entries
}

pub fn remove(edit node: [u8], from: Int, to: Int) {
  node.copy_items(entry_offset(to), entry_offset(from), (count(node) - to) * entry_size)
  set_count(edit node, count(node) - (to - from))
}

fn open_gap(edit node: [u8], index: Int, width: Int) {
  node.copy_items(
    entry_offset(index),
    entry_offset(index + width),
    (count(node) - index) * entry_size,
  )
  set_count(edit node, count(node) + width)
}

fn entry_offset(index: Int) -> Int { header_size + index * entry_size }

fn load(bytes: [u8], at: Int) -> Int { Int.wrap(bytes.load_le64(at)) }
fn store(edit bytes: [u8], at: Int, number: Int) { bytes.store_le64(at, u64.wrap(number)) }

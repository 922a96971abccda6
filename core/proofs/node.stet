// How edits to a block's bytes change the node that it holds.

part of node

spec fn number_at(bytes: [u8], at: Int) -> Int {
  if 0 <= at <= bytes.size - 8 { Int.wrap(bytes.load_le64(at)) } else { 0 }
}

spec fn entry_at(bytes: [u8], at: Int) -> Entry {
  Entry {
    start: number_at(bytes, at),
    address: number_at(bytes, at + 8),
    weight: number_at(bytes, at + 16),
  }
}

spec fn entries_at(bytes: [u8], at: Int, total: Int) -> List<Entry> {
  opaque

  claim result.size == max(total, 0)
  claim every i in 0..total { result[i] == entry_at(bytes, at + 24 * i) }

  if total <= 0 { return [] }
  entries_at(bytes, at, total - 1) + [entry_at(bytes, at + 24 * (total - 1))]
}

// Whether b has the same run of bytes at one place as a has at another.
spec fn is_copy(a: [u8], from: Int, b: [u8], to: Int, length: Int) -> Bool {
  0 <= from <= a.size - length
    and 0 <= to <= b.size - length
    and every i in to..to + length { b[i] == a[i - to + from] }
}

proof fn same_entries(a: [u8], from: Int, b: [u8], to: Int, total: Int) {
  require is_copy(a, from, b, to, 24 * total)
  claim entries_at(a, from, total) == entries_at(b, to, total)
}

proof fn entries_of_part(node: [u8], from: Int, to: Int) {
  require node.size >= 24, 0 <= from <= to <= node.load_le16(6)
  claim Node.of(node).entries.size == node.load_le16(6)
  claim Node.of(node).entries[from..to] == entries_at(node, 24 + 24 * from, to - from)
}

// A run of a's entries is in b too, at another index.
proof fn same_part(a: [u8], from: Int, b: [u8], to: Int, total: Int) {
  require a.size >= 24, b.size >= 24, total >= 0
  require 0 <= from <= a.load_le16(6) - total, 0 <= to <= b.load_le16(6) - total
  require is_copy(a, 24 + 24 * from, b, 24 + 24 * to, 24 * total)
  claim Node.of(a).entries.size == a.load_le16(6) and Node.of(b).entries.size == b.load_le16(6)
  claim Node.of(a).entries[from..from + total] == Node.of(b).entries[to..to + total]

  entries_of_part(a, from, from + total)
  entries_of_part(b, to, to + total)
}

// The first entries were kept, and those from one index on were moved to another.
proof fn tail_was_moved(a: [u8], b: [u8], kept: Int, from: Int, to: Int) {
  require a.size >= 24, b.size >= 24, 0 <= kept <= from <= a.load_le16(6), kept <= to
  require b.load_le16(6) - to == a.load_le16(6) - from
  require is_copy(a, 0, b, 0, 6), is_copy(a, 8, b, 8, 16 + 24 * kept)
  require is_copy(a, 24 + 24 * from, b, 24 + 24 * to, 24 * (a.load_le16(6) - from))

  spec was = Node.of(a)
  spec now = Node.of(b)
  claim was.entries.size == a.load_le16(6) and now.entries.size == b.load_le16(6)
  claim now == was.with_entries(now.entries)
  claim now.entries[..kept] == was.entries[..kept] and now.entries[to..] == was.entries[from..]

  same_part(a, 0, b, 0, kept)
  same_part(a, from, b, to, a.load_le16(6) - from)
}

// Only the bytes of the entries from one index up to another have changed.
proof fn part_was_set(a: [u8], b: [u8], from: Int, to: Int) {
  require a.size == b.size >= 24, 0 <= from <= to <= a.load_le16(6) <= capacity(a.size)
  require every i in 0..a.size { 24 + 24 * from <= i < 24 + 24 * to or b[i] == a[i] }

  spec was = Node.of(a)
  claim to <= was.entries.size
  claim Node.of(b) == was.with_entries(
    was.entries[..from] + entries_at(b, 24 + 24 * from, to - from) + was.entries[to..]
  )

  tail_was_moved(a, b, from, to, to)
}

const first = Extent { start: 10, end: 14, address: 100, kind: :written }
const second = Extent { start: 14, end: 15, address: 104, kind: :written }

test "a clipped extent keeps its blocks where they were" {
  expect first.clip(Span { start: 11, end: 13 })
    == Extent { ..first, start: 11, end: 13, address: 101 }
  expect first.clip(Span { start: 0, end: 99 }) == first
  expect first.clip(Span { start: 14, end: 99 }) is none
}

test "extents merge only if they're of one kind, and touch in the file and on the device" {
  expect first.merge(second) == Extent { ..first, end: 15 }
  expect first.merge(Extent { ..second, kind: :reserved }) is none
  expect first.merge(Extent { ..second, start: 15, end: 16 }) is none
  expect first.merge(Extent { ..second, address: 105 }) is none
  expect second.merge(first) is none
}

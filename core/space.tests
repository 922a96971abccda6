fn FreeSpace.take_best_fit(edit self, wanted: Size) -> Span? {
  run = try @best_fit(wanted)
  @take_at(run.start, wanted)
}

test "best fit takes from the shortest run that's long enough, or else the longest" {
  var space = FreeSpace(20)
  for start in [8, 12] { expect space.take_exact(Span { start, end: start + 1 }) }

  // That leaves runs of 8, 3 and 7 blocks.
  expect space.take_best_fit(4) == Span { start: 13, end: 17 }
  expect space.take_best_fit(9) == Span { start: 0, end: 8 }
  expect space.take_best_fit(3) == Span { start: 9, end: 12 }
  expect space.take_last() == 19
  expect space.take_at(17, 5) == Span { start: 17, end: 19 }
  expect space.take_best_fit(1) is none and space.take_last() is none
}

const block_count = 24

type Address = Int where 0 <= it < block_count
type Length = Int where 1 <= it <= 8
type Step = exact(Address, Length) | at(Address, Length) | best_fit(Length) | last | release(u8)

test "free space agrees with a flag for each block" (steps: List<Step>) {
  var space = FreeSpace(block_count), is_free = [true; block_count], held = List<Span>()
  for step in steps {
    var taken: Span? = none
    match step {
      :exact(start, length) => {
        blocks = Span { start, end: start + length }
        if space.take_exact(blocks) { taken = blocks }
        expect (taken is not none)
          == (blocks.end <= block_count and not is_free[start..blocks.end].has(false))
      }
      :at(start, limit) => {
        taken = space.take_at(start, limit)
        expect taken?.start == if is_free[start] { some(start) } else { none }
      }
      :best_fit(wanted) => {
        taken = space.take_best_fit(wanted)
        expect (taken is not none) == is_free.has(true)
      }
      :last => {
        address = space.take_last()
        expect address == is_free.find_last(true)
        taken = address.map(start => Span { start, end: start + 1 })
      }
      :release(pick) => if not held.is_empty() {
        blocks = held.swap_remove(Int(pick) % held.size)
        space.release(blocks)
        is_free[blocks.start..blocks.end].fill(true)
      }
    }

    if taken is some(blocks) {
      expect blocks.length() > 0 and not is_free[blocks.start..blocks.end].has(false)
      is_free[blocks.start..blocks.end].fill(false)
      held.push(blocks)
    }

    expect space.size() == is_free.count(flag => flag)
    for address, flag in is_free { expect (space.run_at(address) is not none) == flag }
  }

  for blocks in held { space.release(blocks) }
  expect space.run_at(0) == Span { start: 0, end: block_count }
  expect space.runs.by_length.size == 1
}

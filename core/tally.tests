const block_count = 21

type Address = Int where 0 <= it <= block_count
type Step = add(Address, Address) | undo(u8)

fn expect_agrees(tally: Tally, counts: [Int]) {
  expect tally.is_all_zeros() == counts.all(count => count == 0)
  for start in 0..=block_count {
    for end in [start, min(start + 3, block_count), block_count] {
      expect tally.count_nonzero(Span { start, end })
        == counts[start..end].count(count => count > 0)
      for level in 0..3 {
        for is_above in [false, true] {
          skipped = counts[start..end].find_where(count => (count > level) != is_above)
          expect tally.skip(Span { start, end }, level, is_above)
            == start + (skipped else (end - start))
        }
      }
    }
  }
}

test "a tally agrees with a count for each block, and ends as small as it began" (
  steps: List<Step>,
) {
  var tally = Tally(block_count), counts = [0; block_count], added = List<Span>()
  for step in steps {
    match step {
      :add(a, b) => {
        run = Span { start: min(a, b), end: max(a, b) }
        tally.add(run, 1)
        for address in run.start..run.end { counts[address] += 1 }
        added.push(run)
      }
      :undo(pick) => if not added.is_empty() {
        run = added.swap_remove(Int(pick) % added.size)
        tally.add(run, -1)
        for address in run.start..run.end { counts[address] -= 1 }
      }
    }

    expect_agrees(tally, counts)
  }

  for run in added { tally.add(run, -1) }
  expect tally.is_all_zeros()
}

test "a run whose counts vary a great deal is added to and skipped in a few steps" {
  all = Span { start: 1, end: 1 << 54 }
  var tally = Tally(1 << 55)
  for start in 2..40_000 by 2 { tally.add(Span { start, end: start + 1 }, 1) }
  for _ in 0..100_000 {
    tally.add(all, 1)
    expect tally.skip(Span { start: 1, end: 1 << 55 }, 0, true) == all.end
  }
}

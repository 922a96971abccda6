// Tracks a device's free blocks as runs, so the cost doesn't depend on how many blocks a call is
// for.

import sorted { SortedMap, SortedSet }
import ./extent { Span }

// Both collections hold the same runs, and no two runs touch.
pub type FreeSpace {
  start_by_end: SortedMap<Int, Size>,
  by_length: SortedSet<(Int, Size)>,  // Each item is a run's length and its start.
  pub readonly size: Int,
}

pub fn FreeSpace.new(block_count: Size) -> FreeSpace {
  var space = FreeSpace { start_by_end: SortedMap(), by_length: SortedSet(), size: 0 }
  space.add_run(Span { start: 0, end: block_count })
  space
}

// Returns the free run that includes a block, or none if the block isn't free.
pub fn FreeSpace.run_at(self, address: Int) -> Span? {
  run = try @first_run_past(address)
  if run.start <= address { run } else { none }
}

// Takes exactly these blocks. If any of them isn't free, it takes none, and returns false.
pub fn FreeSpace.take_exact(edit self, blocks: Span) -> Bool {
  run = @run_at(blocks.start) else return false
  if blocks.end > run.end { return false }
  @take_from(run, blocks)
  true
}

// Takes as many free blocks as there are in a row from an address on, up to a limit.
pub fn FreeSpace.take_at(edit self, address: Size, limit: Size) -> Span? {
  run = try @run_at(address)
  blocks = Span { start: address, end: min(run.end, address + limit) }
  @take_from(run, blocks)
  blocks
}

// Takes blocks from the shortest run that has enough, or else takes all of the longest run.
pub fn FreeSpace.take_best_fit(edit self, wanted: Size) -> Span? {
  var long_enough = @by_length.iter().at_least((wanted, 0))
  (length, start) = long_enough.next() else try @by_length.last()
  blocks = Span { start, end: start + min(length, wanted) }
  @take_from(Span { start, end: start + length }, blocks)
  blocks
}

// Takes the free block that has the highest address.
pub fn FreeSpace.take_last(edit self) -> Size? {
  last = try @start_by_end.last()
  run = Span { start: last.value, end: last.key }
  @take_from(run, Span { start: run.end - 1, end: run.end })
  run.end - 1
}

pub fn FreeSpace.release(edit self, blocks: Span) {
  var joined = blocks
  if @start_by_end.get(blocks.start) is some(start) {
    joined.start = start
    @remove_run(Span { start: joined.start, end: blocks.start })
  }

  if @first_run_past(blocks.start) is some(next) and next.start <= blocks.end {
    if next.start < blocks.end { panic("a block was freed twice") }
    joined.end = next.end
    @remove_run(next)
  }

  @add_run(joined)
}

fn FreeSpace.first_run_past(self, address: Int) -> Span? {
  var later = @start_by_end.iter().greater_than(address)
  entry = try later.next()
  Span { start: entry.value, end: entry.key }
}

fn FreeSpace.take_from(edit self, run: Span, blocks: Span) {
  @remove_run(run)
  @add_run(Span { start: run.start, end: blocks.start })
  @add_run(Span { start: blocks.end, end: run.end })
}

fn FreeSpace.add_run(edit self, run: Span) {
  if run.length() == 0 { return }
  _ = @start_by_end.put(run.end, run.start)
  _ = @by_length.add((run.length(), run.start))
  @size += run.length()
}

fn FreeSpace.remove_run(edit self, run: Span) {
  _ = @start_by_end.remove(run.end)
  _ = @by_length.remove((run.length(), run.start))
  @size -= run.length()
}

// Tracks a device's free blocks as runs, so the cost doesn't depend on how many blocks a call is
// for.

import sorted { SortedMap }
import ./extent { Span, block_limit }

pub type FreeSpace { runs: Runs }
  claim @runs.is_valid()

pub spec fn FreeSpace.is_free(self, address: Int) -> Bool { @runs.covers(address) }

pub spec fn FreeSpace.has_all(self, blocks: Span) -> Bool {
  every address in blocks.start..blocks.end { @is_free(address) }
}

// These blocks were free and now aren't, and no other block has changed.
pub spec fn FreeSpace.has_lost(self, before: FreeSpace, blocks: Span) -> Bool {
  blocks.start < blocks.end
    and before.has_all(blocks)
    and @size() == before.size() - (blocks.end - blocks.start)
    and every address: Int {
      @is_free(address) == (before.is_free(address) and not blocks.start <= address < blocks.end)
    }
}

pub fn FreeSpace.new(block_count: Size) -> FreeSpace {
  claim result.size() == block_count
  claim every address: Int { result.is_free(address) == (0 <= address < block_count) }

  var runs = Runs { start_by_end: SortedMap(), by_length: SortedMap(), size: 0 }
  runs.add(Span { start: 0, end: block_count })
  FreeSpace { runs }
}

// The number of free blocks.
pub fn FreeSpace.size(self) -> Int { @runs.size }

// Returns the free run that includes a block, or none if the block isn't free.
pub fn FreeSpace.run_at(self, address: Size) -> Span? {
  claim (result is not none) == @is_free(address)
  claim if result is some(run) { @runs.has(run) and run.start <= address < run.end }

  run = try @runs.first_past(address)
  if run.start <= address { run } else { none }
}

// Takes exactly these blocks. If any of them isn't free, it takes none, and returns false.
pub fn FreeSpace.take_exact(edit self, blocks: Span) -> Bool {
  require blocks.start < blocks.end
  claim result == (old self).has_all(blocks)
  claim if result { @has_lost(old self, blocks) } else { identical(self, old self) }

  run = @run_at(blocks.start) else return false
  if blocks.end > run.end { return false }
  @take_from(run, blocks)
  true
}

// Takes as many free blocks as there are in a row from an address on, up to a limit.
pub fn FreeSpace.take_at(edit self, address: Size, limit: Size) -> Span? {
  require limit > 0
  claim (result is not none) == (old self).is_free(address)
  claim if result is some(blocks) {
    @has_lost(old self, blocks) and blocks.start == address and blocks.end <= address + limit
  } else {
    identical(self, old self)
  }

  run = try @run_at(address)
  blocks = Span { start: address, end: min(run.end, address + limit) }
  @take_from(run, blocks)
  blocks
}

// Returns the shortest free run that has enough blocks, or else the longest.
pub fn FreeSpace.best_fit(self, wanted: Size) -> Span? {
  claim (result is not none) == (@size() > 0)
  claim if result is some(run) { @is_free(run.start) }

  @runs.best_fit(wanted)
}

pub fn FreeSpace.longest_run(self) -> Size { @runs.by_length.last()?.key.0 else 0 }

// Takes the free block that has the highest address.
pub fn FreeSpace.take_last(edit self) -> Size? {
  claim (result is not none) == ((old self).size() > 0)
  claim if result is some(address) {
    address < block_limit and @has_lost(old self, Span { start: address, end: address + 1 })
  } else {
    identical(self, old self)
  }

  run = try @runs.last()
  @take_from(run, Span { start: run.end - 1, end: run.end })
  run.end - 1
}

// It panics if any of the blocks is free already.
pub fn FreeSpace.release(edit self, blocks: Span) {
  require blocks.start < blocks.end
  claim (old self).has_lost(self, blocks)

  next = @runs.first_past(blocks.start)
  if next is some(run) and run.start < blocks.end { panic("a block was freed twice") }

  var joined = blocks
  if next is some(run) and run.start == blocks.end {
    joined.end = run.end
    @runs.remove(run)
  }

  if @runs.start_by_end.get(blocks.start) is some(start) {
    joined.start = start
    @runs.remove(Span { start: joined.start, end: blocks.start })
  }

  @runs.add(joined)
}

fn FreeSpace.take_from(edit self, run: Span, blocks: Span) {
  proved require @runs.has(run) and run.start <= blocks.start < blocks.end <= run.end
  claim @has_lost(old self, blocks)

  @runs.remove(run)
  @runs.add(Span { start: run.start, end: blocks.start })
  @runs.add(Span { start: blocks.end, end: run.end })
}

// Each key of by_length is a run's length and its start.
type Runs { start_by_end: SortedMap<Size, Size>, by_length: SortedMap<(Int, Size), ()>, size: Int }

spec fn Runs.has(self, run: Span) -> Bool { @start_by_end.get(run.end) == run.start }

spec fn Runs.covers(self, address: Int) -> Bool {
  any run: Span { @has(run) and run.start <= address < run.end }
}

// Both maps hold the same runs, no two runs touch, and `size` is their total length.
spec fn Runs.is_valid(self) -> Bool {
  @start_by_end.is_valid()
    and @by_length.is_valid()
    and @size == @start_by_end.entries().sum(entry => entry.key - entry.value)
    and (every run: Span {
      @has(run) == @by_length.has((run.end - run.start, run.start))
    })
    and (every entry in @start_by_end.entries() { entry.value < entry.key })
    and (every entry in @by_length.entries() { 0 < entry.key.0 <= block_limit - entry.key.1 })
    and every a: Span {
      every b: Span {
        if @has(a) and @has(b) {
          a.start < a.end and (a == b or a.end < b.start or b.end < a.start)
        }
      }
    }
}

fn Runs.first_past(self, address: Size) -> Span? {
  proved require @is_valid()
  claim if result is some(run) { @has(run) and run.end > address }
  claim every other: Span {
    if @has(other) and other.end > address { result is some(run) and run.end <= other.end }
  }

  var later = @start_by_end.iter().greater_than(address)
  entry = try later.next()
  Span { start: entry.value, end: entry.key }
}

fn Runs.last(self) -> Span? {
  proved require @is_valid()
  claim if result is some(run) { @has(run) and @size > 0 } else { @size == 0 }

  entry = try @start_by_end.last()
  Span { start: entry.value, end: entry.key }
}

fn Runs.best_fit(self, wanted: Size) -> Span? {
  proved require @is_valid()
  claim if result is some(run) { @has(run) and @size > 0 } else { @size == 0 }

  prove if @start_by_end.size > 0 {
    spec entry = @start_by_end.entries()[0]
    @has(Span { start: entry.value, end: entry.key })
  }

  var long_enough = @by_length.iter().at_least((wanted, 0))
  (length, start) = (long_enough.next() else try @by_length.last()).key
  run = Span { start, end: start + length }
  run
}

fn Runs.add(edit self, run: Span) {
  proved require @is_valid() and run.start <= run.end
  proved require run.start == run.end or every other: Span {
    if @has(other) { other.end < run.start or run.end < other.start }
  }

  claim @is_valid() and @size == old @size + (run.end - run.start)
  claim every other: Span {
    @has(other) == ((old self).has(other) or (other == run and run.start < run.end))
  }

  if run.length() == 0 { return }
  prove if @start_by_end.get(run.end) is some(start) { not @has(Span { start, end: run.end }) }
  _ = @start_by_end.put(run.end, run.start)
  _ = @by_length.put((run.length(), run.start), ())
  @size += run.length()
}

fn Runs.remove(edit self, run: Span) {
  proved require @is_valid() and @has(run)
  claim @is_valid() and @size == old @size - (run.end - run.start)
  claim every other: Span { @has(other) == ((old self).has(other) and other != run) }

  _ = @start_by_end.remove(run.end)
  _ = @by_length.remove((run.length(), run.start))
  @size -= run.length()
}

// A count for each of a device's blocks. Adding to a run of them, counting those that aren't zero,
// or finding where a stretch of high or low counts ends, takes a few steps for each bit of an
// address, however long the run is and however much its counts vary. Memory follows the number of
// places where the count changes.

import ./extent { Span, all_blocks }

pub type Tally { pub readonly block_count: Size, least: Int, shape: Shape } where least >= 0
  claim @shape.is_counted(0, @block_count)

pub spec fn Tally.at(self, address: Int) -> Int {
  opaque

  claim result >= 0 and (result == 0 or 0 <= address < @block_count)

  if 0 <= address < @block_count { @least + @shape.height(0, @block_count, address) } else { 0 }
}

pub spec fn Tally.nonzero_in(self, from: Int, to: Int) -> Int {
  range_list(from, to).count(address => @at(address) > 0)
}

pub fn Tally.new(block_count: Size) -> Tally {
  claim every address: Int { result.at(address) == 0 }

  Tally { block_count, least: 0, shape: :flat }
}

pub fn Tally.is_all_zeros(self) -> Bool {
  claim if result {
    every address: Int { @at(address) == 0 }
  }

  @least == 0 and @shape is :flat
}

// It panics if a count would fall below zero.
pub fn Tally.add(edit self, run: Span, amount: Int) {
  require run.end <= @block_count
  claim every address: Int {
    @at(address) == (old self).at(address) + if run.start <= address < run.end { amount } else { 0 }
  }

  rise = @shape.add(0, @block_count, run, amount)
  @least += rise
}

// Returns the first block of a run whose count isn't on the given side of a level, or else the
// run's end.
pub fn Tally.skip(self, run: Span, level: Int, is_above: Bool) -> Size {
  require run.start <= run.end <= @block_count
  claim run.start <= result <= run.end
  claim every address in run.start..result { (@at(address) > level) == is_above }
  claim result == run.end or (@at(result) > level) != is_above

  @shape.find(0, @block_count, run, level - @least, not is_above) else run.end
}

// Returns how many of a run's blocks have a count above zero.
pub fn Tally.count_nonzero(self, run: Span) -> Int {
  require run.start <= run.end <= @block_count
  claim result == @nonzero_in(run.start, run.end)

  @shape.count_raised(0, @block_count, run, @least)
}

// How far the counts in a range of blocks rise above the least of them.
type Shape = flat | split(Halves)

// The step is the least count in the second half, less the least in the first. `raised` is how
// many of the blocks in both have a height above zero.
data Halves { step: Int, raised: Int, first: Shape, second: Shape }

fn middle_of(start: Size, end: Size) -> Size { (start + end) / 2 }

spec fn Shape.height(self, start: Size, end: Size, address: Int) -> Int {
  claim result >= 0

  :split(halves) = self else return 0
  middle = middle_of(start, end)
  if address < middle {
    max(-halves.step, 0) + halves.first.height(start, middle, address)
  } else {
    max(halves.step, 0) + halves.second.height(middle, end, address)
  }
}

spec fn Shape.raised_in(self, start: Size, end: Size, lift: Int, from: Int, to: Int) -> Int {
  range_list(from, to).count(address => lift + @height(start, end, address) > 0)
}

spec fn Shape.is_counted(self, start: Size, end: Size) -> Bool {
  :split(halves) = self else return true
  halves.raised == @raised_in(start, end, 0, start, end)
    and halves.first.is_counted(start, middle_of(start, end))
    and halves.second.is_counted(middle_of(start, end), end)
}

// Returns how much the least count has risen.
// allow(may-not-terminate): each call has half of the range.
fn Shape.add(edit self, start: Size, end: Size, run: Span, amount: Int) -> Int {
  proved require @is_counted(start, end)
  claim @is_counted(start, end)
  claim every address in start..end {
    result + @height(start, end, address)
      == (old self).height(start, end, address)
        + if run.start <= address < run.end { amount } else { 0 }
  }

  if run.end <= start or end <= run.start { return 0 }
  if run.start <= start and end <= run.end { return amount }

  if self is :flat {
    self = :split(Halves { step: 0, raised: 0, first: :flat, second: :flat })
  }

  :split(halves) = edit self else panic("it has just been split")
  middle = middle_of(start, end)
  first = max(-halves.step, 0) + halves.first.add(start, middle, run, amount)
  second = max(halves.step, 0) + halves.second.add(middle, end, run, amount)
  halves.step = second - first
  halves.raised = halves.first.count_raised(start, middle, all_blocks, max(-halves.step, 0))
    + halves.second.count_raised(middle, end, all_blocks, max(halves.step, 0))
  proof halves_add_up(:split(halves), start, end, start, end)
  if first == second and halves.first is :flat and halves.second is :flat { self = :flat }
  min(first, second)
}

// Returns how many of a run's blocks have a height above zero, once they've all been lifted.
// allow(may-not-terminate): each call has half of the range.
fn Shape.count_raised(self, start: Size, end: Size, run: Span, lift: Int) -> Int {
  proved require @is_counted(start, end) and lift >= 0
  claim result == @raised_in(start, end, lift, max(start, run.start), min(end, run.end))

  overlap = min(end, run.end) - max(start, run.start)
  if overlap <= 0 { return 0 }
  if lift > 0 { return overlap }
  :split(halves) = self else return 0
  if overlap == end - start { return halves.raised }

  middle = middle_of(start, end)
  proof halves_add_up(self, start, end, max(start, run.start), min(end, run.end))
  halves.first.count_raised(start, middle, run, max(-halves.step, 0))
    + halves.second.count_raised(middle, end, run, max(halves.step, 0))
}

proof fn halves_add_up(shape: Shape, start: Size, end: Size, from: Int, to: Int) {
  spec middle = middle_of(start, end)

  decreases max(to - from, 0)

  claim if shape is :split(halves) {
    shape.raised_in(start, end, 0, from, to)
      == halves.first.raised_in(start, middle, max(-halves.step, 0), from, min(middle, to))
        + halves.second.raised_in(middle, end, max(halves.step, 0), max(from, middle), to)
  }

  if from < to { halves_add_up(shape, start, end, from, to - 1) }
}

// Returns the first block of a run whose height is on the given side of a level.
// allow(may-not-terminate): each call has half of the range.
fn Shape.find(self, start: Size, end: Size, run: Span, level: Int, is_above: Bool) -> Size? {
  claim if result is some(found) {
    max(start, run.start) <= found < min(end, run.end)
      and (@height(start, end, found) > level) == is_above
  }

  claim every address in max(start, run.start)..(result else min(end, run.end)) {
    (@height(start, end, address) > level) != is_above
  }

  if max(start, run.start) >= min(end, run.end) { return none }
  if level >= 0 and self is :split(halves) {
    middle = middle_of(start, end)
    return halves.first.find(start, middle, run, level - max(-halves.step, 0), is_above)
      else halves.second.find(middle, end, run, level - max(halves.step, 0), is_above)
  }

  // The whole range is on one side.
  if (level < 0) == is_above { max(start, run.start) } else { none }
}

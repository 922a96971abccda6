// Takes the same steps on a volume and on plain models of its files, and compares them after each.

import extents { Extent, FileId, Kind, Problem, Shortage, Volume, max_size }
import random
import ./helpers { device_state, dirtied, dirty_volume, terabyte }
import ./model { Model }

const wide_window = 480

type Action = write | reserve | punch | zero | resize | replace_file | clone | reopen
type Which = Int where 0 <= it < 3
type Block = Int where 0 <= it < wide_window
type Nudge = Int where -2 <= it <= 2

// The range is a number of blocks, with each end moved by a few bytes.
data Step { action: Action, which: Which, first: Block, blocks: Block, nudges: (Nudge, Nudge) }

// Small blocks make deep trees. A cramped device can't hold two files in full. The window is the
// number of blocks, from the base on, that a file's steps can reach.
table Setup    | block_size: Int | block_count: Int | blocks_per_spare: Int | window: Int | base: Int {
  roomy        | 128             | 200              | 1                     | 48          | 0
  cramped      | 128             | 80               | 1                     | 48          | terabyte
  at_the_limit | 256             | 70               | 3                     | 48          | max_size - 48 * 256
  wide         | 128             | 1400             | 1                     | wide_window | 0
}

fn Setup.empty_model(self) -> Model { Model(@block_size, @base, @window) }

data World { setup: Setup, volume: Volume, ids: List<FileId>, models: List<Model>, stamp: Int = 0 }

fn World.new(setup: Setup) -> World {
  var volume = dirty_volume(setup.block_count, setup.block_size)
  ids: List<FileId> = [volume.create(setup.base), volume.create(setup.base)]
  World { setup, volume, ids, models: List.filled(2, setup.empty_model()) }
}

// The blocks that a file needs, with those that are set aside for its tree.
fn World.charge(self, blocks: Int) -> Int { blocks + blocks / @setup.blocks_per_spare }

// A shared block is counted for the first file that has it, and each later one saves a block.
fn saved_blocks(models: [Model]) -> Int {
  List.filled_by(models.size, index => models[index].count_shared(models[..index])).sum()
}

fn World.available(self, models: [Model]) -> Int {
  charged = @charge(models.size) + models.sum(model => @charge(model.held()))
  @setup.block_count - 1 - charged + saved_blocks(models)
}

// Makes a call that should lead to these models, or be refused if they wouldn't fit.
fn World.attempt(edit self, take models: List<Model>, call: fn(edit Volume) fails Problem) {
  available = @available(@models)
  needed = available - @available(models)
  if needed <= available {
    call(edit @volume)
    @models = models
  } else {
    before = device_state(@volume)
    var refusal: Problem? = none
    call(edit @volume) catch problem { refusal = problem }
    expect refusal == Problem.no_space(Shortage { needed, available })
    expect device_state(@volume) == before
  }
}

fn World.offset(self, block: Int, nudge: Int) -> Int {
  @setup.base + (block * @setup.block_size + nudge).clamp(0, @setup.window * @setup.block_size)
}

fn World.apply(edit self, step: Step) {
  which = step.which % @ids.size
  id = @ids[which]
  first = step.first % @setup.window
  start = @offset(first, step.nudges.0)
  end = max(start, @offset(first + step.blocks % @setup.window, step.nudges.1))
  var models = copy @models
  @stamp += 1

  match step.action {
    :write => {
      bytes = List.filled_by(end - start, i => u8.wrap(i % 251 + @stamp))
      models[which].write(start, bytes, @stamp)
      @attempt(models, (edit volume) => volume.write(id, start, bytes))
    }
    :reserve => {
      models[which].reserve(start, end, @stamp)
      @attempt(models, (edit volume) => volume.reserve(id, start, end - start))
    }
    :zero => {
      models[which].zero(start, end, @stamp)
      @attempt(models, (edit volume) => volume.zero(id, start, end - start))
    }
    :resize => {
      models[which].resize(end, @stamp)
      @attempt(models, (edit volume) => volume.resize(id, end))
    }
    :replace_file => {
      @volume.delete(id)
      @ids[which] = @volume.create(@setup.base)
      expect @volume.size(id) fails :no_such_file
      @models[which] = @setup.empty_model()
    }
    :clone => {
      var added: FileId? = none
      models.push(models[which].clone())
      @attempt(models, (edit volume) => { added = volume.clone(id) })
      if added is some(twin) { @ids.push(twin) }
    }
    :reopen => {
      before = device_state(@volume)
      @volume = Volume.open(@volume.device())
      expect device_state(@volume) == before
      @volume = dirtied(@volume)
    }
    :punch => {
      models[which].punch(start, end, @stamp)
      @attempt(models, (edit volume) => volume.punch(id, start, end - start))
    }
  }

  expect @volume.read(@ids[which], start, end - start) == @models[which].read(start, end)
  for offset in [start, end] {
    expect_jumps_agree(@volume, @ids[which], @models[which], offset)
  }

  // A fourth file pushes the first out.
  if @ids.size > 3 {
    @volume.delete(@ids.remove(0))
    _ = @models.remove(0)
  }

  for index, model in @models { expect_agrees(@volume, @ids[index], model) }
  @expect_blocks_add_up()
}

fn expect_agrees(volume: Volume, id: FileId, model: Model) {
  expect volume.size(id) == model.size

  var buffer = List.filled(model.bytes.size, u8(0xdd))
  length = volume.read_into(id, model.base, edit buffer)
  expect buffer[..length] == model.read(model.base, model.size)

  usage = volume.usage(id)
  expect usage.written == model.count(:written) and usage.reserved == model.count(:reserved)

  var kinds: List<Kind?> = List.filled_by(model.kinds.size, _ => none)
  listed = volume.extents(id)
  for index, extent in listed {
    for block in extent.start..extent.end {
      kinds[block - model.base / model.block_size] = extent.kind
    }

    if index > 0 { expect_apart(listed[index - 1], extent) }
  }

  expect kinds == model.kinds
  expect volume.next_data(id, 0) == model.next(model.base, true)
}

fn expect_jumps_agree(volume: Volume, id: FileId, model: Model, offset: Int) {
  expect volume.next_data(id, offset) == model.next(offset, true)

  hole = model.next(offset, false) else model.size
  expect volume.next_hole(id, offset) == if offset < model.size { some(hole) } else { none }
}

fn expect_apart(left: Extent, right: Extent) {
  expect left.end <= right.start
  expect left.kind != right.kind
    or left.end < right.start
    or left.address + (left.end - left.start) != right.address
}

fn World.expect_blocks_add_up(self) {
  // For each address, the first file that has it, and as which block of the window.
  var first_uses = Map<Int, (Int, Int)>()
  for index, id in @ids {
    for extent in @volume.extents(id) {
      for i in 0..extent.length() {
        block = extent.start + i - @setup.base / @setup.block_size
        (holder, held_as) = first_uses.get_or_insert(extent.address + i, (index, block))
        expect held_as == block
          and (holder == index or @models[index].shares(@models[holder], block))
      }
    }

    expect @volume.shared_blocks(id)
      == @models[index].count_shared(@models[..index] + @models[index + 1..])
  }

  saved = saved_blocks(@models)
  expect first_uses.size == @models.sum(model => model.held()) - saved

  occupied = @ids.sum(id => @volume.usage(id).total()) - saved
  expect @volume.free_blocks() == @setup.block_count - 1 - occupied
  expect @volume.available_blocks() == @available(@models)
  expect @volume.available_blocks() <= @volume.free_blocks()
}

test "a volume agrees with the model after any steps" (setup: Setup, steps: List<Step>) {
  var world = World(setup)
  for step in steps { world.apply(step) }
}

// Random steps seldom begin in a shared last block, within a byte or two of the file's end.
test "a volume agrees with the model when a clone is changed near its end" (
  setup: Setup,
  action: Action,
  end: Nudge,
  nudges: (Nudge, Nudge),
) {
  var world = World(setup)
  world.apply(Step { action: :write, which: 0, first: 0, blocks: 3, nudges: (0, end) })
  world.apply(Step { action: :clone, which: 0, first: 0, blocks: 0, nudges: (0, 0) })
  world.apply(Step { action, which: each(0, 2), first: 3, blocks: each(0, 1), nudges })
}

// The actions that can empty a file are rare, so that its tree has time to grow.
fn random_action(edit rng: random.Rng) -> Action {
  match rng.below(110) {
    0 => :replace_file
    1..=2 => :resize
    3..=7 => :reopen
    8..=29 => :punch
    30..=61 => :reserve
    62..=66 => :clone
    67..=76 => :zero
    else => :write
  }
}

fn random_file(edit rng: random.Rng) -> Which {
  if rng.chance(0.6) { 0 } else { 1 + rng.below(2) }
}

fn random_nudge(edit rng: random.Rng) -> Nudge {
  if rng.chance(0.7) { 0 } else { rng.below(5) - 2 }
}

// Generated lists are short, and it takes many small steps to grow a deep tree.
test "a volume agrees with the model through a long run of small steps" (setup: Setup, seed: u32) {
  var world = World(setup), rng = random.new(seed)
  for _ in 0..200 {
    world.apply(Step {
      action: random_action(edit rng),
      which: random_file(edit rng),
      first: rng.below(setup.window),
      blocks: rng.below(if rng.chance(0.95) { 3 } else { setup.window }),
      nudges: (random_nudge(edit rng), random_nudge(edit rng)),
    })
  }
}

test "a volume agrees with the model through steps of hundreds of blocks" (seed: u32) {
  var world = World(:wide), rng = random.new(seed)
  for _ in 0..30 {
    world.apply(Step {
      action: random_action(edit rng),
      which: random_file(edit rng),
      first: rng.below(wide_window),
      blocks: rng.below(wide_window),
      nudges: (rng.below(5) - 2, rng.below(5) - 2),
    })
  }
}

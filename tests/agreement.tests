// Takes the same steps on a volume and on plain models of its files, and compares them after each.

import extents { Extent, FileId, Kind, Volume, max_size }
import random
import ./helpers { dirtied, dirty_volume, snapshot, terabyte }
import ./model { Model }

const wide_window = 480

type Action = write | reserve | punch | resize | replace_file | reopen
type Block = Int where 0 <= it < wide_window
type Nudge = Int where -2 <= it <= 2

// The range is a number of blocks, with each end moved by a few bytes.
data Step {
  action: Action,
  is_second_file: Bool,
  first: Block,
  blocks: Block,
  nudges: (Nudge, Nudge),
}

// Small blocks make deep trees. A cramped device can't hold both files in full. The window is the
// number of blocks, from the base on, that a file's steps can reach.
table Setup    | block_size: Int | block_count: Int | blocks_per_spare: Int | window: Int | base: Int {
  roomy        | 128             | 200              | 1                     | 48          | 0
  cramped      | 128             | 80               | 1                     | 48          | terabyte
  at_the_limit | 256             | 70               | 3                     | 48          | max_size - 48 * 256
  wide         | 128             | 1400             | 1                     | wide_window | 0
}

fn Setup.empty_model(self) -> Model { Model(@block_size, @base, @window) }

data World { setup: Setup, volume: Volume, ids: List<FileId>, models: List<Model>, stamp: u8 = 0 }

fn World.new(setup: Setup) -> World {
  var volume = dirty_volume(setup.block_count, setup.block_size)
  ids: List<FileId> = [volume.create(setup.base), volume.create(setup.base)]
  World { setup, volume, ids, models: List.filled(2, setup.empty_model()) }
}

// The blocks that a file needs, with those that are set aside for its tree.
fn World.charge(self, blocks: Int) -> Int { blocks + blocks / @setup.blocks_per_spare }

fn World.available(self) -> Int {
  @setup.block_count - 1 - @charge(@ids.size) - @models.sum(model => @charge(model.held()))
}

fn World.has_room(self, model: Model, start: Int, end: Int) -> Bool {
  @charge(model.held() + model.holes(start, end)) - @charge(model.held()) <= @available()
}

fn World.offset(self, block: Int, nudge: Int) -> Int {
  @setup.base + (block * @setup.block_size + nudge).clamp(0, @setup.window * @setup.block_size)
}

fn World.apply(edit self, step: Step) {
  which = Int(step.is_second_file)
  var id = @ids[which]
  first = step.first % @setup.window
  start = @offset(first, step.nudges.0)
  end = max(start, @offset(first + step.blocks % @setup.window, step.nudges.1))
  has_room = @has_room(@models[which], start, end)

  match step.action {
    :write => {
      @stamp +%= 1
      bytes = List.filled_by(end - start, i => u8.wrap(i % 251 + @stamp))
      if has_room {
        @volume.write(id, start, bytes)
        @models[which].write(start, bytes)
      } else {
        before = snapshot(@volume)
        expect @volume.write(id, start, bytes) fails :no_space(_)
        expect snapshot(@volume) == before
      }
    }
    :reserve => if has_room {
      @volume.reserve(id, start, end - start)
      @models[which].reserve(start, end)
    } else {
      before = snapshot(@volume)
      expect @volume.reserve(id, start, end - start) fails :no_space(_)
      expect snapshot(@volume) == before
    }
    :resize => {
      @volume.resize(id, end)
      @models[which].resize(end)
    }
    :replace_file => {
      @volume.delete(id)
      id = @volume.create(@setup.base)
      expect @volume.size(@ids[which]) fails :no_such_file
      @ids[which] = id
      @models[which] = @setup.empty_model()
    }
    :reopen => {
      before = snapshot(@volume)
      @volume = Volume.open(@volume.device())
      expect snapshot(@volume) == before
      @volume = dirtied(@volume)
    }
    :punch => {
      @volume.punch(id, start, end - start)
      @models[which].punch(start, end)
    }
  }

  expect @volume.read(id, start, end - start) == @models[which].read(start, end)
  for offset in [start, end] { expect_jumps_agree(@volume, id, @models[which], offset) }
  for index, model in @models { expect_agrees(@volume, @ids[index], model) }
  @expect_blocks_add_up()
}

fn expect_agrees(volume: Volume, id: FileId, model: Model) {
  expect volume.size(id) == model.size

  var buffer = List.filled(model.bytes.size, u8(0xdd))
  length = volume.read_into(id, model.base, edit buffer)
  expect buffer[..length] == model.read(model.base, model.size)

  usage = volume.usage(id)
  expect usage.written == model.count(:written) and usage.reserved == model.count(:reserved)

  var kinds: List<Kind?> = List.filled_by(model.kinds.size, _ => none)
  listed = volume.extents(id)
  for index, extent in listed {
    for block in extent.start..extent.end {
      kinds[block - model.base / model.block_size] = extent.kind
    }

    if index > 0 { expect_apart(listed[index - 1], extent) }
  }

  expect kinds == model.kinds
  expect volume.next_data(id, 0) == model.next(model.base, true)
}

fn expect_jumps_agree(volume: Volume, id: FileId, model: Model, offset: Int) {
  expect volume.next_data(id, offset) == model.next(offset, true)

  hole = model.next(offset, false) else model.size
  expect volume.next_hole(id, offset) == if offset < model.size { some(hole) } else { none }
}

fn expect_apart(left: Extent, right: Extent) {
  expect left.end <= right.start
  expect left.kind != right.kind
    or left.end < right.start
    or left.address + (left.end - left.start) != right.address
}

fn World.expect_blocks_add_up(self) {
  var is_used = List.filled(@setup.block_count, false)
  for extent in @ids.flat_map(id => @volume.extents(id)) {
    for address in extent.address..extent.address + extent.length() {
      expect not is_used[address]
      is_used[address] = true
    }
  }

  occupied = @ids.sum(id => @volume.usage(id).total())
  expect @volume.free_blocks() == @setup.block_count - 1 - occupied
  expect @volume.available_blocks() == @available()
  expect @volume.available_blocks() <= @volume.free_blocks()
}

test "a volume agrees with the model after any steps" (setup: Setup, steps: List<Step>) {
  var world = World(setup)
  for step in steps { world.apply(step) }
}

// The actions that can empty a file are rare, so that its tree has time to grow.
fn random_action(edit rng: random.Rng) -> Action {
  match rng.below(100) {
    0 => :replace_file
    1..=2 => :resize
    3..=7 => :reopen
    8..=29 => :punch
    30..=64 => :reserve
    else => :write
  }
}

fn random_nudge(edit rng: random.Rng) -> Nudge {
  if rng.chance(0.7) { 0 } else { rng.below(5) - 2 }
}

// Generated lists are short, and it takes many small steps to grow a deep tree.
test "a volume agrees with the model through a long run of small steps" (setup: Setup, seed: u32) {
  var world = World(setup), rng = random.new(seed)
  for _ in 0..200 {
    world.apply(Step {
      action: random_action(edit rng),
      is_second_file: rng.chance(0.3),
      first: rng.below(setup.window),
      blocks: rng.below(if rng.chance(0.95) { 3 } else { setup.window }),
      nudges: (random_nudge(edit rng), random_nudge(edit rng)),
    })
  }
}

test "a volume agrees with the model through steps of hundreds of blocks" (seed: u32) {
  var world = World(:wide), rng = random.new(seed)
  for _ in 0..30 {
    world.apply(Step {
      action: random_action(edit rng),
      is_second_file: rng.chance(0.3),
      first: rng.below(wide_window),
      blocks: rng.below(wide_window),
      nudges: (rng.below(5) - 2, rng.below(5) - 2),
    })
  }
}

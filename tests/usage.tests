import extents { Device, Volume }
import random
import runtime
import ./helpers { ones }

type BlockBits = Int where 7 <= it <= 20
type Cloned = nothing | the_file | another_file

// Unlike time, a test's count of steps is the same on every machine.
fn steps_so_far() -> Int {
  runtime.read(:test_steps) else panic("a test counts its steps")
}

test "a file's usage takes no more steps than overwriting a byte of it" (
  bits: BlockBits,
  cloned: Cloned,
  reopens: Bool,
  seed: u32,
) {
  var volume = Volume.format(Device(1 << 20, 1 << bits)), rng = random.new(seed)
  disk = volume.create()
  other = volume.create()
  volume.write(other, 0, "x")
  for _ in 0..rng.below(2000) {
    offset = rng.below(10_000) << bits
    if rng.chance(0.02) { volume.write(disk, offset, "x") } else { volume.reserve(disk, offset, 1) }
  }

  match cloned {
    :nothing => {}
    :the_file => _ = volume.clone(disk)
    :another_file => _ = volume.clone(other)
  }

  volume.write(disk, 0, "x")
  if reopens { volume = Volume.open(volume.into_device()) }

  start = steps_so_far()
  _ = volume.usage(disk)
  checked = steps_so_far()
  volume.write(disk, 0, "y")
  expect checked - start <= steps_so_far() - checked
}

test "counting shared blocks takes a few steps for each extent, whatever other files do" (
  seed: u32,
) {
  var volume = Volume.format(Device(1 << 14, 128)), rng = random.new(seed)
  image = volume.create()
  volume.write(image, 0, ones(4000 * 128))
  disk = volume.clone(image)
  for _ in 0..rng.below(1000) {
    file = if rng.chance(0.005) { image } else { disk }
    volume.punch(file, rng.below(4000) * 128, 128)
  }

  for file in [image, disk] {
    start = steps_so_far()
    _ = volume.shared_blocks(file)
    expect steps_so_far() - start <= 10_000 * volume.extents(file).size
  }
}

import random
import ./helpers { dirty_volume, terabyte }

test "jumps cross holes and reserved ranges, and stop at written blocks" {
  var volume = dirty_volume(16)
  file = volume.create(terabyte)
  volume.reserve(file, 0, 3 * 4096)
  volume.write(file, terabyte / 2 + 100, "data")

  expect volume.next_data(file, 0) == terabyte / 2
  expect volume.next_data(file, terabyte / 2 + 4095) == terabyte / 2 + 4095
  expect volume.next_data(file, terabyte / 2 + 4096) is none
  expect volume.next_hole(file, 7) == 7
  expect volume.next_hole(file, terabyte / 2) == terabyte / 2 + 4096
}

test "the end of a file counts as a hole, and nothing is found from there on" {
  var volume = dirty_volume(16)
  file = volume.create()
  expect volume.next_data(file, 0) is none and volume.next_hole(file, 0) is none

  volume.write(file, 0, "short")
  expect volume.next_hole(file, 0) == 5
  expect volume.next_data(file, 5) is none and volume.next_hole(file, 5) is none
  expect volume.next_data(file, -1) fails :out_of_range
  expect volume.next_hole(file, -1) fails :out_of_range
}

// Blocks are added from the back, so that each is an extent, and long stretches fill whole
// subtrees.
test "jumps from every block of a deep tree land where a scan would" (seed: u32) {
  var volume = dirty_volume(700, 128), rng = random.new(seed)
  var is_written = [false; 300], writes = rng.chance(0.5)
  file = volume.create(300 * 128)
  for block in reverse 0..300 {
    if rng.chance(0.02) { writes = not writes }
    is_written[block] = writes
    if writes {
      volume.write(file, block * 128, "x")
    } else if rng.chance(0.8) {
      volume.reserve(file, block * 128, 1)
    }
  }

  for block in 0..300 {
    data = is_written[block..].find(true).map(distance => (block + distance) * 128)
    hole = is_written[block..].find(false).map(distance => (block + distance) * 128)
    expect volume.next_data(file, block * 128) == data
    expect volume.next_hole(file, block * 128) == (hole else volume.size(file))
  }
}

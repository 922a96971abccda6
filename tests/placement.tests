// Which free blocks a call chooses. NOTES.md has the rule.

import extents { FileId, Volume }
import random
import ./helpers { dirty_volume, ones }

// A file of 40 reserved blocks, with holes punched in it. Its block n is at address n + 2, and the
// only free runs are the holes and the 18 blocks at the end of the device.
fn with_holes(holes: [(Int, Int)]) -> (Volume, FileId) {
  var volume = dirty_volume(60)
  file = volume.create()
  volume.reserve(file, 0, 40 * 4096)
  for (start, end) in holes { volume.punch(file, start * 4096, (end - start) * 4096) }
  (volume, file)
}

// Fills a file's blocks from start up to end, and returns their addresses.
fn fill(edit volume: Volume, file: FileId, start: Int, end: Int) -> List<Int> {
  if each(true, false) {
    volume.reserve(file, start * 4096, (end - start) * 4096)
  } else {
    volume.write(file, start * 4096, List.filled((end - start) * 4096, u8(1)))
  }

  addresses_of(volume, file, start, end)
}

fn addresses_of(volume: Volume, file: FileId, start: Int, end: Int) -> List<Int> {
  var addresses = List<Int>()
  for extent in volume.extents(file) {
    for block in max(start, extent.start)..min(end, extent.end) {
      addresses.push(extent.address + block - extent.start)
    }
  }

  addresses
}

test "new blocks go beside an extent that they touch, even if a shorter run would fit" {
  var (volume, file) = with_holes([(5, 8), (20, 30)])
  (start, expected) = each((20, [22, 23, 24]), (27, [29, 30, 31]))
  expect fill(edit volume, file, start, start + 3) == expected
}

test "new blocks that touch no extent go in the shortest run that fits" {
  var (volume, file) = with_holes([(1, 3), (5, 15), (20, 24)])
  expect fill(edit volume, file, 100, 103) == [22, 23, 24]
}

test "new blocks that no run fits take the longest, and then the shortest that fits the rest" {
  var (volume, file) = with_holes([(5, 15), (20, 22)])
  expect fill(edit volume, file, 100, 120) == List.filled_by(18, i => 42 + i) + [22, 23]
}

test "new blocks follow an extent as far as they can, but only precede one if they all fit" {
  var (volume, file) = with_holes([(5, 8), (20, 30)])

  // These two calls leave just two blocks free at each end of the longer hole's run.
  expect fill(edit volume, file, 100, 108) == List.filled_by(8, i => 22 + i)
  volume.punch(file, 100 * 4096, 2 * 4096)

  (start, expected) = each((20, [22, 23, 30]), (27, [7, 8, 9]))
  expect fill(edit volume, file, start, start + 3) == expected
}

// A source and its clone, which each have holes, and reserved, shared and unshared blocks.
fn drifted_twins(edit rng: random.Rng) -> (Volume, FileId, FileId) {
  var volume = dirty_volume(64)
  source = volume.create()
  for _ in 0..12 {
    volume.write(source, rng.below(20) * 4096, ones(rng.below(4) * 4096))
  }

  file = volume.clone(source)
  for _ in 0..12 {
    target = [source, file][rng.below(2)]
    (offset, length) = (rng.below(20) * 4096, rng.below(4) * 4096)
    if rng.chance(0.6) {
      volume.punch(target, offset, length)
    } else {
      volume.reserve(target, offset, length)
    }
  }

  (volume, source, file)
}

test "copies go where blocks that filled a hole there would" (seed: u32) {
  var rng = random.new(seed)
  var (volume, source, file) = drifted_twins(edit rng)
  start = rng.below(16)
  end = start + 1 + rng.below(8)
  var punched = copy volume
  for block in start..end {
    if addresses_of(volume, file, block, block + 1)
        == addresses_of(volume, source, block, block + 1) {
      punched.punch(file, block * 4096, 4096)
    }
  }

  punched.reserve(file, start * 4096, (end - start) * 4096)
  expect fill(edit volume, file, start, end) == addresses_of(punched, file, start, end)
}

test "zeroing puts every block where reserving would" (seed: u32) {
  var rng = random.new(seed)
  var (volume, source, twin) = drifted_twins(edit rng)
  file = each(source, twin)
  (offset, length) = (rng.below(32) * 2048, rng.below(20) * 2048)
  var reserved = copy volume
  reserved.reserve(file, offset, length)
  volume.zero(file, offset, length)
  expect addresses_of(volume, file, 0, 32) == addresses_of(reserved, file, 0, 32)
}

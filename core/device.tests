test "a block holds zeros until it's written, and then keeps its bytes" {
  var device = Device(10, 128)
  expect device.block(3) == List.filled(128, u8(0))

  device.edit_block(3)[..2].copy_from("hi")
  device.edit_block(3)[2] = '!'
  expect device.block(3)[..4] == "hi!\0".bytes
  expect device.block(4) == List.filled(128, u8(0))
}

test "the largest device only stores what was written" {
  var device = Device(1 << 50)
  device.edit_block((1 << 50) - 1).fill(1)
  device.edit_block(0).fill(2)
  expect device.block(1 << 49).size == 4096
  expect device.written_blocks() == [0, (1 << 50) - 1]
}

test "discarding a short or a huge run forgets just the blocks in it" {
  var device = Device(1 << 50, 128)
  end = each(5, 1 << 49)
  for address in [1, 2, 4, end] { device.edit_block(address).fill(7) }
  device.discard(Span { start: 2, end })
  expect device.written_blocks() == [1, end]
  expect device.block(4) == List.filled(128, u8(0)) and device.block(end) == List.filled(128, u8(7))
}

fn touched(start: Int, end: Int) -> (Int, Int) {
  blocks = Range { start, end }.touched_blocks(128)
  (blocks.start, blocks.end)
}

test touched {
  0, 128                 => (0, 1)
  127, 129               => (0, 2)
  130, 130               => (1, 1)
  max_size - 1, max_size => (max_size / 128 - 1, max_size / 128)
}

expect Range.checked(max_size, 0) is not none and Range.checked(max_size, 1) is none
expect Range.checked(Int.max_value(), Int.max_value()) is none
expect Range.checked(-1, 1) is none and Range.checked(1, -1) is none

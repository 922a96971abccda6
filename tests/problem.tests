// The words that each Problem is shown in.

import extents { Problem, Shortage }

expect "{Problem.no_space(Shortage { needed: 5, available: 4 })}"
  == "5 blocks are needed, and 4 are available"

expect "{Problem.no_such_file}" == "there's no such file"
expect "{Problem.out_of_range}" == "offsets and sizes have to be from 0 to 2^62 bytes"

expect "{Problem.too_large}"
  == "a read returns at most 2^30 bytes, so use read_into, which has no such limit"

expect "{Problem.damaged(7)}" == "the device is damaged at block 7, or holds something else"
expect "{Problem.blank}" == "the device is blank: every byte on it is zero"

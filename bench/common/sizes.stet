// The sizes that the benchmarks work at.

pub const megabyte = 1 << 20
pub const gigabyte = 1 << 30
pub const terabyte = 1 << 40

// A device's usual block, and a small one, with which a million blocks take less memory.
pub const block_size = 4096
pub const sector_size = 512

pub const million = 1_000_000

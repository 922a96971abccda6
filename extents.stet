// Enormous, mostly empty files, each mapped by a tree of extents on a simulated device.

pub module

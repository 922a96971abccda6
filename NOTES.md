# Notes

## Open questions
- **Is a reserved range "real data"?** SPEC.md doesn't say. Here it isn't: it reads as zeros, so `next_data` jumps over it and `next_hole` stops at it.
- **What does reserving do to data that's already there?** Here it stays, as with `fallocate`, and only the holes become reserved. To make a written range read as zeros, punch it first.
- **What happens on a full device?** Punching a hole or writing into a reserved range can split an extent, and the tree may then need a block. Here neither can fail, because every file sets aside what its tree could ever need. That's about 1.2% of its blocks, if they're 4 KiB.
- **Must the files survive a crash?** SPEC.md names no faults, so the simulated device has none, and there's no journal.

## Rules that must always hold
1. I read back what I last wrote, and nothing done to another range or file changes it.
2. Holes and reserved ranges read as zeros, whatever the device held there before.
3. Two extents of the same kind that touch both in the file and on the device are one extent.
4. Punching a hole frees exactly the whole blocks inside it. No block is ever lost or used twice.
5. A jump to the next data never skips anything that I wrote.
6. A call that's refused changes nothing, and a full device never refuses a punch, or a write to blocks that I already have.
7. Empty space costs nothing: a terabyte file with three written spots occupies a handful of blocks.

## Other rules
- Zeros that are written are data like any other: they take blocks, and `next_data` stops at them.
- A block that a punch only partly covers is kept, even if it's then all zeros. So a file's short last block is only freed by a punch that reaches the end of that block, past the end of the file.
- Writing or reserving no bytes does nothing, even past the end of the file.
- A freed block keeps its old bytes on the device, and its memory. No file can read them.
- New blocks follow the extent that they touch in the file, for as long as the device is free there. Failing that, they go just before the next extent, if they touch it and all of them fit. Otherwise they take the shortest free run that fits, or the longest if none does.
- A volume takes one block, and each file one more. The list of files sets blocks aside as a file does.
- An id only means something on the volume that gave it out, or on one opened from the same device.

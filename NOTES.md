# Notes

## Open questions
There are none.

## Rules that must always hold
1. I read back what I last wrote, and a clone begins with exactly its source's bytes. Work on one range never changes the bytes of another, work on one file never changes another's bytes, size or extents, and giving memory back changes no byte of any file.
2. Holes and reserved ranges read as zeros, whatever the device held there before.
3. Two extents of the same kind that touch both in the file and on the device are one extent.
4. A punch takes exactly the whole blocks inside it out of the file, and a data block is free just when no file has it. No block is ever lost, and none is used twice, except as written data at the same offset in different files.
5. A jump to the next data never skips anything that I wrote.
6. A call that's refused changes nothing, and uses no id. A full device never refuses a delete, a punch or a shrink that needs no copy, or writing or zeroing blocks that the file alone has. Those include every reserved block, since none is ever shared, and all of a range that I've just zeroed. A punch that begins at or past a file's end changes nothing, so it has room too.
7. Empty space costs nothing: a terabyte file with three written spots occupies a handful of blocks.
8. A device with anything on it is never called blank, or formatted at start-up.
9. On a device that was blank when it was formatted, no free or reserved block takes memory.
10. After zeroing, the range reads as zeros, and every other byte of the file is as it was.
11. A quota check is always exact, and fragmentation, small blocks and clones never make it slow.

## Other rules
- Zeros that are written are data like any other: they take blocks, and `next_data` stops at them.
- A block that a punch or a zeroing only partly covers is kept, and stays written if it was, even if it's then all zeros. That includes a file's last block, when the range stops at the file's end but short of the block's.
- Writing, reserving, zeroing or punching no bytes does nothing, even past the end of the file.
- A call reports a missing file first, then a bad range or a lack of ids, and only then a lack of space or a read that's too large. `files` lists the oldest first.
- A write, a reservation or a zeroing gives the file its own block in place of each shared one that it touches, whatever the bytes are. What a call itself frees counts toward its copies, and `:no_space` reports the net amount as needed.
- A punch that begins before the file's end copies a shared last block unless it covers all of that block, even if it stops at the file's end or beyond. Growing a file, or resizing it to the size that it has, copies nothing.
- New blocks follow the extent that they touch in the file, for as long as the device is free there. Failing that, they go just before the next extent, if they touch it and all of them fit. Otherwise they take the shortest free run that fits, or the longest if none does.
- A write or a reservation places its copies as if all the shared blocks that it touches were holes, and zeroing puts every block where reserving that range would. A punch or a shrink first lets go of its whole blocks, and then places each copy by itself, in the file's order.
- A volume takes one block, and each file one more. Each file sets aside the most that its tree could need: one block for every 83 that it holds if blocks are 4 KiB, one for every 9 at 512 bytes, and one for each at 128. The list of files does the same.
- A shared block counts once against the free and available blocks, but each of its files sets blocks aside for it, so a clone needs room for that. Any number of files may share a block.
- A block that the device has forgotten holds zeros again.
- An id only means something on the volume that gave it out, or on one opened from the same device. On another volume it may find some other file.
- A device that never held a volume, or has the wrong block size, is `:damaged` unless it's blank. A device with no blocks is blank, and both `format` and `open_or_format` refuse it for space.
- A damaged extent that points at a free block still opens, and shows whatever that block holds.
- `format` forgets the blocks of a blank device that were filled with zeros. On any other device, old bytes keep their memory until the volume writes over them and frees them. `open` forgets nothing, so the same goes for the free and reserved blocks of a device that's opened.

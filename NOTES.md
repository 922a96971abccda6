# Notes

## Open questions
There are none.

## Rules that must always hold
1. I read back what I last wrote, and nothing done to another range or file changes it.
2. Holes and reserved ranges read as zeros, whatever the device held there before.
3. Two extents of the same kind that touch both in the file and on the device are one extent.
4. Punching a hole takes exactly the whole blocks inside it out of the file. No block is ever lost, and none is used twice, except as written data at the same offset in different files.
5. A jump to the next data never skips anything that I wrote.
6. A call that's refused changes nothing, and uses no id. A full device never refuses a delete, a punch or a shrink that needs no copy, or writing or zeroing blocks that the file alone has.
7. Empty space costs nothing: a terabyte file with three written spots occupies a handful of blocks.
8. A device with anything on it is never called blank.
9. Giving memory back never changes a byte of any file.
10. On a device that was blank when it was formatted, no free or reserved block takes memory.
11. A clone begins with exactly its source's bytes, and nothing done to one file ever changes another's bytes, size or extents.
12. A data block is free just when no file has it: never while one still does, and always once the last lets go.
13. A reserved block is never shared, so a write to it is never refused for space.
14. After zeroing, the range reads as zeros, and every other byte of the file is as it was.
15. A write to a range that I've just zeroed is never refused for space.
16. A quota check is always exact, and fragmentation, small blocks and clones never make it slow.
17. Start-up never formats a device that has anything on it.
18. A punch that begins at or past a file's end changes nothing, and is never refused for space.

## Other rules
- A reserved range isn't data: `next_data` jumps over it, and `next_hole` stops at it. Reserving keeps the data that's there, so to make a written range read as zeros, zero it.
- Every file sets aside the blocks that its tree could ever need, even as many as it holds if they're 128 bytes.
- There's no journal, and there are no checksums. So a damaged extent that points at a free block still opens, and shows whatever that block holds.
- A punch that stops at the file's end, short of its last block's end, keeps that block, and `next_data` still stops at it.
- `open` gives `:blank` just when every byte on the device is zero. Any other device that it refuses is `:damaged`, even one that never held a volume, or has the wrong block size.
- A device with no blocks is blank, so `open_or_format` refuses it for space, as `format` does.
- `format` forgets the blocks of a blank device that were filled with zeros. On any other device, old bytes keep their memory until the volume writes over them and frees them. `open` forgets nothing, so the same goes for the free and reserved blocks of a device that's opened.
- Zeros that are written are data like any other: they take blocks, and `next_data` stops at them.
- A block that a punch or a zeroing only partly covers is kept, and stays written if it was, even if it's then all zeros.
- Writing, reserving or zeroing no bytes does nothing, even past the end of the file.
- New blocks follow the extent that they touch in the file, for as long as the device is free there. Failing that, they go just before the next extent, if they touch it and all of them fit. Otherwise they take the shortest free run that fits, or the longest if none does.
- A write or a reservation places its copies as if all the shared blocks that it touches were holes. A punch or a shrink first lets go of its whole blocks, and then places each copy by itself, in the file's order.
- Zeroing gives a file its own block in place of each shared one that it touches, as rules 11, 13 and 15 require. That block is reserved if it's wholly inside the range, and otherwise a written copy. So zeroing needs the same room as reserving that range, and puts every block at the same address. No other block moves.
- A punch that begins before the file's end copies a shared last block unless it covers all of that block, even if it stops at the file's end or beyond. Punching no bytes copies nothing, and nor does growing a file or resizing it to the size that it has.
- A volume takes one block, and each file one more. The list of files sets blocks aside as a file does.
- An id only means something on the volume that gave it out, or on one opened from the same device. On another volume it may find some other file.

# Reviews

## 2027-01-07, at e656cd8
One bug, which is about speed. I found no wrong answer, lost data or panic.

### Bugs
**1. A clone of any file makes `usage` slow for every other file.**

```stet
var volume = Volume.format(Device(1 << 20))
note = volume.create()
volume.write(note, 0, "x")
_ = volume.clone(note)  // Without this line, the loop takes 0.08 s.

disk = volume.create(1 << 40)
for i in 0..40_000 {
  volume.write(disk, i * 8192, "x")
  if volume.usage(disk).total() > 100_000 { panic("over quota") }
}
```

- **Right answer:** it should take seconds at most. This is a quota check on a disk of 160 MB, which was never cloned and shares nothing. No document gives a time for `usage`, but a snapshot of one file shouldn't make a call on another 2,000 times slower.
- **What it did:** the loop took 185 s, in an optimized build. It's quadratic: 10,000 writes took 12 s, and 20,000 took 46 s. The counts were right.

### For the owner to decide
README.md or NOTES.md allows each of the first four. I saw them all.

1. **Should damage be able to show one file's data in another?** On 16 blocks, create two files, and write "secret" in the first and "public" in the second. Change byte 32 of the device's block 2 from 4 to 3. It opens, and the second file reads "secret". Likewise, a copy of the device that lacks block 4 opens, and that file reads zeros. There are no checksums to notice either.
2. **Should a snapshot be able to take away a disk's room to write?** On 7 blocks, write 16,000 bytes to a file, reserve them, and clone it. A write to that range is then refused, and so is zeroing it. If you zero the range in place of reserving it, a write after the clone is still refused in the last block, which stayed written.
3. **Should a full device refuse a punch of a whole file?** On that same volume, punching the file's 16,000 bytes is refused, though punching 16,384 succeeds. So is punching 10 bytes at 16,100, which is past the end and would change nothing.
4. **Should an id from another volume be refused?** Deleting by one volume's id deleted an unrelated file on a second volume.
5. **Should a refused `open` give the device back?** To format on `:blank`, a caller writes `Volume.open(device) catch :blank { Volume.format(device) }`. That copies the whole device, even when it opens. With a gigabyte written, the program peaked at 2.1 GB in place of 1.1 GB.
6. **Should the demo's backup read in pieces?** README.md offers it as the example to follow, but it reads each run of data in one call. The same calls fail with `:too_large` on a disk with 1,025 MiB written in a row.

### What I tried
- 1.2 million random calls against a model of my own, with up to 8 files and clones, blocks of 128 to 1,024 bytes, devices from 3 blocks to 2^62 bytes, and offsets up to 2^62. After each call I compared bytes, sharing, the available count and the numbers in `:no_space`, and opened the device again. I also checked that zeroing places blocks as reserving does, and that deleting everything gives back all the space and memory.
- Extreme offsets, lengths and ids, with blocks of 128 bytes, 4 KiB and 1 MiB.
- 600,000 damaged devices that had clones. Each was refused, or else could be edited, opened again and emptied. A device that was cut short was refused.
- Times for files of up to 300,000 extents, fragmented free space, 200,000 clones of one file, and 3,000 snapshots in a row. Only `usage` was out of proportion.
- The demo, and README.md's examples in a new program that adds the package. They print what they should, and that program's `stet prove` passes in 81 s.

## 2027-01-07, at b1bb435
A second review of the same code, in the places that the first left out. One more bug, again about the speed of `usage`. I found no wrong answer, lost data or panic.

### Bugs
**1. With 512-byte blocks, `usage` is slow on a fragmented file, even if nothing was ever cloned.**

```stet
var volume = Volume.format(Device(1 << 22, 512))
disk = volume.create(1 << 40)
for i in 0..1_000_000 {
  volume.write(disk, i * 1024, "x")
  if volume.usage(disk).total() > 2_000_000 { panic("over quota") }
}
```

- **Right answer:** it should take seconds. The writes alone take 1.4 s, and with 4 KiB blocks, a million scattered writes and their checks take 3 s. A 512-byte block is an ordinary sector, and README.md's timings go up to a million extents. No document gives a time for `usage`.
- **What it did:** the loop took 235 s, in an optimized build. 250,000 writes took 5 s, and 500,000 took 30 s. With 128-byte blocks, 40,000 took 24 s, against 0.1 s without the check.

The first review's bug needs a clone, and this one doesn't, so try a fix on both.

### For the owner to decide
1. **Should the program shrink after scattered punches?** Write a gigabyte in 4 KiB blocks, and punch seven of every eight. The file then holds 128 MiB, and `written_blocks` agrees, but the program still had 1.1 GB. In a run that then slept for 20 s, it fell to 0.4 GB. Later writes do reuse that memory. README.md proves only which blocks are stored, but it also says that a freed block "takes no memory".

### What I tried
- 300,000 random calls against a model of NOTES.md's rules for placing blocks, with clones and full devices. Every extent's address, every refusal, and the free and available counts matched. Those files' trees had only a root.
- 5 million random calls with blocks of 2 KiB, 4 KiB, 64 KiB and 1 MiB, on files and clones of up to 79,000 extents, mostly on devices that filled up. At 20 points in each run, I opened the device again, and compared its counts, and each block's kind and first byte. Deleting everything gave back every block.
- Times at the large block sizes, with writes up to 2^32 blocks apart, for a million small files and clones, and for a log that's zeroed or given a snapshot at each append. Zeroing or deleting 500,000 extents takes 11 s with 1 MiB blocks, against 0.6 s at most with 4 KiB, which I didn't count as a bug.
- The program's real memory after punches and deletes, at six block sizes.
- A program that imports the package, built as native code, JavaScript and WebAssembly, with offsets up to 2^62. The three gave the same answers.
- 1,000 tasks that each cloned, wrote and zeroed a file on one shared volume. Each read its own bytes back.

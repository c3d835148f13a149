# Reviews

## 2027-01-08, at 39dfbd2
One minor bug. No wrong map, release, withdrawal or `done` turned up, outside the known gaps below.

### What was tried, on the built program
- 400 random scans against an independent model, on ext4 and tmpfs, with and without `--no-holes`: sparse and reserved files, stamps across a block's edge, tiles of 0 to 4 GB, the largest id and pass, another scan's stamps, and LF and CRLF plans. Fifty of them then had 20 live rescans or wipes, under `watch` and `map --follow --save`.
- A scan that arrives late, is written through a mapping, or is removed, cut short, replaced or moved onto the saved map. Signals, a terminal, and a slow pipe.
- `--save` to the scan under many names, to folders, a pipe, dangling and looping links, odd and long names, a locked file and a folder that's then removed. A reader got a whole map in all of 131,000 reads, while four savers at once were killed 100 times.
- 65,535 by 1, 1 by 65,535, and a nearly empty 10,000 by 10,000, which took under 4 s and 2 GB.

Not tried: the largest header, which needs more memory than there was, a network file system, and a user other than root.

### Bugs
1. **Minor: a killed save's hidden file stays, if another save was under way.**
   - Input: run `map s --save wall.txt` twice at once, on an empty scan of 3,000 by 3,000. Pause the first run when its hidden file appears, kill the second when its own appears, and let the first finish. Then run the command three more times, alone. Random kills of four savers also did it, with no pausing.
   - Right answer: no hidden file is left. README.md says "A kill may leave a hidden file there, which the next save removes."
   - What it did: `.wall.txt.5428815f47e15873-2.saving~`, of 512 KB, was still there. With only one saver, the leftover is removed.

### For the owner to decide
Each of these was seen, and none breaks a written rule.
- **`--save` destroys any other scan.** `map a.scan --save b.scan` exits with 0, and b.scan is then a text map. Only the scan that's being read is protected. Should any file with a scan's header be refused?
- **`--save` destroys the plan,** as NOTES.md asks about. `map a.scan --plan p --save p` exits with 0, and leaves the map in p.
- **The wall display freezes if nobody reads standard output.** With `map --follow --save` on a scan of 100 by 100, printing to a pipe that's open but unread, the file stayed at 6 complete tiles while the scan had 30, with no warning. Should README.md advise `> /dev/null`?
- **A wipe during a look can give a `done` that was never true** (rule 10's exception). Take 1,000 by 1,000 tiles with only the last planned, and `watch --plan p --no-holes --region 1 --until-done`. Early in the first look, begin unplanned tile 0:500, and then finish the planned one. Later in that look, begin the planned tile's rescan, and then wipe 0:500. The watcher printed `done` and exited with 0, with the planned tile unfinished.
- **A reused pass number hides a rescan** (README.md's limits). Between two looks, wipe a finished tile and scan it again as pass 1. Nothing is withdrawn, so the stitcher keeps its work on the old pixels.

## 2027-01-08, a second review, at fcb3bd5
No new bug. The code hasn't changed since the review above, so its bug and its cases still stand.

### What was tried, on the built program
- **Size.** `map --save` on 65,535 by 33,000 tiles saved and printed the same 2.2 GB map, in 48 s and 15 GB. `watch` read a CRLF plan of 15,000 by 15,000, and printed a release line of 2.4 GB that listed as many skipped tiles as it should. Losing a finished scan withdrew all of its 4 million regions. The largest header doesn't fit in 24 GB, and the kernel killed both commands, as README.md warns.
- **Other writers.** 300 rounds of rescans by direct I/O, with wipes by punching holes or zeroing ranges, on sparse and reserved files. With and without `--no-holes`, the stitcher always came to hold the right regions and versions. Also a scan that's leased, locked, grown or appended to by the program's own output.
- **Paths that change.** Folders and links that arrive late, or are renamed or pointed elsewhere, on the way to the scan or the saved map. Names that aren't UTF-8, and a working folder that's renamed or removed.
- **Permissions,** as root with no capabilities: read-only, write-only and others' files, sticky and unlistable folders, and a scan whose folder is closed during a watch. Each save worked, or else named the file and left it alone.
- **Streams and options.** Plans from pipes, stray CRs, the program's output as its plan, and the edges of `--poll` and `--region`. Output that's closed, full, non-blocking or a socket, with the watcher stopped and continued. No signal made `--until-done` exit with 0.
- **Running on.** Memory stayed level and no descriptors leaked, through 80 s of constant rescans under `watch` and `map --follow --save`.

Not tried: a network file system, any other than ext4 for the scan, and a real second user.

### For the owner to decide
Each of these was seen, and none breaks a written rule.
- **A scan that's moved to FILE during a save is destroyed** (a gap that README.md names). Run `map s --save w` on 3,000 by 3,000 tiles, pause it when its hidden file appears, run `mv s w`, and let it go on. It exits with 0, and the scan is gone.
- **A copy that's taken during a rescan can release a torn tile** (README.md's limit on the order of writes). Copy the first half of a finished tile's slot, begin its rescan and write the new pixels, and then copy the rest. `watch` releases the copy's region, whose pixels are from two passes. Should README.md warn against watching a copy of a live scan?
- **A map that someone empties stays empty** (NOTES.md's other rules). With `map --follow --save w` on a finished scan, run `: > w`. The display is then blank until a tile changes, which may be never. A leftover job that redirects plain `map` into the file, as the lab did before, would empty it too.
- **One look at a reserved scan can fill the page cache.** Reserve 200 by 200 tiles of 1 MiB with `fallocate`, write the first eight, drop them from the cache, and read them in order, as a stitcher might. `map` then took 4 s and left 22 GB of the file cached, on a machine of 24 GB. With a sparse file, it took 0.01 s and left 24 MB. `--no-holes` didn't help. The counts were right, and the next look was quick.

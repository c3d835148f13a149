# Notes

## Open questions
- **Which file format?** SPEC.md names none, so README.md defines one. A real microscope's would replace src/layout.stet and src/stamps.stet.
- **Can the stamps be trusted for the pixels between them?** SPEC.md has the watcher check stamps, so it reads no pixels. That relies on the microscope's writes becoming visible in the order it made them, which a power cut can break.
- **Does a tile that touches a region only at a corner border it?** Here it does, since tiles overlap at their corners too, and waiting is the safer choice.
- **What about a tile that the stage never visits?** Nothing in the file says that a scan is over, so the regions that use such a tile are never released, and `watch` runs until it's stopped.

## Rules that must always hold
1. A tile counts as finished only when its own opening and closing stamps are there, from the same pass of this scan. Allocated space, pixels and leftovers from another scan never count.
2. A finished black tile is finished, even if its pixels take up no space.
3. A region is released when all of its tiles and all that border them are finished, and never before.
4. Rescanning a tile withdraws every released region that uses it, and no other, even if the rescan was over before the watcher looked.
5. The results are the same whether or not the file system reports holes.
6. No change goes unnoticed, even if no change event reports it.
7. Watching never changes the scan file.

## Other rules
- Regions are squares counted from the top left tile, and those at the right and bottom edges may be smaller. The edge of the scan needs no border.
- Each look prints its withdrawals before its releases, and each of those row by row.
- A region's version is the sum of the passes of the tiles that it uses. So it can repeat or fall if a wiped tile starts again from pass 1.
- A tile that's being rescanned shows as unfinished. One whose stamps are wiped is empty again, and its regions are withdrawn.
- A rescan that reuses the number of the tile's finished pass can't be seen.
- `watch` and `map --follow` wait for a file that's missing, has no valid header yet or is shorter than its header says, and give the reason on standard error. `watch --once` and plain `map` exit with 1. A file of another kind is always refused.
- If the file is removed, renamed, replaced, cut short, given another header or can't be read, `watch` withdraws every released region and exits with 1.
- Watching may update the file's access time, as any read does.
- A signal ends the watcher without withdrawing anything.
- If change events aren't available, the watcher says so once and polls. If holes aren't, it silently reads every stamp.
- The stand-in microscope never overwrites a file.

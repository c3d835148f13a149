# Notes

## Open questions
- **Which file format?** SPEC.md names none, so README.md defines one. A real microscope's would replace src/layout.stet and src/stamps.stet.
- **Can the stamps be trusted for the pixels between them?** SPEC.md has the watcher check stamps, so it reads no pixels. That relies on the microscope's writes becoming visible in the order it made them, which a power cut can break.
- **Does a tile that touches a region only at a corner border it?** Here it does, since tiles overlap at their corners too, and waiting is the safer choice.
- **What about a tile that the stage never visits?** Nothing in the file says that a scan is over, so the regions that use such a tile are never released, and `watch` runs until it's stopped.
- **May a tile use a pass number again, as after a wipe?** README.md's format says no. If it does between two looks, nothing is withdrawn, and the stitcher keeps the old pixels. If a look sees the wipe, the region comes back with a version that it has had before. Telling those apart would take a counter in the stamps that never restarts.
- **Should a watcher withdraw its regions when it's stopped?** It doesn't, and nor does the next one, so a rescan in between gets no `withdraw` line. README.md leaves that to the stitcher. Withdrawing on a signal wouldn't cover a kill or a crash, and would throw away good work at each restart.
- **How many tiles can a scan have?** Only the header limits it, and `watch` needs about 17 bytes for each, even if it's empty. That's 1.7 GB for 10,000 by 10,000, and would be over 70 GB for the largest header. The alternative is to refuse scans above some size.

## Rules that must always hold
1. A tile counts as finished only when its own opening and closing stamps are there, from the same pass of this scan. Allocated space, pixels and leftovers from another scan never count.
2. A finished black tile is finished, even if its pixels take up no space.
3. A region is released when all of its tiles and all that border them are finished, and never before.
4. Rescanning a tile withdraws every released region that uses it, and no other, even if the rescan was over before the watcher looked.
5. The results are the same whether or not the file system reports holes.
6. No change goes unnoticed, even if no change event reports it.
7. Watching never changes the scan file.

## Other rules
- Regions are squares counted from the top left tile, and those at the right and bottom edges may be smaller. The edge of the scan needs no border.
- Each look prints its withdrawals before its releases, and each of those row by row.
- A tile that changes during a look may show as unfinished until the next one.
- A tile that's being rescanned shows as unfinished. One whose stamps are wiped is empty again, and its regions are withdrawn.
- `watch` and `map --follow` wait for a file that's missing, has no valid header yet or is shorter than its header says, and give the reason on standard error. `watch --once` and plain `map` exit with 1. A file of another kind is refused, unless its first bytes could be a header that isn't fully written. So they wait on a disk image that starts with zeros.
- If the file is removed, renamed, replaced, cut short, given another header or can't be read, `watch` withdraws every released region and exits with 1.
- Watching may update the file's access time, as any read does.
- A signal ends the watcher without withdrawing anything.
- If change events aren't available, the watcher says so once and polls. If holes aren't, it silently reads every stamp.
- The stand-in microscope never overwrites a file.

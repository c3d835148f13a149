# Notes

## Rules that must always hold
1. A tile is finished exactly when its own opening and closing stamps are there, from the same pass of this scan. Allocated space, pixels and leftovers from another scan never count, and a black tile is finished even if its pixels take up no space.
2. A look's results don't depend on whether the file system reports holes, on what's cached, or on who else has read the scan.
3. No change goes unnoticed, even if no change event reports it.
4. A region is released when all of its tiles and all that border them, even at a corner, are finished or skipped, and at least one of its own is finished. It's never released before.
5. Rescanning a tile withdraws every released region that uses it, and no other, even if the rescan was over before the watcher looked. So does a tile that starts or stops being skipped.
6. A plan never hides a tile. One that's planned or has a stamp holds back `done`, and every region that uses it, until it's finished. When `done` is printed, every finished tile is in a region that the stitcher holds.
7. Even while the microscope writes, each release and `done` was true at some one moment, unless stamps were wiped during that look. The tiles that one look finds finished were all finished at once, wipes or not.
8. `tiles` never changes a scan or this run's plan, apart from the access time that any read may update. So `--save` refuses the scan that's being read, any file whose first eight bytes are `TILESCN1` and this run's plan, under any name or through any link. It also refuses a file that can't be read to tell.
9. Once `map --save FILE` has saved a map, a display that opens and reads FILE always gets one whole map, even if `map` is killed, unless someone else has changed FILE.
10. When `map --save FILE` prints a map, FILE already holds it, and keeps it even if the printing fails.
11. Clearing up after killed saves never disturbs a save that's under way, or removes another file's leftovers.

## Other rules
- Each look prints its withdrawals before its releases.
- A tile that changes during a look may show as unfinished until the next one.
- A tile whose stamps are wiped has its regions withdrawn. If it's unplanned it's then skipped, so the same look may release them again.
- `watch` and `map --follow` wait for a file that's missing, has no valid header yet or is shorter than its header says, and give the reason on standard error. `watch --once` and plain `map` exit with 1. A file of another kind is refused, unless its first bytes could be a header that isn't fully written. So they wait on a disk image that starts with zeros.
- A scan is lost if its file is removed, renamed, replaced, cut short, given another header or can't be read. `watch` then withdraws every released region.
- A signal ends the watcher without withdrawing anything.
- If change events aren't available, the watcher says so once and polls. If holes aren't, it silently reads every stamp.
- A plan is taken byte for byte, so a byte-order mark, a CR with no LF after it and a blank line at the end are all refused.
- If the FILE of `--save` is a symbolic link, the file that it leads to is replaced, and the link stays. A folder, a pipe or a device is refused, even /dev/null.
- To `--save`, this run's plan is both the file that was read, even if it has been renamed, and any file that has taken its name since. `map --save` keeps the plan open for that.
- A leftover is known by its exact name, which has FILE's name and a hash of it. A plain file with such a name is removed whoever made it, unless it's a scan or this run's plan.
- The stand-in microscope's plan has to fit `--columns` and `--rows`, and doesn't set them.

# Notes

## Open questions
None.

## Rules that must always hold
1. A tile counts as finished only when its own opening and closing stamps are there, from the same pass of this scan. Allocated space, pixels and leftovers from another scan never count.
2. A finished black tile is finished, even if its pixels take up no space.
3. A region is released when all of its tiles and all that border them, even at a corner, are finished or skipped, and at least one of its own is finished. It's never released before.
4. Rescanning a tile withdraws every released region that uses it, and no other, even if the rescan was over before the watcher looked. So does a tile that starts or stops being skipped.
5. The results are the same whether or not the file system reports holes.
6. No change goes unnoticed, even if no change event reports it.
7. Watching never changes the scan file. So `map --save` refuses a FILE that is the scan, under any name or through any link, as a map that can't be saved.
8. A plan never hides a tile. One that's planned or has a stamp holds back `done`, and every region that uses it, until it's finished.
9. When `done` is printed, every finished tile is in a region that the stitcher holds.
10. Even while the microscope writes, each release and `done` was true at some one moment, unless stamps were wiped during that look. The tiles that one look finds finished were all finished at once, wipes or not.
11. Once `map --save FILE` has saved a map, a display that opens and reads FILE always gets one whole map, even if `map` is killed, unless someone else has changed FILE.
12. When `map --save FILE` prints a map, FILE already holds it.
13. Saving a map never changes a file that's already a scan, which is any whose first eight bytes are `TILESCN1`, or this run's plan. A FILE that can't be read to tell is refused too.
14. A look's results don't depend on what's cached, or on who else has read the scan.
15. Clearing up after killed saves never disturbs a save that's under way, or removes another file's leftovers.

## Other rules
- Regions are squares counted from the top left tile, and those at the right and bottom edges may be smaller. The edge of the scan needs no border.
- Each look prints its withdrawals before its releases, and each of those row by row.
- A tile that changes during a look may show as unfinished until the next one.
- A tile that's being rescanned shows as unfinished. One whose stamps are wiped is empty again, and its regions are withdrawn. If it's unplanned it's then skipped, so the same look may release them again.
- `watch` and `map --follow` wait for a file that's missing, has no valid header yet or is shorter than its header says, and give the reason on standard error. `watch --once` and plain `map` exit with 1. A file of another kind is refused, unless its first bytes could be a header that isn't fully written. So they wait on a disk image that starts with zeros.
- If the file is removed, renamed, replaced, cut short, given another header or can't be read, `watch` withdraws every released region and exits with 1.
- Watching may update the file's access time, as any read does.
- A signal ends the watcher without withdrawing anything.
- If change events aren't available, the watcher says so once and polls. If holes aren't, it silently reads every stamp.
- A plan is taken byte for byte, so a byte-order mark, a CR with no LF after it and a blank line at the end are all refused.
- If the FILE of `--save` is a symbolic link, the file that it leads to is replaced, and the link stays. A folder, a pipe or a device is refused, even /dev/null.
- To `--save`, this run's plan is both the file that was read, even if it has been renamed, and any file that has taken its name since. `map --save` keeps the plan open for that.
- A leftover is known by its exact name, which has FILE's name and a hash of it. A plain file with such a name is removed whoever made it, unless it's a scan or this run's plan.
- If a map is saved but can't be printed, FILE keeps it.
- While the map stays the same, `map --follow` leaves a FILE that it can't reach, or that has become a folder, a pipe or a device. None of those counts as missing or empty.
- The stand-in microscope never overwrites a file. Its plan has to fit `--columns` and `--rows`, and doesn't set them.

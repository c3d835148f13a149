# Notes

## Open questions
- **Which file format?** SPEC.md names none, so README.md defines one. A real microscope's would replace src/layout.stet and src/stamps.stet.
- **Can the stamps be trusted for the pixels between them?** SPEC.md has the watcher check stamps, so it reads no pixels. That relies on the microscope's writes becoming visible in the order it made them, which a power cut can break.
- **Does a tile that touches a region only at a corner border it?** Here it does, since tiles overlap at their corners too, and waiting is the safer choice.

## Rules that must always hold
1. A tile counts as finished only when its own opening and closing stamps are there, from the same pass of this scan. Allocated space, pixels and leftovers from another scan never count.
2. A finished black tile is finished, even if its pixels take up no space.
3. A region is released when all of its tiles and all that border them are finished, and never before.
4. Rescanning a tile withdraws every released region that uses it, and no other, even if the rescan was over before the watcher looked.
5. The results are the same whether or not the file system reports holes.
6. No change goes unnoticed, even if no change event reports it.
7. Watching never changes the scan file.

# Tiles
A microscope creates its scan file at full size, and fills in tiles wherever its stage travels. `tiles` watches that file on Linux, finds the finished tiles, and tells a stitcher which regions it may work on.

## Trying it
Building needs a C compiler. Keep tiles.foreign in the same folder as the program.

    stet build -o tmp/tiles
    stet build src/microscope.stet

The second program is a stand-in microscope, which takes about ten seconds. Ctrl-C stops the watcher.

    tmp/microscope tmp/demo.scan &
    tmp/tiles watch tmp/demo.scan

`watch` prints lines like these. Columns and rows count from 0, and a range includes both ends.

    scan id=10926052314054059537 columns=24 rows=12
    release columns=8-11 rows=4-7 version=36
    withdraw columns=8-11 rows=4-7
    release columns=8-11 rows=4-7 version=37

- A region is **released** when its own tiles are finished, and so are all that touch it.
- It's **withdrawn** when any of those tiles is rescanned, and released again when they're all finished. A rescan can begin at any moment, so a stitcher has to drop its work on a region that's withdrawn.
- Its **version** rises with each such rescan. A watcher that's restarted releases the ready regions again, with the same versions if nothing has changed.

`tmp/tiles map tmp/demo.scan` draws the progress map, which for a smaller scan looks like this:

    ######o.....
    ##R###...###
    ######...###

    . 11 empty   o 1 unfinished   # 23 complete   R 1 rescanned

| Option | Command | What it does |
|-|-|-|
| `--region 4` | watch | Sets the width and height of a region, in tiles |
| `--once` | watch | Looks once, and exits |
| `--follow` | map | Draws the map again whenever it changes |
| `--poll 2s` | both | Sets the longest wait between looks, since writes through a mapping or from another machine send no change event |
| `--no-holes` | both | Reads every stamp, as on a file system that can't report holes |

The exit code is 1 if the scan can't be read or is lost, or output fails, and 2 for a wrong command line.

## How it looks
A change event (inotify) says when to look, and the holes (`SEEK_DATA`) say which stamps needn't be read. The stamps alone decide a tile's state. An event doesn't say what changed, and a rescan fills no hole, so each look reads the stamps of every tile that has been written.

With the stamps in the page cache, a look at a million tiles took 0.03 s when all were holes, and 2 s when all were finished. With `--no-holes` the empty scan took 3 to 5 s.

## The scan file
Numbers are unsigned and little-endian, and nothing is padded. The header is followed by one slot for each tile, row by row. A slot is an opening stamp, the pixels and a closing stamp.

| Part | Fields, with their sizes in bytes |
|-|-|
| Header | `TILESCN1` (8), scan id (8), columns (2), rows (2), pixel bytes per tile (4), zlib's CRC-32 of those 24 bytes (4) |
| Stamp | `OPEN` or `DONE` (4), pass (4), scan id (8), column (2), row (2) |

A microscope gives each scan a new id. For each tile it writes the opening stamp, then the pixels, and then the closing stamp. A tile's first pass is 1, and each rescan has a higher one. Black pixels may be left as a hole.

| A tile that has | is |
|-|-|
| neither of its stamps | empty |
| one stamp, or two from different passes | unfinished |
| both stamps from pass 1 | complete |
| both stamps from one later pass | rescanned |

Complete and rescanned tiles are *finished*.

## What's proved
- In a file that stays the same during a look, a tile is found finished only if both of its own stamps are there, from one pass of this scan. That holds whatever the file system says about holes. Zeros are never a stamp.
- Each tile belongs to exactly one region.
- Given what two looks found, a released region is withdrawn if a tile that it uses has changed, and only then. After the withdrawals and releases, a stitcher that was up to date holds exactly the regions whose own and bordering tiles are finished.

The compiler checks that the watcher's Stet code only reads files. src/holes.c isn't covered by that or by any proof. It opens the file read-only, and asks where the holes are.

## What's only tested
- That every finished tile is found, black ones included, and that the results are the same without holes. test/holes.py compares real files that are sparse, reserved or fully written, and also makes `lseek` fail.
- Looking at a file while it's being written: the tiles that one look finds finished were all finished at the same moment.
- Change events, polling, the loop that passes each look to the region rules, and withdrawing everything when the scan is lost. test/live.py uses real events and several writers at once.
- The header, versions, the printed lines and the map.

No test uses a network file system.

# Tiles
A microscope creates its scan file at full size, and fills in tiles wherever its stage travels, so the file's length says nothing about progress. `tiles` is a Linux program that watches that file and finds the finished tiles. It tells a stitcher which regions it may work on while the scan goes on, and it draws a progress map for the people in the lab.

It's proved that a tile is found finished only if the file marks it so, provided that the file stays the same while it's read, and that the right regions are chosen from what was found. Reading a file while it's being written, noticing changes, printing the lines and replacing a saved map safely are only tested. The last three sections say just where that line falls.

## Trying it
You need Stet and a C compiler. From the top of the project, build `tiles` and a stand-in microscope:

    stet build -o tmp/tiles
    stet build src/microscope.stet

Have the microscope make a small scan, which takes about a second, and then ask which regions are ready:

    tmp/microscope tmp/demo.scan --columns 8 --rows 3 --rescans 0
    tmp/tiles watch tmp/demo.scan --until-done

That prints these lines, with the scan's random id in place of ID:

    scan id=ID columns=8 rows=3
    release columns=0-3 rows=0-2 version=15
    release columns=4-7 rows=0-2 version=15
    done finished=24 skipped=0

`tmp/tiles map tmp/demo.scan` draws the progress map of the same scan:

    ########
    ########
    ########

    . 0 empty   o 0 unfinished   # 24 complete   R 0 rescanned

The microscope never overwrites a file, so remove tmp/demo.scan before you try this again. If you move `tiles`, keep tiles.foreign in the same folder.

## Feeding a stitcher
The main job is to watch a scan while it's being written. Start `watch` before or after the microscope, and have the stitcher read its standard output. This scan takes about ten seconds, and ends by rescanning three tiles. The watcher runs until you press Ctrl-C.

    tmp/microscope tmp/live.scan &
    tmp/tiles watch tmp/live.scan

Each time that the file changes, the watcher takes a *look*, which is one reading of the scan that finds the state of every tile. It then prints a line for each region that's released or withdrawn. A region is a square of tiles. Its columns and rows count from 0, and each range includes both ends.

- A region *uses* its own tiles and all that touch it. It's **released** when those are finished, by a line such as `release columns=0-3 rows=0-2 version=15`.
- It's **withdrawn** when any of those tiles is rescanned, by a line such as `withdraw columns=0-3 rows=0-2`, and released again when they're all finished. A rescan can begin at any moment, so a stitcher has to drop its work on a region that's withdrawn.
- Its **version** rises with each such rescan.
- A watcher that's restarted releases the ready regions again, with the same versions if nothing has changed. It doesn't know what the last one released, so a stitcher has to treat each `scan` line as withdrawing everything.
- If output fails, nothing more is printed, not even withdrawals. The last line may be cut short, so a stitcher has to ignore a line that has no newline.

## Following a plan
The stage skips bare glass. A plan has a line for each row and a character for each tile: `#` if the stage will visit it, and `.` if not. Lines end in LF or CRLF, and the last needs no ending. Here's a planned scan from start to end:

    printf '%s\n' '..####..' '.######.' '..####..' > tmp/oval.plan
    tmp/microscope tmp/oval.scan --columns 8 --rows 3 --rescans 0 --plan tmp/oval.plan &
    tmp/tiles watch tmp/oval.scan --plan tmp/oval.plan --until-done

The watcher prints these lines and exits. The two releases may come in either order.

    scan id=ID columns=8 rows=3
    release columns=4-7 rows=0-2 version=10 skipped=6:0,7:0,7:1,6:2,7:2
    release columns=0-3 rows=0-2 version=10 skipped=0:0,1:0,0:1,0:2,1:2
    done finished=14 skipped=10

`tmp/tiles map tmp/oval.scan --plan tmp/oval.plan` then draws:

    --####--
    -######-
    --####--

    . 0 empty   o 0 unfinished   # 14 complete   R 0 rescanned   - 10 skipped

- A tile is **skipped** while it's both unplanned and empty. An unplanned tile that has been begun counts like any other, since operators add tiles by hand.
- A region is released when every tile that it uses is finished or skipped, and at least one of its own is finished. A tile that starts or stops being skipped withdraws the regions that use it.
- Skipped tiles add nothing to the version. Their places in the file may hold leftovers, so `skipped=` lists those that the region uses, as column:row, row by row.
- A look that finds every tile finished or skipped ends with **`done`**, which isn't repeated while nothing changes. A rescan or an added tile may still follow, which `--until-done` doesn't wait for.
- The next look that finds any tile changed begins with **`resumed`**, and may itself end with `done`. Losing a scan that's done also prints `resumed` before the withdrawals. Neither line is printed without `--plan` or `--until-done`.

The plan is read once, before any wait for the scan. It's refused if it can't be read, has any other character, has lines of different lengths, has no `#`, or has other columns or rows than the scan.

## Keeping the map in a file
For a display that rereads a text file, run:

    tmp/tiles map tmp/live.scan --follow --save tmp/wall.txt > /dev/null

This creates or replaces tmp/wall.txt, which then holds just what plain `map` prints, with no screen codes. Standard output is the same as without `--save`, and each map is saved before it's printed. With `--follow`, that's after the first look, and then whenever the map changes.

`map --follow --save` stops saving while its output goes unread, and the display then freezes with no warning. If nobody reads the output, send it to /dev/null, as above.

- A display that opens the file and reads it gets one whole map, even if `map` is killed. It has to open the file again each time, since each map is a new file that takes the old one's name and permissions.
- `map` needs to be able to write in the file's folder. A power cut may undo the latest saves.
- A kill may leave a hidden file there, such as `.wall.txt.5428815f47e15873-2.saving~`. Each save first removes all that killed saves of the same file have left, and leaves those of saves that are under way. A leftover that it can't find or remove, as in a folder that it can't list, doesn't fail the save.
- If the file is removed or emptied, `--follow` saves the map again at its next look, so within one `--poll`. That prints nothing, and may be refused or fail as any save may. Anything else is left until the map changes, even a file that can't be reached, a folder, a pipe or a device.
- The file is left alone until there's a first map, and keeps the last one if the scan is lost.
- If a map can't be saved, it isn't printed, the file stays as it was, and `map` exits with 1 and a message that names the file. No folder is created.
- Before every save, the file is refused in that way if it's a scan, through any link. That's the one being read, or any file whose first eight bytes are `TILESCN1`. So is a file that can't be read to tell, and this run's plan, under any name or through any link. Any other file is replaced, even a copy of the plan.

## Limits
The microscope writes a *stamp* before and after each tile's pixels, with the number of the *pass*, which rises with each rescan. The watcher goes by those stamps, and never reads the pixels. A tile is *wiped* if its stamps are erased.

- **A copy of a live scan isn't safe to watch,** since it can hold a torn tile between matching stamps. Watch the file that the microscope writes, or a copy that was begun after it stopped writing.
- Stamps vouch for pixels only if the microscope's writes become visible in order, which a power cut can break.
- A microscope mustn't reuse a tile's pass number, even after a wipe. The rescan may go unseen, and the stitcher would then keep its work on the old pixels.
- If a tile is wiped during a look, that look can print a release or a `done` that was never true. `--until-done` can then exit with 0 while a planned tile is unfinished.
- After a wipe, a version can fall or repeat, so a stitcher has to go by the withdrawals.
- `--save` doesn't recognize another scan before it has its first eight bytes, nor any scan that's moved to the map's file during a save. Either would be replaced, and so destroyed.
- If tiles take less than 64 KiB each, a look may pull the whole scan into the page cache.
- Only the header (65,535 by 65,535 tiles) and memory limit a scan's size. At its peak, `watch` needs about 18 bytes for each tile, even an empty one, and 1 more with a plan. That's nearly 2 GB for 10,000 by 10,000. Smaller regions cost more, up to about 130 bytes a tile with `--region 1`, and so does listing skipped tiles, at about 20 bytes each. `map` needs about 8 bytes a tile.
- If memory runs out, the program says so and exits with 102, unless the kernel kills it first. Either way, nothing is withdrawn.

## Options and exit codes
| Option | Command | What it does |
|-|-|-|
| `--region 4` | watch | It sets the width and height of a region, in tiles. The default is 4. |
| `--plan FILE` | both | It names the plan, which says which tiles the stage will visit. |
| `--once` | watch | The watcher looks once, and exits. |
| `--until-done` | watch | The watcher exits with 0 after the first `done`, withdrawing nothing. Without a plan, every tile counts as planned. This can't be used with `--once`. |
| `--follow` | map | The map is drawn again whenever it changes. |
| `--save FILE` | map | The map is also kept in FILE. |
| `--poll 2s` | both | It sets the longest wait between looks, since writes through a mapping or from another machine send no change event. The default is 2 seconds. |
| `--no-holes` | both | Every stamp is read, as on a file system that can't report holes. |

The exit code is 1 if the scan can't be read or is lost, the plan is refused, the map can't be saved, or output fails, and 2 for a wrong command line.

## What it may read and write
`tiles` is allowed to read anywhere, because a save lists its file's folder. It may write only the file that `--save` names, and that file's hidden files. package.stet sets these limits.

## The scan file
Numbers are unsigned and little-endian, and nothing is padded. The header is followed by one slot for each tile, row by row. A slot is an opening stamp, the pixels and a closing stamp.

| Part | Fields, with their sizes in bytes |
|-|-|
| Header | `TILESCN1` (8), scan id (8), columns (2), rows (2), pixel bytes per tile (4), zlib's CRC-32 of those 24 bytes (4) |
| Stamp | `OPEN` or `DONE` (4), pass (4), scan id (8), column (2), row (2) |

A microscope gives each scan a new id. For each tile it writes the opening stamp, then the pixels, and then the closing stamp. A tile's first pass is 1, and each rescan has a higher one. Black pixels may be left as a hole.

| A tile that has | is |
|-|-|
| neither of its stamps | empty, or skipped if a plan leaves it out |
| one stamp, or two from different passes | unfinished |
| both stamps from pass 1 | complete |
| both stamps from one later pass | rescanned |

Complete and rescanned tiles are *finished*.

## How a look works
A change event (inotify) says when to look, and the holes (`SEEK_DATA`) say which stamps needn't be read. The stamps alone decide a tile's state. An event doesn't say what changed, and a rescan fills no hole, so each look reads the stamps of every tile that has been written. It then checks the finished and skipped tiles again, so that each release and `done` was true at some one moment, unless stamps were wiped during that look.

If tiles take 64 KiB or more, a look first asks for just the pages that its stamps are on (`posix_fadvise`). Otherwise the kernel's read-ahead, once a stitcher has started it, could follow the look through the whole file and fill the page cache. Smaller tiles are left to read-ahead, which is faster for them, so a look may cache all of those.

With the stamps in the page cache, a look at a million tiles took 0.03 s when all were holes, and 2 s when all were finished. With `--no-holes` the empty scan took 3 to 5 s.

## What's proved
The compiler proves these rules for every input. `stet prove` checks them.

**Plans.** These start from the bytes that were read.
- A plan is accepted exactly if it has only `#` and `.`, lines of one length and at least one `#`. It then visits just the tiles that are a `#`.
- The watcher takes a plan exactly if it has the scan's columns and rows, and `watch` prints nothing on standard output before that.

**Tiles.** These cover a look that succeeds, at a file that stays the same meanwhile, given the header and the plan as they were read.
- A tile is found finished only if both of its own stamps are there, from one pass of this scan. That holds whatever the file system says about holes. Zeros are never a stamp.
- If all that's reported as a hole is zeros, every tile is found empty, skipped, unfinished or finished as the table above says, and in the right pass. So a black tile is found finished, and a look finds the same whether all the holes are reported, or some, or none.
- A planned tile is never found skipped. That holds even if the file changes during the look.

**Regions.** These start from what the looks found, and stop before the lines are printed.
- Regions are squares of the size that `--region` gives, counted from the top left tile and cut short at the scan's edges. Each tile belongs to exactly one.
- Between two looks, a released region is withdrawn if a tile that it uses has changed, and only then. After the withdrawals and releases, a stitcher that was up to date holds exactly the regions whose own and bordering tiles are finished or skipped, with at least one of their own finished. Both lists go row by row, with no region twice.
- A region's version is the sum of the passes of the tiles that it uses, where a skipped tile's is 0. It rises if one of them has gone on to a later pass and none has gone back, and stays the same if none has changed.
- The skipped tiles that are listed for a region are just those that it uses.

**Done.** These also start from what the looks found, and stop before the lines are printed.
- A look that finds a change gives `done` exactly if every tile is finished or skipped, and `resumed` exactly if that was so at the look before. One that finds no change gives neither.
- An empty or unfinished tile holds back `done`, and every region that uses it.
- When a scan is done, every finished tile belongs to a region that an up-to-date stitcher holds.

**Watching.** These say which looks `watch` reports on. Turning a look into the right printed lines is only tested.
- `watch` reports on each look before it takes another or ends successfully. It compares each with the one before, and the first with an empty scan.
- If a look fails, `watch` reports as if the scan were empty, which withdraws every region. Otherwise it reports only on what a look found.
- With `--until-done`, `watch` takes no look after one that finds the scan done. It can succeed sooner only if a wait between looks tells it to stop. That an ordinary wait never does is only tested.
- Nothing is written to standard output after a write to it has failed.

**Saving the map.** These limit what `map` may save and print. That it does produce a map, draws it correctly and replaces the file whole is only tested.
- With `--save`, all that `map` prints on standard output is the map that it has just saved successfully, with at most a blank line or the code that clears the screen before it.
- All that it saves is the map of its latest look, to the file that `--save` names. So it saves nothing before a look has succeeded, or without `--save`.
- If a save fails, `map` fails.

No proof rules out a panic, or running out of memory.

The compiler checks that the watcher's Stet code only reads files, except where `map` saves its map. src/probe.c, which asks where the holes are and for pages to be cached, isn't covered by that or by any proof. It runs inside the program, so the proofs rely on it leaving the program's memory alone.

## What's checked as it runs
- The program checks the header's checksum and the file's length. After each look, it checks that the path still leads to the same file with the same header.
- It checks that src/probe.c has opened the same file as the watcher. If it hasn't, every stamp is read, and nothing holds back read-ahead.
- Before each save, it checks that the map's file isn't a scan or this run's plan.

## What's only tested
No proof covers the rest. `stet test --scripts` runs its tests.

- A look at a sound file succeeds, and src/probe.c reports only real holes. test/holes.py compares real files that are sparse, reserved or fully written, and also makes `lseek` fail. test/probe.py makes its `open` fail, or lead to another file.
- A look at large tiles caches less than a tenth of the file, and finds the same whatever is cached. test/cache.py tries tiles from 128 KiB to 8 MiB, in sparse and reserved files that a stitcher has read from. How much is cached is up to the kernel.
- Watching leaves a real scan as it was. test/read_only.py compares its bytes, allocation and modification time, and checks that a running watcher has it open only for reading.
- While a file is being written, the tiles that one look finds finished were all finished at the same moment. A test tries any three writes or wipes of two tiles' stamps during a look, and test/cameras.py checks each release and withdrawal, as it arrives, against what four cameras have written so far.
- Each release and `done` was true at some one moment, skipped tiles included, unless stamps were wiped during that look. A test tries any four writes to a planned and an unplanned tile during a look, and test/cameras.py checks a planned scan while tiles are added to it.
- The plan's file is read and handed to the looks, and a refusal gives the right line or sizes. The tiles after `skipped=` are in order, the numbers after `done` are right, and the stand-in microscope writes what it should.
- Change events and polling notice every change, and a look fails when the scan is lost. test/live.py uses real events.
- A save replaces the file whole, or else fails and leaves it as it was, and `--follow` saves just when the map changes or the file is missing or empty. Tests try a kill, a power cut and a failing disk at each step of a save, and two saves at once. test/display.py reads a real file while `map` replaces it and is killed, and test/permissions.py checks its permissions.
- A save recognizes a scan or this run's plan under any name. Tests try renames and links, and test/refusals.py tries real links, pipes and devices.
- A save removes what killed saves of its file left, and nothing else. A test draws up to twelve saves at once, each killed or still under way, and test/leftovers.py pauses and kills real ones.
- The command line and the header are read correctly, and the exit codes, the letters that mark a stamp, the printed lines and the map are right. A test makes output fail at each byte of a short feed.

No test uses a network file system, or a real second user.

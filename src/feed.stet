// The lines that tell a stitcher what it may work on. README.md describes them.
import ./completion { Notices }
import ./grid { Grid }
import ./layout { Layout }
import ./regions { Changes, Region }

pub fn first_line(layout: Layout) -> Text {
  "scan id={layout.scan_id} columns={layout.columns} rows={layout.rows}\n"
}

pub fn lines(changes: Changes, notices: Notices, grid: Grid) -> Text {
  var text = ""
  if notices.resumed { text.add("resumed\n") }
  for region in changes.withdrawn { text.add("withdraw {name_of(region)}\n") }
  for region in changes.released {
    text.add("release {name_of(region)} version={region.version(grid)}")
    for index, tile in region.skipped_tiles(grid) {
      text.add(if index == 0 { " skipped=" } else { "," })
      text.add("{tile.column}:{tile.row}")
    }

    text.add("\n")
  }

  if notices.done is some(totals) {
    text.add("done finished={totals.finished} skipped={totals.skipped}\n")
  }

  text
}

fn name_of(region: Region) -> Text {
  "columns={region.left}-{region.right} rows={region.top}-{region.bottom}"
}

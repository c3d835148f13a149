// tiles watch FILE
// tiles map FILE
//
// Finds the finished tiles in a microscope's scan file. README.md describes the output.
import cli
import io
import system
import ./feed
import ./grid { Grid }
import ./layout { HeaderProblem, Side }
import ./progress
import ./regions { Region }
import ./scan_file { ScanFile, ScanGone }
import ./watcher { Alarm }

// Finds the finished tiles in a scan file that a microscope is filling.
data Options {
  no_holes: Bool,  // read every stamp, without asking where the file's holes are
  command: Command,
}

type Command =
  | watch(file: cli.File, WatchOptions)  // release and withdraw regions for stitching
  | map(file: cli.File)                  // show which tiles are finished

data WatchOptions {
  region: Side = 4,     // the width and height of a region, in tiles
  poll: Interval = 2s,  // the longest wait between two looks at the file
  once: Bool,           // look once, and exit
}

type Interval = Duration where it > 0s, "has to be more than zero"

Options is cli.Cli { command as "COMMAND" }
WatchOptions is cli.Cli { region as "--region TILES", poll as "--poll DURATION" }

fn watch(path: Path, uses_holes: Bool, options: WatchOptions) {
  scan = if options.once {
    ScanFile.open(path, uses_holes)
  } else {
    watcher.open_when_ready(path, uses_holes)
  }

  io.write_stdout(feed.first_line(scan.layout))

  all_regions = regions.partition(scan.layout.columns, scan.layout.rows, options.region)
  var before = Grid.empty(scan.layout.columns, scan.layout.rows)
  var alarm = if options.once { none } else { some(Alarm.start(path, options.poll)) }
  loop {
    after = scan.look() catch e {
      // Nothing that was released can be vouched for any more.
      announce(all_regions, before, Grid.empty(before.columns, before.rows))
      fail e
    }

    announce(all_regions, before, after)
    before = after
    edit waker = alarm else return
    if not waker.wait() { return }
  }
}

fn announce(all_regions: [Region], before: Grid, after: Grid) {
  io.write_stdout(feed.lines(regions.changes(all_regions, before, after), after))
}

fn show_map(path: Path, uses_holes: Bool) {
  io.write_stdout(progress.draw(ScanFile.open(path, uses_holes).look()))
}

// Runs a command on a scan file, reports any failure, and returns the exit code.
fn run_on(path: Path, command: fn(Path) fails HeaderProblem | ScanGone | io.Error) -> u8 {
  command(path) catch e {
    message = match e {
      HeaderProblem(problem) => "{path.display()}: {problem.message}"
      ScanGone(_) => "{path.display()}: the scan was removed, replaced or cut short"
      io.Error(error) => error.unquoted()
    }

    return io.report(1, "tiles: {system.unquoted_line(message)}")
  }

  0
}

fn main() -> u8 {
  arguments = cli.read<Options>("tiles") catch e { return cli.report(e) }
  uses_holes = not arguments.no_holes
  match arguments.command {
    :watch(file, options) => run_on(file.path(), path => watch(path, uses_holes, options))
    :map(file) => run_on(file.path(), path => show_map(path, uses_holes))
  }
}

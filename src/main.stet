// tiles watch FILE
// tiles map FILE
//
// Finds the finished tiles in a microscope's scan file. README.md describes the output.
import cli
import io
import system
import ./feed
import ./grid { Grid }
import ./layout { HeaderProblem, Side }
import ./progress
import ./regions
import ./scan_file

// Finds the finished tiles in a scan file that a microscope is filling.
data Options { command: Command }

type Command =
  | watch(file: cli.File, WatchOptions)  // release and withdraw regions for stitching
  | map(file: cli.File)                  // show which tiles are finished

data WatchOptions {
  region: Side = 4,  // the width and height of a region, in tiles
}

Options is cli.Cli { command as "COMMAND" }
WatchOptions is cli.Cli { region as "--region TILES" }

fn watch(path: Path, options: WatchOptions) {
  file = scan_file.open(path)
  layout = scan_file.read_layout(file)
  io.write_stdout(feed.first_line(layout))

  all_regions = regions.partition(layout.columns, layout.rows, options.region)
  before = Grid.empty(layout.columns, layout.rows)
  after = scan_file.survey(file, layout)
  io.write_stdout(feed.lines(regions.changes(all_regions, before, after), after))
}

fn show_map(path: Path) {
  file = scan_file.open(path)
  io.write_stdout(progress.draw(scan_file.survey(file, scan_file.read_layout(file))))
}

// Runs a command on a scan file, reports any failure, and returns the exit code.
fn run_on(path: Path, command: fn(Path) fails HeaderProblem | io.Error) -> u8 {
  command(path) catch e {
    message = match e {
      HeaderProblem(problem) => "{path.display()}: {problem.message}"
      io.Error(error) => error.unquoted()
    }

    return io.report(1, "tiles: {system.unquoted_line(message)}")
  }

  0
}

fn main() -> u8 {
  arguments = cli.read<Options>("tiles") catch e { return cli.report(e) }
  match arguments.command {
    :watch(file, options) => run_on(file.path(), path => watch(path, options))
    :map(file) => run_on(file.path(), show_map)
  }
}

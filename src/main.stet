// tiles watch FILE
// tiles map FILE
//
// Finds the finished tiles in a microscope's scan file. README.md describes the output.
import cli
import io
import system
import ./completion { Notices }
import ./feed
import ./grid { Grid }
import ./layout { HeaderProblem, Side }
import ./map_file { SaveRefused }
import ./plans { BadPlan, Plan }
import ./probe { HolesAndCache }
import ./progress
import ./regions { Region }
import ./scan_file { ScanFile, ScanGone }
import ./watcher { Settings }

// Apart from asking for holes, advising the page cache and saving the map, the program only reads
// files.
claim never uses files except [files.read, HolesAndCache, map_file.save]

// A write that fails may have stopped partway through a line, so nothing is printed after it.
claim before io.write_stdout(_) { not (io.write_stdout failed _) }

// Finds the finished tiles in a scan file that a microscope is filling.
data Options { command: Command }

type Command =
  | watch(file: cli.File, WatchOptions)  // release and withdraw regions for stitching
  | map(file: cli.File, MapOptions)      // show which tiles are finished

data WatchOptions {
  region: Side = 4,               // the width and height of a region, in tiles
  plan: cli.File?,                // a file that marks the tiles that the stage will visit with #
  once: Bool,                     // look once, and exit
  until_done: Bool,               // exit once every tile is finished or skipped
  poll: Interval = default_poll,  // the longest wait between two looks at the file
  no_holes: Bool,                 // read every stamp, without asking where the holes are
} where not (once and until_done), "--once and --until-done can't be used together"

data MapOptions {
  plan: cli.File?,                // a file that marks the tiles that the stage will visit with #
  save: cli.File?,                // also put the map in this file, replacing what was there
  follow: Bool,                   // draw the map again whenever it changes
  poll: Interval = default_poll,  // the longest wait between two looks at the file
  no_holes: Bool,                 // read every stamp, without asking where the holes are
}

type Interval = Duration where it > 0s, "has to be more than zero"

Options is cli.Cli { command as "COMMAND" }

WatchOptions is cli.Cli {
  region as "--region TILES", plan as "--plan FILE", poll as "--poll DURATION"
}

MapOptions is cli.Cli {
  plan as "--plan FILE", save as "--save FILE", poll as "--poll DURATION"
}

// This isn't a plain io.Error, so that it can be told from a failure to read the scan.
data OutputLost { cause: io.Error }

const default_poll = 2s
const clear_screen = "\x1b[H\x1b[2J"

fn watch(path: Path, options: WatchOptions) {
  claim never uses files except [files.read, HolesAndCache]

  // The region rules are given squares of the size that was asked for.
  claim before announce(squares, known, _) {
    squares == regions.partition(known.columns, known.rows, options.region)
  }

  // Each announcement starts where the last one ended. The first starts from an empty scan.
  claim before announce(_, known, _) {
    (announce never called and identical(known, Grid.empty(known.columns, known.rows)))
      or (last announce(_, _, told) returned _ and identical(known, told))
  }

  // What each look found is announced before the next look begins.
  claim before ScanFile.look(_) {
    ScanFile.look never called
      or (last ScanFile.look returned found
        and last announce(_, _, told) returned _
        and identical(found, told))
  }

  // Nothing else is announced, except an empty scan once a look has failed.
  claim before announce(_, _, told) {
    (last ScanFile.look returned found and identical(found, told))
      or (ScanFile.look failed _ and identical(told, Grid.empty(told.columns, told.rows)))
  }

  // It doesn't end before it has announced its last look, or an empty scan if that look failed.
  claim if succeeds {
    last ScanFile.look returned found
      and last announce(_, _, told) returned _
      and identical(found, told)
  }

  claim after ScanFile.look(_) failed _ { announce called }

  // With --until-done, it stops at the first look that finds the scan done, and no sooner unless
  // it's canceled as it waits.
  claim before ScanFile.look(_) {
    not (options.until_done and last ScanFile.look returned found and completion.all_settled(found))
  }

  claim if succeeds and options.until_done {
    watcher.Alarm.wait returned false
      or (last ScanFile.look returned found and completion.all_settled(found))
  }

  // Nothing is printed until the plan has been accepted.
  claim before io.write_stdout(_) { options.plan is none or ScanFile.set_plan returned _ }

  settings = Settings {
    keeps_watching: not options.once,
    stops_when_done: options.until_done,
    uses_holes: not options.no_holes,
    poll: options.poll,
  }

  scan = open_scan(path, options.plan, settings, holds_plan: false)
  print(feed.first_line(scan.layout))

  all_regions = regions.partition(scan.layout.columns, scan.layout.rows, options.region)
  reports_done = options.plan is not none or options.until_done
  var before = Grid.empty(scan.layout.columns, scan.layout.rows)
  watcher.each_look(scan, settings, after => {
    announce(all_regions, before, after, reports_done)
    before = after
  }) catch e {
    // Nothing that was released can be vouched for any more.
    if e is not OutputLost(_) {
      announce(all_regions, before, Grid.empty(before.columns, before.rows), reports_done)
    }

    fail e
  }
}

fn announce(all_regions: [Region], before: Grid, after: Grid, reports_done: Bool) {
  notices = if reports_done { completion.notices(before, after) } else { Notices {} }
  print(feed.lines(regions.changes(all_regions, before, after), notices, after))
}

fn show_map(path: Path, options: MapOptions) {
  claim if options.save is none { map_file.save never called }

  // All that's saved is the latest look's map, in the file that was asked for.
  claim before map_file.save(target, saved, _) {
    options.save is some(file)
      and identical(target, file.path())
      and last ScanFile.look returned found
      and saved == progress.draw(found, has_plan: options.plan is not none)
  }

  // Each map is saved before it's printed.
  claim never uses Stdout except [io.write_stdout]
  claim before io.write_stdout(text) {
    options.save is none
      or (last map_file.save(_, saved, _) returned _
        and (text == saved or text == "\n{saved}" or text == "{clear_screen}{saved}"))
  }

  claim if succeeds { map_file.save never failed }

  settings = Settings {
    keeps_watching: options.follow,
    uses_holes: not options.no_holes,
    poll: options.poll,
  }

  scan = open_scan(path, options.plan, settings, holds_plan: options.save is not none)
  redraws = options.follow and Terminal.is_terminal(:output)
  var shown = ""
  watcher.each_look(scan, settings, grid => {
    picture = progress.draw(grid, has_plan: options.plan is not none)
    is_new = picture != shown
    if options.save is some(file) and (is_new or map_file.is_blank(file.path())) {
      map_file.save(file.path(), picture, scan.inputs())
    }

    if not is_new { return }

    separator = if redraws { clear_screen } else if shown.is_empty() { "" } else { "\n" }
    print("{separator}{picture}")
    shown = picture
  })
}

// A run that saves has to hold its plan open, to be sure of never saving over it.
fn open_scan(path: Path, plan_file: cli.File?, settings: Settings, holds_plan: Bool) -> ScanFile {
  named = plan_file else return watcher.open(path, settings)

  // This comes first, so that a bad plan is refused without waiting for the scan.
  plan = if holds_plan { Plan.read_and_hold(named.path()) } else { Plan.read(named.path()) }
  var scan = watcher.open(path, settings)
  scan.set_plan(plan)
  scan
}

fn print(text: Str) {
  io.write_stdout(text) catch cause { fail OutputLost { cause } }
}

// Runs a command on a scan file, reports any failure, and returns the exit code.
fn run_on(
  path: Path,
  command: fn(Path) fails HeaderProblem | BadPlan | ScanGone | SaveRefused | OutputLost | io.Error,
) -> u8 {
  command(path) catch e {
    message = match e {
      HeaderProblem(problem) => "{path.display()}: {problem.message}"
      BadPlan(refusal) => refusal.message()
      ScanGone(_) => "{path.display()}: the scan was removed, replaced or cut short"
      SaveRefused(refused) => refused.message()
      OutputLost(lost) => lost.cause.unquoted()
      io.Error(error) => error.unquoted()
    }

    return io.report(1, "tiles: {system.unquoted_line(message)}")
  }

  0
}

fn main() -> u8 {
  arguments = cli.read<Options>("tiles") catch e { return cli.report(e) }
  match arguments.command {
    :watch(file, options) => run_on(file.path(), path => watch(path, options))
    :map(file, options) => run_on(file.path(), path => show_map(path, options))
  }
}

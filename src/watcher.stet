// Decides when to look at a scan file.
import io
import system
import tasks
import unix { Watcher }
import ./completion
import ./grid { Grid }
import ./layout { HeaderProblem }
import ./scan_file { ScanFile }

const open_retry = 100ms

// A microscope's writes come in bursts. This pause between looks lets one look cover many of them.
const rest = 20ms

pub data Settings {
  keeps_watching: Bool,
  stops_when_done: Bool = false,
  uses_holes: Bool,
  poll: Duration,
}

pub fn open(path: Path, settings: Settings) -> ScanFile {
  if settings.keeps_watching { return open_when_ready(path, settings.uses_holes) }
  ScanFile.open(path, settings.uses_holes)
}

// Passes what each look finds to `handle`, whether or not anything has changed.
pub fn each_look<E>(scan: ScanFile, settings: Settings, handle: fn(Grid) fails E | io.Error) {
  // The alarm is set before the first look, or a write just after that look would have no event.
  claim before ScanFile.look(_) { not settings.keeps_watching or Alarm.start returned _ }

  if not settings.keeps_watching { return handle(scan.look()) }

  var alarm = Alarm.start(scan.path, settings.poll)
  loop {
    found = scan.look()
    is_last = settings.stops_when_done and completion.is_done(found)
    handle(found)
    if is_last or not alarm.wait() { return }
  }
}

// Opens the scan, and first waits for the microscope to set its file up if it hasn't yet.
fn open_when_ready(path: Path, uses_holes: Bool) -> ScanFile {
  var last_reason = ""
  loop {
    var reason = ""
    {
      return ScanFile.open(path, uses_holes)
    } catch e {
      reason = match e {
        HeaderProblem(problem) if problem.may_pass => copy problem.message
        io.Error(error) if error.reason is :missing => "it doesn't exist yet"
        else => fail e
      }
    }

    if reason != last_reason {
      Log.line("tiles: waiting for {path.display()}: {system.unquoted_line(reason)}")
    }

    last_reason = reason
    if tasks.sleep(open_retry) is not :woke { fail io.error(path, :canceled) }
  }
}

// Wakes the watcher when the file changes. An event doesn't say which bytes changed, and Linux
// sends none for a write through a mapping or from another machine, so it also wakes at an
// interval.
type Alarm { events: Watcher?, poll: Duration }

fn Alarm.start(path: Path, poll: Duration) -> Alarm {
  if Watch.open() is :ok(events) and Watch.add(events, path) is :ok(_) {
    return Alarm { events, poll }
  }

  warn_of_no_events(poll)
  Alarm { events: none, poll }
}

// Returns true when it's time to look again, or false if the task was canceled. Events are taken
// only here, so one that arrives during a look always leads to another.
fn Alarm.wait(edit self) -> Bool {
  events = @events else return tasks.sleep(@poll) is :woke
  outcome = tasks.limit_waits(@poll, () => {
    _ = tasks.sleep(rest)
    Watch.read(events)
  })

  match outcome {
    :ok(_) | :timed_out | :canceled => {}
    :failed(_) | :malformed => {
      warn_of_no_events(@poll)
      @events = none
    }
  }

  not tasks.is_canceled()
}

fn warn_of_no_events(poll: Duration) {
  Log.line("tiles: change events aren't available, so the file is only read every {poll}")
}

// Decides when to look at a scan file.
import io
import system
import tasks
import ./layout { HeaderProblem }
import ./scan_file { ScanFile }

const open_retry = 100ms

// Opens the scan, and first waits for the microscope to set its file up if it hasn't yet.
pub fn open_when_ready(path: Path) -> ScanFile {
  var last_reason = ""
  loop {
    var reason = ""
    {
      return ScanFile.open(path)
    } catch e {
      reason = match e {
        HeaderProblem(problem) if problem.may_pass => copy problem.message
        io.Error(error) if error.reason is :missing => "it doesn't exist yet"
        else => fail e
      }
    }

    if reason != last_reason {
      Log.line("tiles: waiting for {path.display()}: {system.unquoted_line(reason)}")
    }

    last_reason = reason
    if tasks.sleep(open_retry) is not :woke { fail io.error(path, :canceled) }
  }
}

// Returns true when it's time to look again, or false if the task was canceled.
pub fn wait(poll: Duration) -> Bool { tasks.sleep(poll) is :woke }

// Helps the tests that run the real main to work on their simulated machine.
import file_details
import io
import server/scenarios { CommandResult, HostProcess, main_host, start_command, wait }
import ../samples { Write }

pub const clear_screen = "\x1b[H\x1b[2J"

// How a command ends if it fails with this message before printing anything.
pub fn failure(message: Str) -> CommandResult {
  CommandResult { exit_code: 1, stderr: "tiles: {message}\n" }
}

// Runs code as another program on the machine would. It isn't expected to fail.
pub fn on_machine<R>(action: fn() -> R fails io.Error) -> R {
  main_host().run_function(() => action() catch e { panic("the test's own step failed: {e}") })
}

// Changes the scan file in place, as a microscope does.
pub fn write(writes: [Write]) {
  on_machine(() => {
    file = io.open_to_write("scan")
    for change in writes { file.write_at(change.at, change.bytes) }
  })
}

pub fn make_link(target: Path, at: Path) { on_machine(() => file_details.make_symlink(target, at)) }

// A simulated machine starts with a folder named data.
pub fn names_in(folder: Path) -> Text { on_machine(() => io.list_names(folder)).join(" ") }

// A command that keeps running, and how much of its output the test has seen.
pub type Run { process: HostProcess, seen: Size = 0 }

pub fn Run.start(arguments: Str) -> Run { Run { process: start_command(arguments) } }

// Gives the command time to look, and returns what it has printed since the last call.
pub fn Run.news(edit self, time: Duration = 3s) -> Text {
  wait(time)
  printed = @process.stdout()
  copy printed[replace(edit @seen, printed.size)..]
}

pub fn Run.stderr(self) -> Text { @process.stderr() }

pub fn Run.exit_code(self) -> Int? { @process.exit_code() }

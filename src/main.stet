// tiles map FILE
//
// Finds the finished tiles in a microscope's scan file. README.md describes the output.
import cli
import io
import system
import ./layout { HeaderProblem }
import ./progress
import ./scan_file

// Finds the finished tiles in a scan file that a microscope is filling.
data Options { command: Command }

type Command = map(file: cli.File)  // show which tiles are finished

Options is cli.Cli { command as "COMMAND" }

fn show_map(path: Path) {
  file = scan_file.open(path)
  io.write_stdout(progress.draw(scan_file.survey(file, scan_file.read_layout(file))))
}

fn report(message: Str) -> u8 { io.report(1, "tiles: {system.unquoted_line(message)}") }

fn main() -> u8 {
  options = cli.read<Options>("tiles") catch e { return cli.report(e) }
  :map(file) = options.command
  show_map(file.path()) catch e {
    return match e {
      HeaderProblem(problem) => report("{file.path().display()}: {problem.message}")
      io.Error(error) => report(error.unquoted())
    }
  }

  0
}

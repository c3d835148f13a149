// These tests run the real main on a simulated machine.
import server/scenarios { CommandResult, run_command, write_file }
import ./samples { file_of }

// Runs a test's commands on a machine whose file "scan" has these tiles.
fn with_scan(picture: Str, scene: fn()) {
  scenarios.run(main, autostart: false, files: [("scan", file_of(picture))], scene)
}

fn failure(message: Str) -> CommandResult {
  CommandResult { exit_code: 1, stderr: "tiles: {message}\n" }
}

test "the map shows empty, unfinished, complete and rescanned tiles" with scenarios {
  with_scan("1.o2 r113", () => {
    legend = ". 1 empty   o 2 unfinished   # 3 complete   R 2 rescanned"
    expect run_command("map scan") == CommandResult { stdout: "#.oR\no##R\n\n{legend}\n" }
  })
}

test "a black tile is finished, and pixels or another scan's stamps aren't" with scenarios {
  with_scan("bpx", () => { expect run_command("map scan").stdout.starts_with("#..\n") })
}

test "a file that isn't a whole scan is refused" with scenarios {
  with_scan("11", () => {
    expect run_command("map other") == failure("./other: no such file or folder")
    write_file("other", "")
    expect run_command("map other") == failure("other: it has no header yet")
    write_file("other", "hello")
    expect run_command("map other") == failure("other: it isn't a scan file")
    write_file("other", file_of("11")[..100])
    expect run_command("map other") == failure("other: it's shorter than its header says")
    expect run_command("map").exit_code == 2
  })
}

test "a region is released only if the tiles around it are finished too" with scenarios {
  with_scan("1b12o 11111 11111 1111.", () => {
    expect run_command("watch scan --region 2") == CommandResult {
      stdout: """
        scan id=77 columns=5 rows=4
        release columns=0-1 rows=0-1 version=9
        release columns=0-1 rows=2-3 version=9

        """,
    }

    expect run_command("watch scan --region 0").exit_code == 2
  })
}

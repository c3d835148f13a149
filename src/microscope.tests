import server/scenarios { CommandResult, main_host, read_file, run_command }
import ./progress
import ./scan_file { ScanFile }

fn map_of_scan() -> Text {
  main_host().run_function(() => {
    progress.draw(ScanFile.open("scan", false).look(), has_plan: false) catch _ {
      panic("it can't be read")
    }
  })
}

test "the microscope finishes every tile, and rescans some" with scenarios {
  scenarios.run(main, autostart: false, () => {
    expect run_command("scan --columns 7 --rows 5 --pixel-bytes 50") == CommandResult {}
    expect map_of_scan().ends_with(". 0 empty   o 0 unfinished   # 32 complete   R 3 rescanned\n")
  })
}

test "the microscope never overwrites a file" with scenarios {
  scenarios.run(main, autostart: false, files: [("scan", "precious")], () => {
    expect run_command("scan").exit_code == 1 and read_file("scan") == "precious"
  })
}

test "the microscope scans and rescans only the planned tiles" with scenarios {
  scenarios.run(main, autostart: false, files: [("plan", ".##.\n#...\n")], () => {
    expect run_command("scan --columns 4 --rows 2 --pixel-bytes 50 --rescans 8 --plan plan")
      == CommandResult {}
    expect map_of_scan().starts_with(".RR.\nR...\n\n")
  })
}

test "the microscope refuses a bad or ill-fitting plan before it creates anything" with scenarios {
  scenarios.run(main, autostart: false, files: [("bad", "##\n#\n"), ("small", "##\n")], () => {
    (plan, message) = each(
      ("bad", "bad: line 2 of the plan isn't the same length as the first"),
      ("small", "small: the plan is 2 by 1 tiles, but the scan is 24 by 12"),
      ("missing", `"missing": no such file or folder`),
    )

    expect run_command("scan --plan {plan}")
      == CommandResult { exit_code: 1, stderr: "microscope: {message}\n" }
    expect read_file("scan") is none
  })
}

import server/scenarios { CommandResult, main_host, read_file, run_command }
import ./progress
import ./scan_file { ScanFile }

test "the microscope finishes every tile, and rescans some" with scenarios {
  scenarios.run(main, autostart: false, () => {
    expect run_command("scan --columns 7 --rows 5 --pixel-bytes 50") == CommandResult {}
    picture = main_host().run_function(() => {
      progress.draw(ScanFile.open("scan", false).look()) catch _ { panic("it can't be read") }
    })

    expect picture.ends_with(". 0 empty   o 0 unfinished   # 32 complete   R 3 rescanned\n")
  })
}

test "the microscope never overwrites a file" with scenarios {
  scenarios.run(main, autostart: false, files: [("scan", "precious")], () => {
    expect run_command("scan").exit_code == 1 and read_file("scan") == "precious"
  })
}

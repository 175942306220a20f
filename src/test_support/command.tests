// Runs the real main on a simulated machine.
import server/scenarios { CommandResult, run_command }
import ../main
import ../records { Files }
import ./csv_files { FileName, text_of }

// Within `scene`, `run_command` finds these files in the folder "clinic".
pub fn with_files(files: Files, scene: fn()) {
  scenarios.run(main.main, autostart: false, () => {
    for file in FileName.all {
      scenarios.write_file("clinic/{file.name}.csv", text_of(files, file))
    }

    scene()
  })
}

// These two run the command through 2026-12-31.
pub fn expect_output(files: Files, options: Str, expected: Str) {
  expect_result(files, options, CommandResult { stdout: "{expected}\n" })
}

pub fn expect_refusal(files: Files, options: Str, message: Str) {
  expect_result(files, options, CommandResult { exit_code: 1, stderr: "block-use: {message}\n" })
}

fn expect_result(files: Files, options: Str, expected: CommandResult) {
  with_files(files, () => {
    expect run_command("clinic --through 2026-12-31 {options}") == expected
  })
}

// These tests run the real main on a simulated machine.
import server/scenarios { CommandResult, run_command, write_file }
import ./test_support/command { with_files }
import ./test_support/csv_files { FileName, monday_files, text_of }
import ./test_support/helpers { on }

// Amin has a second case, and Bell, who has no block, has one in April that runs past closing.
fn spring_files() -> Files {
  var files = monday_files()
  files.cases += "Excimer,2026-03-02,11:20,11:25,Amin\nExcimer,2026-04-06,16:40,17:10,Bell\n"
  files
}

fn output(options: Str) -> Text { run_command("clinic --through 2026-04-06 {options}").stdout }

test "the whole report" with scenarios {
  expected = """
    Laser room block use, 2026-03-02 to 2026-04-06

    Scores
    Surgeon  2026-03  2026-04  Overall
    Amin       23.9%     0.0%    17.7%
    Bell           -        -        -

    Surgeons' minutes
    Surgeon  Allocated  Used  Turnover  Unused  Released  Calibration  Spillover
    Amin         1,200   155        10     765       240           30          0
    Bell             0     0         0       0         0            0         30

    Rooms' minutes (calibration is part of idle)
    Room      Open  In block  Spillover  Turnover   Idle  (Calibration)  After hours
    Excimer  2,700       155         20        10  2,515             30           10

    Recommendations
    Surgeon  Room     Block            Advice
    Amin     Excimer  Mon 08:00-12:00  too few sessions to judge (4)
    """
  with_files(spring_files(), () => {
    expect run_command("clinic --through 2026-04-06") == CommandResult { stdout: expected + "\n" }
  })
}

test "surgeons are listed by name, whatever its case" with scenarios {
  with_files(spring_files(), () => {
    blocks = "Evans,Excimer,Mon,,12:00,13:00,,\nde Silva,Excimer,Mon,,13:00,14:00,,\n"
    write_file("clinic/blocks.csv", monday_files().blocks + blocks)
    names: List<Text> = ["Amin", "de Silva", "Evans"]
    listed = output("").lines().flat_map(line => names.filter(name => line.starts_with(name)))
    expect listed == names + names + names
  })
}

test "each option reaches its rule" with scenarios {
  with_files(spring_files(), () => {
    expect output("--months 1").starts_with("Laser room block use, 2026-04-06 to 2026-04-06\n")
    expect output("--notice-days 14").contains("17.7%")
    expect output("--notice-days 15").contains("14.1%")
    expect output("--turnover 20").contains("18.8%")
    expect output("--required 4").contains("shorten to 08:00-11:30 (empty in 4 of 4)")
    expect output("--required 4 --step 5").contains("shorten to 08:00-11:25 (empty in 4 of 4)")
    expect output("--required 4 --step 60").ends_with("  keep\n")
    expect output("--required 2 --lookback 3").contains("drop (wholly empty in 3 of 3)")
  })
}

test "a wrong option or a missing file exits with 2" with scenarios {
  with_files(spring_files(), () => {
    for options in [
      "--months 0",
      "--step 0",
      "--notice-days -1",
      "--turnover 1441",
      "--required 9",
      "--gap -1",
      "--gap 1441 --plan",
      "--changeover -1",
      "--changeover 1441 --plan",
    ] {
      result = run_command("clinic --through 2026-04-06 {options}")
      expect result.exit_code == 2
        and result.stdout == ""
        and result.stderr.contains(options.cut(' ').0)
    }

    expect run_command("clinic").exit_code == 2
    expect run_command("other --through 2026-04-06") == CommandResult {
      exit_code: 2,
      stderr: "block-use: \"other/rooms.csv\": no such file or folder\n",
    }
  })
}

test "a bad record exits with 1, and prints no report" with scenarios {
  (row, message) = each(
    ("Excimer,2026-03-02,09:00,08:00", "cases.csv, line 2: exit must be later than entry"),
    ("YAG,2026-03-02,09:00,09:10", "the room \"YAG\" has no opening hours"),
    (
      "Excimer,2027-03-02,09:00,09:10",
      "the log of cases doesn't reach the months that were asked for",
    ),
  )
  with_files(spring_files(), () => {
    write_file("clinic/cases.csv", "room,date,entry,exit\n{row}\n")
    expect run_command("clinic --through 2026-04-06 {each("", "--plan")}")
      == CommandResult { exit_code: 1, stderr: "block-use: {message}\n" }
  })
}

test "a bad block or release is refused with its room and date" with scenarios {
  clinic = monday_files()
  (file, contents, message) = each(
    (
      "blocks.csv",
      clinic.blocks + "Bell,Excimer,Mon,3,11:59,13:00,,",
      "Excimer, 2026-03-16: the blocks 08:00-12:00 and 11:59-13:00 overlap",
    ),
    (
      "blocks.csv",
      clinic.blocks + "Bell,Excimer,Tue,,08:00,09:00,,",
      "Excimer, 2026-03-03: the block 08:00-09:00 runs outside the room's opening hours",
    ),
    (
      "releases.csv",
      clinic.releases + "Bell,Excimer,2026-04-06,08:00,09:00,2026-03-02",
      "Excimer, 2026-04-06: Bell released 08:00-09:00, but has no block then",
    ),
  )
  with_files(spring_files(), () => {
    write_file("clinic/{file}", contents)
    expect run_command("clinic --through 2026-04-06 {each("", "--plan")}")
      == CommandResult { exit_code: 1, stderr: "block-use: {message}\n" }
  })
}

// Changes one character of a valid file, or cuts the file short there.
test "a damaged file is refused or reported on, and never panics" (
  file: FileName,
  position: u16,
  new_byte: Ascii?,
) {
  var files = monday_files()
  edit text = text_of(edit files, file)
  at = Int(position) % text.size
  text = if new_byte is some(byte) {
    "{text[..at]}{Char(byte)}{text[at + 1..]}"
  } else {
    "{text[..at]}"
  }

  findings = analyze(read_clinic(files), on("2026-03-31")) catch _ { return }
  expect as_text(findings).contains("Recommendations")
}

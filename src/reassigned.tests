// A caller of the library changes whose case it is, between reading the files and the report.
import laser_blocks { Clinic, analyze, make_plan, read_clinic }
import ./test_support/csv_files { files_with }
import ./test_support/helpers { on }

fn read_cases(rows: Str) -> Clinic {
  read_clinic(files_with(rooms: "YAG,Mon,,08:00,12:00,,", cases: rows))
}

// The report and the plan have to have just these surgeons.
fn expect_spillover(clinic: Clinic, expected: [(Text, Int)]) {
  through = on("2026-12-31")
  for report in [analyze(clinic, through), make_plan(clinic, through).report] {
    expect report.surgeons.map((name, use) => (name, use.spillover)) == expected
  }
}

test "a case that's moved to another guest is theirs" {
  rows = """
    YAG,2026-10-05,13:00,14:00,Dr Cho
    YAG,2026-10-12,13:00,13:30,dr cho
    YAG,2026-10-19,13:00,13:45,Dr Diaz
    """
  var clinic = read_cases(rows)
  clinic.visits[1].surgeon = "Dr Diaz"
  expect_spillover(clinic, [("Dr Cho", 60), ("Dr Diaz", 75)])
}

test "a guest whose cases are all renamed has no trace of the old name" {
  var clinic = read_cases("YAG,2026-09-07,13:00,14:00,Dr Cho\nYAG,2026-10-12,13:00,13:30,DR CHO\n")
  for edit visit in clinic.visits { visit.surgeon = "Guest 1" }
  expect_spillover(clinic, [("Guest 1", 30)])
}

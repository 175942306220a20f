// Which spelling each surgeon and room is given, in files and in a clinic that a caller edits.
import laser_blocks {
  BadRecord, Files, NoCases, analyze, as_text, make_plan, plan_as_text, read_clinic,
}
import random { Rng }
import server/scenarios
import ./plan
import ./test_support/command { expect_refusal }
import ./test_support/csv_files { as_files, files_with, headers, monday_files }
import ./test_support/helpers { on, visit }
import ./test_support/mistyping { misspelled }
import ./test_support/model { is_in_months }
import ./test_support/random_clinic { Question, question_to_plan, random_question }

fn read_cases(cases: Str, blocks: Str = "") -> Clinic {
  read_clinic(files_with(rooms: "YAG,Mon,,08:00,12:00,,", blocks: blocks, cases: cases))
}

test "a name has its first spelling in every file" {
  usual = monday_files()
  recased = Files {
    ..usual,
    blocks: usual.blocks.replace("Excimer", "EXCIMER"),
    cases: usual.cases.upper_ascii(),
    calibrations: usual.calibrations.upper_ascii(),
    releases: usual.releases.lower_ascii(),
  }

  expect read_clinic(recased) == read_clinic(usual)
}

test "reading leaves a guest's cases as they're written, and gives all else its first spelling" {
  clinic = read_clinic(
    files_with(
      blocks: "Amin,Femto,Mon,,08:00,12:00,,",
      cases: "FEMTO,2026-10-05,13:00,14:00,Diaz\nslt,2026-10-12,13:00,14:00,DIAZ",
      calibrations: "SLT,2026-10-05,07:00,08:00\nargon,2026-10-05,07:00,08:00",
      releases: "diaz,ARGON,2026-10-05,,,2026-09-01\nEvans,Slt,2026-10-05,,,2026-09-01\nEVANS,femto,2026-10-05,,,2026-09-01",
    )
  )
  expect clinic.visits.map(case => "{case.surgeon else ""} {case.room}")
    == ["Diaz Femto", "DIAZ slt"]
  expect clinic.calibrations.map(work => work.room) == ["slt", "argon"]
  expect clinic.releases.map(release => "{release.surgeon} {release.room}")
    == ["Diaz argon", "Evans slt", "Evans Femto"]
}

test "an unknown room is refused as the caller spelled it in the record that's named" {
  var clinic = read_clinic(monday_files())
  clinic.releases[0].room = "FEMTO"
  clinic.calibrations[0].room = "femto"
  expect analyze(clinic, on("2026-03-31")) fails BadRecord(:unknown_room("femto"))

  clinic.visits[0].room = "Femto"
  expect analyze(clinic, on("2026-03-31")) fails BadRecord(:unknown_room("Femto"))
}

test "a guest's release is refused under the spelling that their case has" with scenarios {
  var files = headers
  files.rooms += "YAG,Mon,,08:00,18:00,,"
  files.blocks += "Amin,YAG,Mon,,08:00,12:00,,"
  files.cases += """
    YAG,2026-12-07,13:00,14:00,Dr Diaz
    YAG,2026-12-14,08:00,12:00,Amin
    """
  files.releases += "DR DIAZ,yag,2026-12-14,08:00,09:00,2026-11-02"
  expect_refusal(
    files,
    each("", "--plan"),
    "YAG, 2026-12-14: Dr Diaz released 08:00-09:00, but has no block then",
  )
}

test "a case outside the months doesn't choose how a guest's name is printed" {
  rows = "YAG,2026-10-12,08:00,09:00,Diaz\nYAG,2026-10-05,08:00,09:00,diaz"
  blocks = "Amin,YAG,Mon,,08:00,12:00,,"
  expected = as_text(analyze(read_cases(rows, blocks), on("2026-12-31")))
  expect expected.count("Diaz") == 2 and not expected.contains("diaz")

  stray = "YAG,{each(2025, 2062)}-10-26,08:00,09:00,DIAZ\n"
  expect as_text(analyze(read_cases(stray + rows, blocks), on("2026-12-31"))) == expected
}

test "however the log spells names, its rows outside the months asked for change no report" (
  seed: u64,
) {
  Question { clinic, through, policy } = random_question(seed)
  var rng = random.new(seed), whole = clinic
  whole.visits.insert(0, visit("Diaz", "2082-01-05", "08:00-08:10"))
  for edit case in whole.visits {
    case.surgeon = case.surgeon.map(name => misspelled(edit rng, name))
  }

  var inside = copy whole
  inside.visits.retain(case => is_in_months(case.date, through, policy.months))
  actual = analyze(read_clinic(as_files(whole)), through, policy)
  expected = analyze(read_clinic(as_files(inside)), through, policy)
  expect actual == expected
  expect as_text(actual) == as_text(expected)
}

// The report and the plan have to have just these surgeons.
fn expect_spillover(clinic: Clinic, expected: [(Text, Int)]) {
  through = on("2026-12-31")
  for report in [analyze(clinic, through), make_plan(clinic, through).report] {
    expect report.surgeons.map((name, use) => (name, use.spillover)) == expected
  }
}

test "a case that's moved to another guest is theirs" {
  rows = """
    YAG,2026-10-05,13:00,14:00,Dr Cho
    YAG,2026-10-12,13:00,13:30,dr cho
    YAG,2026-10-19,13:00,13:45,Dr Diaz
    """
  var clinic = read_cases(rows)
  clinic.visits[1].surgeon = "Dr Diaz"
  expect_spillover(clinic, [("Dr Cho", 60), ("Dr Diaz", 75)])
}

test "a guest whose cases are all renamed has no trace of the old name" {
  var clinic = read_cases("YAG,2026-09-07,13:00,14:00,Dr Cho\nYAG,2026-10-12,13:00,13:30,DR CHO\n")
  for edit visit in clinic.visits { visit.surgeon = "Guest 1" }
  expect_spillover(clinic, [("Guest 1", 30)])
}

// These stand in for the generated clinics' names. They're close, but no two are the same.
table lookalike(name: Str) -> Str {
  "Excimer" => "Klinik 1"
  "YAG"     => "Klinik1"
  "Amin"    => "Dr A Çelik"
  "Bell"    => "DrA Çelik"
  "Cho"     => "Dr A Celik"
  "Diaz"    => "Dr A Çelík"
  else      => "Guest 1"
}

// Changes every name. It takes them in the order that decides which spelling is printed.
fn renamed(question: Question, rename: fn(Str) -> Text) -> Clinic {
  var clinic = question.clinic
  for edit opening in clinic.openings { opening.room = rename(opening.room) }
  for edit block in clinic.blocks {
    (block.room, block.surgeon) = (rename(block.room), rename(block.surgeon))
  }

  for is_asked in [true, false] {
    for edit case in clinic.visits {
      if is_in_months(case.date, question.through, question.policy.months) != is_asked { continue }
      case.room = rename(case.room)
      if case.surgeon is some(name) { case.surgeon = rename(name) }
    }
  }

  for edit calibration in clinic.calibrations { calibration.room = rename(calibration.room) }
  for edit release in clinic.releases {
    (release.room, release.surgeon) = (rename(release.room), rename(release.surgeon))
  }

  clinic
}

// Spells each name afresh in every record.
fn retyped(edit rng: Rng, question: Question) -> Clinic {
  renamed(question, name => misspelled(edit rng, lookalike(name)))
}

// `typed` has the question's records. This gives each name the first spelling that it has there.
fn as_meant(typed: Clinic, question: Question) -> Clinic {
  var spellings = Deque<Text>(), firsts = Map<Text, Text>()
  _ = renamed(Question { ..question, clinic: typed }, spelling => {
    spellings.push_back(spelling)
    spelling
  })

  renamed(question, name => {
    firsts.get_or_insert(name, spellings.pop_front() else panic("the records are the same"))
  })
}

// A file has no way to count alternate weeks from any date but `from`.
fn question_for_files(seed: u64) -> Question {
  var question = question_to_plan(seed)
  for edit block in question.clinic.blocks {
    if block.when.weeks is :alternate(_) and block.when.first is some(first) {
      block.when.weeks = :alternate(first)
    }
  }

  question
}

// plan.make_plan compares names exactly, so it says what's right without matching any.
fn expect_plan_as_meant(typed: Clinic, meant: Clinic, question: Question) {
  expected = plan.make_plan(meant, question.through, question.policy) catch NoCases(_) { return }
  actual = make_plan(typed, question.through, question.policy)
  expect plan_as_text(actual) == plan_as_text(expected)
  expect actual == expected
  expect analyze(typed, question.through, question.policy) == expected.report
}

test "a name is one surgeon or room however each file types it, and close names aren't" (
  seed: u64,
) {
  question = question_for_files(seed)
  var rng = random.new(seed)
  typed = retyped(edit rng, question)
  expect_plan_as_meant(read_clinic(as_files(typed)), as_meant(typed, question), question)
}

test "a case goes to the surgeon that a caller gives it after reading, however that's typed" (
  seed: u64,
) {
  var question = question_for_files(seed), rng = random.new(seed)
  var typed = retyped(edit rng, question)
  var edited = read_clinic(as_files(typed))
  for at in 0..edited.visits.size {
    if rng.chance(0.7) { continue }
    surgeon: Text? = rng.choice<Text>(["Amin", "Diaz", "Evans"])
    spelling = surgeon.map(name => misspelled(edit rng, lookalike(name)))
    question.clinic.visits[at].surgeon = surgeon
    typed.visits[at].surgeon = spelling
    edited.visits[at].surgeon = spelling
  }

  expect_plan_as_meant(edited, as_meant(typed, question), question)
}

test "names are matched in a clinic that a caller builds, as they are in files" (seed: u64) {
  question = question_to_plan(seed)
  var rng = random.new(seed)
  typed = retyped(edit rng, question)
  expect_plan_as_meant(typed, as_meant(typed, question), question)
}

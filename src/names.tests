// However its names are typed, a clinic gets the plan that it would with one spelling of each.
import laser_blocks { Clinic, NoCases, analyze, make_plan, plan_as_text, read_clinic }
import random { Rng }
import unicode
import ./plan
import ./test_support/csv_files { as_files, files_with }
import ./test_support/model { is_in_months }
import ./test_support/random_clinic { Question, question_to_plan }

// These stand in for the generated clinics' names. They're close, but no two are the same.
table lookalike(name: Str) -> Str {
  "Excimer" => "Klinik 1"
  "YAG"     => "Klinik1"
  "Amin"    => "Dr A Çelik"
  "Bell"    => "DrA Çelik"
  "Cho"     => "Dr A Celik"
  "Diaz"    => "Dr A Çelík"
  else      => "Guest 1"
}

const spaces = " \t\u{a0}\u{1680}\u{2003}\u{2009}\u{202f}\u{205f}\u{3000}"

// A soft hyphen, zero-width characters and direction marks
const marks = "\u{ad}\u{34f}\u{200b}\u{200c}\u{200d}\u{2060}\u{fe0f}\u{feff}\u{61c}\u{200e}\u{200f}\u{202a}\u{202c}\u{2066}"

fn one_of(edit rng: Rng, characters: Str) -> Text {
  "{rng.choice(characters.char_list()) else panic("there's a choice")}"
}

fn misspelled(edit rng: Rng, name: Str) -> Text {
  var typed = ""
  for character in name.chars {
    while typed != "" and rng.chance(0.1) { typed += one_of(edit rng, marks) }
    match character {
      ' ' => {
        typed += one_of(edit rng, spaces)
        while rng.chance(0.3) { typed += one_of(edit rng, spaces + marks) }
      }
      'i' => typed += if rng.chance(0.8) { one_of(edit rng, "iIıİ") } else { "I\u{307}" }
      'í' => typed += if rng.chance(0.5) { one_of(edit rng, "íÍ") } else { "ı\u{301}" }
      'Ç' => typed += if rng.chance(0.5) { one_of(edit rng, "Çç") } else { "C\u{200d}\u{327}" }
      else => typed += one_of(edit rng, "{character}{character.lower_ascii()}")
    }
  }

  typed
}

// Changes every name. It takes them in the order that decides which spelling is printed.
fn renamed(question: Question, rename: fn(Str) -> Text) -> Clinic {
  var clinic = question.clinic
  for edit opening in clinic.openings { opening.room = rename(opening.room) }
  for edit block in clinic.blocks {
    (block.room, block.surgeon) = (rename(block.room), rename(block.surgeon))
  }

  for is_asked in [true, false] {
    for edit visit in clinic.visits {
      if is_in_months(visit.date, question.through, question.policy.months) != is_asked { continue }
      visit.room = rename(visit.room)
      if visit.surgeon is some(name) { visit.surgeon = rename(name) }
    }
  }

  for edit calibration in clinic.calibrations { calibration.room = rename(calibration.room) }
  for edit release in clinic.releases {
    (release.room, release.surgeon) = (rename(release.room), rename(release.surgeon))
  }

  clinic
}

// Spells each name afresh in every record.
fn retyped(edit rng: Rng, question: Question) -> Clinic {
  renamed(question, name => misspelled(edit rng, lookalike(name)))
}

// `typed` has the question's records. This gives each name the first spelling that it has there.
fn as_meant(typed: Clinic, question: Question) -> Clinic {
  var spellings = Deque<Text>(), firsts = Map<Text, Text>()
  _ = renamed(Question { ..question, clinic: typed }, spelling => {
    spellings.push_back(spelling)
    spelling
  })

  renamed(question, name => {
    firsts.get_or_insert(name, spellings.pop_front() else panic("the records are the same"))
  })
}

// A file has no way to count alternate weeks from any date but `from`.
fn question_for_files(seed: u64) -> Question {
  var question = question_to_plan(seed)
  for edit block in question.clinic.blocks {
    if block.when.weeks is :alternate(_) and block.when.first is some(first) {
      block.when.weeks = :alternate(first)
    }
  }

  question
}

// plan.make_plan compares names exactly, so it says what's right without matching any.
fn expect_plan_as_meant(typed: Clinic, meant: Clinic, question: Question) {
  expected = plan.make_plan(meant, question.through, question.policy) catch NoCases(_) { return }
  actual = make_plan(typed, question.through, question.policy)
  expect plan_as_text(actual) == plan_as_text(expected)
  expect actual == expected
  expect analyze(typed, question.through, question.policy) == expected.report
}

test "a name is one surgeon or room however each file types it, and close names aren't" (
  seed: u64,
) {
  question = question_for_files(seed)
  var rng = random.new(seed)
  typed = retyped(edit rng, question)
  expect_plan_as_meant(read_clinic(as_files(typed)), as_meant(typed, question), question)
}

test "a case goes to the surgeon that a caller gives it after reading, however that's typed" (
  seed: u64,
) {
  var question = question_for_files(seed), rng = random.new(seed)
  var typed = retyped(edit rng, question)
  var edited = read_clinic(as_files(typed))
  for at in 0..edited.visits.size {
    if rng.chance(0.7) { continue }
    surgeon: Text? = rng.choice<Text>(["Amin", "Diaz", "Evans"])
    spelling = surgeon.map(name => misspelled(edit rng, lookalike(name)))
    question.clinic.visits[at].surgeon = surgeon
    typed.visits[at].surgeon = spelling
    edited.visits[at].surgeon = spelling
  }

  expect_plan_as_meant(edited, as_meant(typed, question), question)
}

test "names are matched in a clinic that a caller builds, as they are in files" (seed: u64) {
  question = question_to_plan(seed)
  var rng = random.new(seed)
  typed = retyped(edit rng, question)
  expect_plan_as_meant(typed, as_meant(typed, question), question)
}

test "a surgeon's cell that holds only what can't be seen names nobody" {
  mark = each(marks.char_list())
  var files = files_with(rooms: "YAG,Mon,,08:00,12:00,,")
  files.cases += "YAG,2026-10-05,08:00,09:00,{mark} {mark}\n"
  expect read_clinic(files).visits[0].surgeon is none
}

test "in every alphabet, a letter matches its capital and its small form" {
  for code in 0..0x2_0000 {
    letter = "{Char.of(u32(code)) else continue}"
    for other in [unicode.upper(letter), unicode.lower(letter)] {
      if other != letter { expect key_of(other) == key_of(letter) }
    }
  }
}

test "the four forms of i are one letter under any accent, and every other accent counts" {
  for code in 0x300..0x370 {
    accent = "{Char.of(u32(code)) else panic("it's a combining accent")}"
    if marks.contains(accent) { continue }
    for form in "iIıİ".chars {
      expect key_of("{form}{accent}") == key_of("i{accent}")
      expect (key_of("{form}{accent}") == key_of("i")) == (accent == "\u{307}")
    }

    expect key_of("iz{accent}") != key_of("iz")
  }
}

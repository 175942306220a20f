// Generated tests on whole clinics, which random_clinic.tests makes.
import random
import time { Date }
import ./report { Report, analyze }
import ./test_support/helpers { visit }
import ./test_support/model { expect_as_modeled, is_in_months }
import ./test_support/random_clinic { Mistake, Question, make_mistake, random_question }

test "the report matches the model" (seed: u64) {
  Question { clinic, through, policy } = random_question(seed)
  expect_as_modeled(clinic, through, policy)
}

test "after a mistake, a clinic is refused exactly when the model refuses it" (
  seed: u64,
  mistake: Mistake,
  mistake_seed: u64,
) {
  var question = random_question(seed), rng = random.new(mistake_seed)
  make_mistake(edit rng, edit question.clinic, mistake)
  expect_as_modeled(question.clinic, question.through, question.policy)
}

type Outcome = report(Report) | refusal(Text)

fn outcome(question: Question) -> Outcome {
  report = analyze(question.clinic, question.through, question.policy) catch e {
    return :refusal("{e}")
  }

  :report(report)
}

type FewCases = Int where 0 <= it <= 20

// The log is cut down so that it often stops short of the months' ends, or misses them altogether.
test "cases outside the months asked for change neither a report nor a refusal" (
  seed: u64,
  kept: FewCases,
  stray_dates: List<Date>,
) {
  var whole = random_question(seed)
  whole.clinic.visits.truncate(kept)
  (through, months) = (whole.through, whole.policy.months)
  for date in stray_dates.filter(date => not is_in_months(date, through, months)) {
    whole.clinic.visits.insert(0, visit("Evans", "{date}", "08:00-08:10"))
  }

  var inside = copy whole
  inside.clinic.visits.retain(case => is_in_months(case.date, through, months))
  expect outcome(whole) == outcome(inside)
}

// The tests above would still pass if an edit to the generator made its clinics dull.
test "a few seeds reach every kind of block, minute and advice" {
  reports = List.filled_by(8, seed => {
    Question { clinic, through, policy } = random_question(u64(seed))
    analyze(clinic, through, policy)
  })

  entries = reports.flat_map(report => report.blocks)
  expect entries.any(entry => entry.advice is :too_few_sessions)
  expect entries.any(entry => entry.advice is :keep)
  expect entries.any(entry => entry.advice is :drop(_))

  trimmed = entries.filter(entry => entry.advice is :shorten(_, _)).map(entry => entry.block.when)
  expect trimmed.any(when => when.weeks is :all and when.first is not none)
  expect trimmed.any(when => when.weeks is :alternate(_))
  expect trimmed.any(when => when.weeks is :of_month(_))
  expect entries.any(entry => entry.block.when.last is not none)

  blocks = reports[0].blocks.map(entry => entry.block)
  expect blocks.any(a => blocks.any(b => a.surgeon == b.surgeon and a.room != b.room))
  expect blocks.any(a => blocks.any(b => a.surgeon == b.surgeon and a.room == b.room and a != b))

  totals = reports.flat_map(report => report.surgeons.map((_, surgeon) => surgeon.total))
  expect totals.any(use => use.turnover > 0 and use.released > 0 and use.calibration > 0)
  expect reports.any(report => report.rooms.any((_, room) => room.after_hours > 0))
}

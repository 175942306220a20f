// Generated tests of whole plans, through the library's public functions.
import laser_blocks { NoCases, Plan, Policy, analyze, as_text, make_plan, plan_as_text }
import random
import ./test_support/model { expect_plan_as_modeled, is_in_months }
import ./test_support/random_clinic {
  Mistake, Question, make_mistake, question_to_plan, question_with_changeover,
}

// It's none if the months asked for have no case.
fn plan_for(question: Question) -> Plan? {
  make_plan(question.clinic, question.through, question.policy) catch NoCases(_) { return none }
}

test "the plan matches the model" (seed: u64) {
  question = question_to_plan(seed)
  plan = plan_for(question) else return
  expect_plan_as_modeled(plan, question.clinic, question.through, question.policy)
}

test "a plan with a changeover matches the model" (seed: u64) {
  question = question_with_changeover(seed)
  plan = plan_for(question) else return
  expect_plan_as_modeled(plan, question.clinic, question.through, question.policy)
}

test "a plan has the report, or the refusal, that there is without it, whatever its settings" (
  seed: u64,
  mistake: Mistake,
) {
  var question = each(question_to_plan(seed), question_with_changeover(seed))
  var rng = random.new(seed)
  make_mistake(edit rng, edit question.clinic, mistake)
  Question { clinic, through, policy } = question
  with_plan = plan_as_text(make_plan(clinic, through, policy)) catch e { "{e}" }
  without = as_text(analyze(clinic, through, Policy { ..policy, gap: 30, changeover: 0 })) catch e {
    "{e}"
  }

  expect with_plan.cut_text("\nPlan for the next 52 weeks\n").0 == without
}

test "cases outside the months asked for don't change a plan" (seed: u64) {
  whole = question_to_plan(seed)
  var inside = copy whole
  inside.clinic.visits.retain(case => is_in_months(case.date, whole.through, whole.policy.months))
  expect plan_for(whole) == plan_for(inside)
}

// The tests above would still pass if an edit to the generator made its clinics dull.
test "the first seeds have blocks that grow, move, and are stopped in every way" {
  entries = List
    .filled_by(100, seed => question_to_plan(u64(seed)))
    .filter_map(question => plan_for(question))
    .flat_map(plan => plan.blocks)
  changes = entries.filter_map(entry => entry.planned.map(hours => {
    ((hours.start - entry.block.span.start).sign(), (hours.end - entry.block.span.end).sign())
  }))

  for change in [(-1, -1), (-1, 0), (-1, 1), (0, 1), (1, 1)] { expect changes.has(change) }
  expect entries.any(entry => entry.planned is none)
  expect entries.any(entry => entry.coming_dates.is_empty() and entry.needs != entry.kept)
  expect entries.any(entry => entry.stopped_by.is_closed)
  expect entries.any(entry => entry.stopped_by.surgeons.size > 1)
  expect entries.any(entry => entry.stopped_by.surgeons.has(entry.block.surgeon))
}

test "the first seeds have starts and ends that a changeover holds back, in part or wholly" {
  var held_back = Set<Text>()
  for seed in 0..100 {
    var question = question_with_changeover(u64(seed))
    plan = plan_for(question) else continue
    question.policy.changeover = 0
    without = plan_for(question) else panic("it has the same cases")
    for at, entry in plan.blocks {
      expect entry.needs == without.blocks[at].needs
      (some(kept), some(hours), some(most)) =
        (entry.kept, entry.planned, without.blocks[at].planned) else continue
      if hours.start > most.start {
        held_back.add(if hours.start < kept.start { "some start" } else { "start" })
      }

      if hours.end < most.end {
        held_back.add(if hours.end > kept.end { "some end" } else { "end" })
      }
    }
  }

  expect held_back == Set.of(["start", "some start", "end", "some end"])
}

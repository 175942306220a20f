// The next timetable: each block has what its advice leaves, and grows where its lists need it to.
part plan_spec, plan_promises

import time { Date }
import ./clinic { Block, Clinic }
import ./day { RoomDay, Session }
import ./history { History, counts_for_advice }
import ./lists
import ./needs { is_often_reached, kept_hours, needed_hours, step_start }
import ./report { BlockAdvice, Policy, Report, analyze }
import ./span { Minute, Span }
import ./timetable {
  PlannedBlock, Rules, adds_only_free_time, leaves_changeovers, withholds_no_step,
}

pub const weeks_planned = 52

// `blocks` has an item for each of `report.blocks`, in the same order.
pub data Plan { report: Report, blocks: List<PlannedBlock> }

pub fn Plan.minutes_freed(self) -> Int {
  @blocks.sum(entry => (entry.block.span.length() - length(entry.kept)) * entry.coming_dates.size)
}

pub fn Plan.minutes_added(self) -> Int {
  @blocks.sum(entry => (length(entry.planned) - length(entry.kept)) * entry.coming_dates.size)
}

fn length(hours: Span?) -> Int { hours?.length() else 0 }

// Plans the weeks after `through`, from the report on the months that end with it.
pub fn make_plan(clinic: Clinic, through: Date, policy: Policy = Policy {}) -> Plan {
  // Asking for a plan changes neither the report, nor whether there is one.
  claim succeeds == (analyze(clinic, through, policy) returns _)
  claim if succeeds {
    analyze(clinic, through, policy) returns alone and identical(result.report, alone)
  }

  // Just the blocks that get advice are planned, each from its own records.
  claim if succeeds {
    (every advised in result.report.blocks { is_planned(advised.block, result.blocks) })
      and every entry in result.blocks {
        is_from_records(entry, result.report, clinic, through, policy)
      }
  }

  claim if succeeds { adds_only_free_time(result.blocks, clinic) }
  claim if succeeds { leaves_changeovers(result.blocks, policy.changeover) }
  claim if succeeds {
    withholds_no_step(result.blocks, clinic, policy.trims.step, policy.changeover)
  }

  findings = analyze(clinic, through, policy)
  var blocks = List<PlannedBlock>()
  rooms = clinic.rooms()
  for at, room in rooms {
    invariant every entry in blocks {
      any done in rooms[..at] { done.name == entry.block.room }
    }

    invariant every advised in findings.blocks {
      if any done in rooms[..at] { done.name == advised.block.room } {
        is_planned(advised.block, blocks)
      }
    }

    // No block so far is in this room, so none can clash with those that are added.
    prove every entry in blocks { entry.block.room != room.name }
    history = History(room, findings.period, policy, proof_only(clinic))
    blocks.append(plan_room(history, findings, through))
  }

  Plan { report: findings, blocks }
}

// There are fewer if the calendar ends first.
fn dates_after(through: Date) -> List<Date> {
  claim every date: Date { result.has(date) == is_in_coming_year(date, through) }

  first = through.plus_days(1) else return []
  first.through(through.plus_days(7 * weeks_planned) else Date { year: 9999, month: 12, day: 31 })
}

fn plan_room(history: History, findings: Report, through: Date) -> List<PlannedBlock> {
  proved require history.period == findings.period

  claim are_room_entries(result, findings.blocks, history, findings, through)
  claim adds_only_free_time(result, history.clinic)
  claim leaves_changeovers(result, history.policy.changeover)
  claim withholds_no_step(
    result, history.clinic, history.policy.trims.step, history.policy.changeover,
  )

  policy = history.policy
  rules =
    Rules(history.room, dates_after(through), policy.trims.step, policy.changeover, history.clinic)
  var blocks = blocks_before_growth(history, findings, through)
  timetable.share_out(edit blocks, rules)
  blocks
}

// Returns the room's blocks with their needs, each planned for just what its advice leaves.
fn blocks_before_growth(history: History, findings: Report, through: Date) -> List<PlannedBlock> {
  proved require history.period == findings.period

  claim are_room_entries(result, findings.blocks, history, findings, through)
  claim every entry in result { entry.planned == entry.kept }

  reaches_by_day = history.days.map(past => lists.reaches(past.day, history.policy.gap))
  coming = dates_after(through)
  var blocks = List<PlannedBlock>()
  for at, advised in findings.blocks {
    invariant are_room_entries(blocks, findings.blocks[..at], history, findings, through)
    invariant every entry in blocks { entry.planned == entry.kept }

    block = advised.block
    if block.room != history.room.name { continue }
    kept = kept_hours(block.span, advised.advice)
    reaches = reaches_of(block, history, reaches_by_day)
    latest = reaches.last_items(history.policy.trims.lookback)
    blocks.push(PlannedBlock {
      block,
      coming_dates: coming.filter(date => history.room.has_session(block, date)),
      kept,
      needs: kept.map(hours => needed_hours(block.span, hours, latest, history.policy.trims)),
      planned: kept,
    })
  }

  blocks
}

// Returns an item for each of the block's sessions that count, which is none if it had no list.
fn reaches_of(block: Block, history: History, reaches_by_day: [Map<Session, Span>]) -> List<Span?> {
  proved require block.room == history.room.name

  claim if are_daily_reaches(reaches_by_day, history) {
    result == reach_history(history.clinic, history.policy, block, history.period.dates())
  }

  session = block.session()
  history.sessions_that_count(block).map(at => reaches_by_day[at].get(session))
}

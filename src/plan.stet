// The next timetable: each block has what its advice leaves, and grows where its lists need it to.
part plan_spec, plan_promises

import time { Date }
import ./clinic { Block, Clinic, Room }
import ./day { RoomDay, Session }
import ./history { History, counts_for_advice, is_sound_day }
import ./lists
import ./needs { is_often_reached, kept_hours, needed_hours, step_start }
import ./report { BlockAdvice, Policy, Report, analyze }
import ./span { Minute, Span }
import ./timetable { PlannedBlock, adds_only_free_time, leaves_changeovers, withholds_no_step }

pub const weeks_planned = 52

// `blocks` has an item for each of `report.blocks`, in the same order.
pub data Plan { report: Report, blocks: List<PlannedBlock> }

pub fn Plan.minutes_freed(self) -> Int {
  @blocks.sum(entry => (entry.block.span.length() - length(entry.kept)) * entry.coming_dates.size)
}

pub fn Plan.minutes_added(self) -> Int {
  @blocks.sum(entry => (length(entry.planned) - length(entry.kept)) * entry.coming_dates.size)
}

fn length(hours: Span?) -> Int { hours?.length() else 0 }

// Plans the weeks after `through`, from the report on the months that end with it.
pub fn make_plan(clinic: Clinic, through: Date, policy: Policy = Policy {}) -> Plan {
  // Asking for a plan changes neither the report, nor whether there is one.
  claim succeeds == (analyze(clinic, through, policy) returns _)
  claim if succeeds {
    analyze(clinic, through, policy) returns alone and identical(result.report, alone)
  }

  // Just the blocks that get advice are planned, each from its own records.
  claim if succeeds {
    (every advised in result.report.blocks { is_planned(advised.block, result.blocks) })
      and every entry in result.blocks {
        is_from_records(entry, result.report, clinic, through, policy)
      }
  }

  claim if succeeds { adds_only_free_time(result.blocks, clinic) }
  claim if succeeds { leaves_changeovers(result.blocks, policy.changeover) }
  claim if succeeds {
    withholds_no_step(result.blocks, clinic, policy.trims.step, policy.changeover)
  }

  findings = analyze(clinic, through, policy)
  var blocks = List<PlannedBlock>()
  rooms = clinic.rooms()
  for at, room in rooms {
    invariant every entry in blocks {
      any done in rooms[..at] { done.name == entry.block.room }
    }

    invariant every advised in findings.blocks {
      if any done in rooms[..at] { done.name == advised.block.room } {
        is_planned(advised.block, blocks)
      }
    }

    invariant withholds_no_step(blocks, clinic, policy.trims.step, policy.changeover)

    // No block so far is in this room, so none can clash with those that are added.
    prove every entry in blocks { entry.block.room != room.name }
    blocks.append(plan_room(room, findings, through, policy, proof_only(clinic)))
  }

  Plan { report: findings, blocks }
}

// There are fewer if the calendar ends first.
fn dates_after(through: Date) -> List<Date> {
  claim every date: Date { result.has(date) == is_in_coming_year(date, through) }

  first = through.plus_days(1) else return []
  first.through(through.plus_days(7 * weeks_planned) else Date { year: 9999, month: 12, day: 31 })
}

fn plan_room(
  room: Room,
  findings: Report,
  through: Date,
  policy: Policy,
  clinic: ProofOnly<Clinic>,
) -> List<PlannedBlock> {
  proved require room.is_share_of(clinic)

  claim succeeds == every date in findings.period.dates() { is_sound_day(clinic, room.name, date) }
  claim if succeeds {
    every advised in findings.blocks {
      if advised.block.room == room.name { is_planned(advised.block, result) }
    }
  }

  claim if succeeds {
    every entry in result {
      entry.block.room == room.name and is_from_records(entry, findings, clinic, through, policy)
    }
  }

  claim if succeeds { adds_only_free_time(result, clinic) }
  claim if succeeds { leaves_changeovers(result, policy.changeover) }
  claim if succeeds {
    withholds_no_step(result, clinic, policy.trims.step, policy.changeover)
  }

  history = History(room, findings.period, policy, clinic)
  reaches = history.days.map(past => lists.reaches(past.day, policy.gap))
  coming = dates_after(through)
  var blocks = List<PlannedBlock>()
  for at, advised in findings.blocks {
    invariant every done in findings.blocks[..at] {
      if done.block.room == room.name { is_planned(done.block, blocks) }
    }

    invariant every entry in blocks {
      entry.block.room == room.name
        and entry.planned == entry.kept
        and is_from_records(entry, findings, clinic, through, policy)
    }

    block = advised.block
    if block.room != room.name { continue }
    kept = kept_hours(block.span, advised.advice)
    counted = history.sessions_that_count(block).map(index => reaches[index].get(block.session()))
    prove counted == reach_history(clinic, policy, block, findings.period.dates())
    latest = counted.last_items(policy.trims.lookback)
    blocks.push(PlannedBlock {
      block,
      coming_dates: coming.filter(date => room.has_session(block, date)),
      kept,
      needs: kept.map(hours => needed_hours(block.span, hours, latest, policy.trims)),
      planned: kept,
    })
  }

  rules = timetable.Rules(room, coming, policy.trims.step, policy.changeover, clinic)
  timetable.share_out(edit blocks, rules)
  blocks
}

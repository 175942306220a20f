// What must never happen to a surgeon, stated from the clinic's records to the finished plan.
part of plan

// Nobody who turns up in time that they've gained finds the room shut, or another block in it.
pub proof fn added_time_can_be_used(
  clinic: Clinic,
  through: Date,
  policy: Policy,
  date: Date,
  minute: Int,
) {
  require is_in_coming_year(date, through)

  claim if make_plan(clinic, through, policy) returns plan {
    every at, mine in plan.blocks {
      if clinic.takes_place(mine.block.when, date)
          and mine.holds(minute)
          and not mine.block.span.has(minute) {
        (any opening in clinic.openings {
          opening.room == mine.block.room
            and clinic.takes_place(opening.when, date)
            and opening.span.has(minute)
        })
          and every other_at, other in plan.blocks {
            if other_at != at
                and other.block.room == mine.block.room
                and clinic.takes_place(other.block.when, date) {
              not other.holds(minute)
            }
          }
      }
    }
  }

  if make_plan(clinic, through, policy) returns plan {
    prove every mine in plan.blocks {
      mine.coming_dates.has(date) == clinic.takes_place(mine.block.when, date)
    }

    prove every mine in plan.blocks {
      if mine.holds(minute) and not mine.block.span.has(minute) { mine.gains(minute) }
    }

    prove every room: Text {
      if clinic.is_open(room, date, minute) {
        any opening in clinic.openings {
          opening.room == room
            and clinic.takes_place(opening.when, date)
            and opening.span.has(minute)
        }
      }
    }
  }
}

// Staff never have to reset a room in less than the changeover because a block has grown: a
// colleague has none of that many minutes beyond a minute that was gained.
pub proof fn growth_leaves_time_to_change_over(
  clinic: Clinic,
  through: Date,
  policy: Policy,
  date: Date,
  mine: PlannedBlock,
  other: PlannedBlock,
  my_minute: Int,
  their_minute: Int,
) {
  require other.block.surgeon != mine.block.surgeon, other.block.room == mine.block.room
  require is_in_coming_year(date, through)
  require clinic.takes_place(mine.block.when, date), clinic.takes_place(other.block.when, date)
  require mine.holds(my_minute), other.holds(their_minute)

  claim if make_plan(clinic, through, policy) returns plan
      and plan.blocks.has(mine)
      and plan.blocks.has(other) {
    (if mine.block.span.end <= my_minute < their_minute {
      their_minute - my_minute > policy.changeover
    })
      and if their_minute < my_minute < mine.block.span.start {
        my_minute - their_minute > policy.changeover
      }
  }

  if make_plan(clinic, through, policy) returns plan
      and plan.blocks.has(mine)
      and plan.blocks.has(other) {
    prove mine.coming_dates.has(date) and other.coming_dates.has(date)

    // This is what `make_plan` claims of whole edges. The rest brings it down to two minutes.
    prove mine.keeps_clear_of(other, policy.changeover)
    prove mine.is_within_needs()
    prove mine.kept is some(kept)
      and mine.block.span.start <= kept.start
      and kept.end <= mine.block.span.end
    prove every minute: Int { not (mine.gains(minute) and other.holds(minute)) }
    if other.planned is some(theirs) {
      prove not mine.gains(theirs.start) and not mine.gains(theirs.end - 1)
    }
  }
}

// Of its own hours, a block loses exactly what its advice takes.
pub proof fn only_advice_takes_time(clinic: Clinic, through: Date, policy: Policy, minute: Int) {
  claim if make_plan(clinic, through, policy) returns plan {
    every entry in plan.blocks {
      every advised in plan.report.blocks {
        if advised.block == entry.block and entry.block.span.has(minute) {
          entry.holds(minute) != advised.takes_away(minute)
        }
      }
    }
  }
}

// A block gains a minute only if its list reached that minute's step, in the required number of its
// latest sessions that count.
pub proof fn only_reached_time_is_added(
  clinic: Clinic,
  through: Date,
  policy: Policy,
  entry: PlannedBlock,
  minute: Int,
) {
  require entry.holds(minute) and not entry.block.span.has(minute)

  claim if make_plan(clinic, through, policy) returns plan and plan.blocks.has(entry) {
    is_often_reached(
      step_start(minute, entry.block.span, policy.trims.step),
      reach_history(clinic, policy, entry.block, plan.report.period.dates())
        .last_items(policy.trims.lookback),
      policy.trims,
    )
  }
}

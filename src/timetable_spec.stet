// The terms that the claims about a room's timetable use.
part of timetable

pub spec fn PlannedBlock.holds(self, minute: Int) -> Bool {
  @planned is some(hours) and hours.start <= minute < hours.end
}

pub spec fn PlannedBlock.gains(self, minute: Int) -> Bool {
  @holds(minute) and not (@kept is some(hours) and hours.start <= minute < hours.end)
}

// Says whether the block has all that it kept, and no more than it needs.
pub spec fn PlannedBlock.is_within_needs(self) -> Bool {
  kept = @kept else return @needs is none and @planned is none
  @planned is some(hours)
    and @needs is some(needs)
    and needs.start <= hours.start <= kept.start
    and kept.end <= hours.end <= needs.end
}

pub spec fn PlannedBlock.is_grown_from(self, was: PlannedBlock) -> Bool {
  @block == was.block
    and @coming_dates == was.coming_dates
    and @kept == was.kept
    and @needs == was.needs
    and (if was.is_within_needs() { @is_within_needs() })
    and if was.planned is some(before) {
      @planned is some(after) and after.start <= before.start and before.end <= after.end
    }
}

pub spec fn has_only_grown(now: [PlannedBlock], was: [PlannedBlock]) -> Bool {
  now.size == was.size and every at, entry in now { entry.is_grown_from(was[at]) }
}

spec fn PlannedBlock.has_moved_only(self, edge: Edge, was: PlannedBlock) -> Bool {
  match edge {
    :start => @planned?.end == was.planned?.end
    :end => @planned?.start == was.planned?.start
  }
}

pub spec fn is_open(open: OpeningHours, date: Date, minute: Int) -> Bool {
  open.get(date) is some(hours) and any span in hours { span.has(minute) }
}

pub spec fn gains_are_free(blocks: [PlannedBlock], open: OpeningHours) -> Bool {
  every at, entry in blocks {
    every date in entry.coming_dates {
      every minute: Int {
        if entry.gains(minute) {
          is_open(open, date, minute) and every other_at, other in blocks {
            other_at == at or not (other.coming_dates.has(date) and other.holds(minute))
          }
        }
      }
    }
  }
}

// Says whether each edge of this block that has grown toward `other` is a changeover away from it.
pub spec fn PlannedBlock.keeps_clear_of(self, other: PlannedBlock, changeover: Int) -> Bool {
  if @kept is some(kept) and @planned is some(hours) and other.planned is some(theirs) {
    (if kept.end < hours.end <= theirs.start { hours.end + changeover <= theirs.start })
      and if theirs.end <= hours.start < kept.start { theirs.end + changeover <= hours.start }
  }
}

pub spec fn gains_keep_clear(blocks: [PlannedBlock], changeover: Int) -> Bool {
  every entry in blocks {
    every other in blocks {
      if other.block.surgeon != entry.block.surgeon
          and any date in entry.coming_dates { other.coming_dates.has(date) } {
        entry.keeps_clear_of(other, changeover)
      }
    }
  }
}

// Says whether the edge has all the steps that it needs, or can't have the next.
pub spec fn PlannedBlock.is_served(
  self,
  edge: Edge,
  blocks: [PlannedBlock],
  open: OpeningHours,
  step: Step,
  changeover: Minute,
) -> Bool {
  wanted = @next_step(edge, step) else return true
  @coming_dates.size == 0
    or (any date in @coming_dates {
      any minute in wanted.start..wanted.end { not is_open(open, date, minute) }
    })
    or any other in blocks {
      margin = if other.block.surgeon == @block.surgeon { 0 } else { changeover }
      other.planned is some(hours)
        and hours.start < wanted.end + (if edge is :end { margin } else { 0 })
        and wanted.start - (if edge is :start { margin } else { 0 }) < hours.end
        and any date in @coming_dates { other.coming_dates.has(date) }
    }
}

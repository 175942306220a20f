// The terms that the claims about a timetable use, for one room's blocks or for a whole plan's.
part of timetable

pub spec fn PlannedBlock.holds(self, minute: Int) -> Bool {
  @planned is some(hours) and hours.start <= minute < hours.end
}

pub spec fn PlannedBlock.gains(self, minute: Int) -> Bool {
  @holds(minute) and not (@kept is some(hours) and hours.start <= minute < hours.end)
}

// Says whether the block has all that it kept, and no more than it needs.
pub spec fn PlannedBlock.is_within_needs(self) -> Bool {
  kept = @kept else return @needs is none and @planned is none
  @planned is some(hours)
    and @needs is some(needs)
    and needs.start <= hours.start <= kept.start
    and kept.end <= hours.end <= needs.end
}

pub spec fn PlannedBlock.is_grown_from(self, was: PlannedBlock) -> Bool {
  @block == was.block
    and @coming_dates == was.coming_dates
    and @kept == was.kept
    and @needs == was.needs
    and (if was.is_within_needs() { @is_within_needs() })
    and if was.planned is some(before) {
      @planned is some(after) and after.start <= before.start and before.end <= after.end
    }
}

pub spec fn has_only_grown(now: [PlannedBlock], was: [PlannedBlock]) -> Bool {
  now.size == was.size and every at, entry in now { entry.is_grown_from(was[at]) }
}

spec fn PlannedBlock.has_moved_only(self, edge: Edge, was: PlannedBlock) -> Bool {
  match edge {
    :start => @planned?.end == was.planned?.end
    :end => @planned?.start == was.planned?.start
  }
}

spec fn PlannedBlock.occupies(self, room: Str, date: Date, minute: Int) -> Bool {
  @block.room == room and @coming_dates.has(date) and @holds(minute)
}

// Says whether each minute that a block gains is open, and no other block's, on all of its dates.
pub spec fn adds_only_free_time(blocks: [PlannedBlock], clinic: Clinic) -> Bool {
  every at, entry in blocks {
    every date in entry.coming_dates {
      every minute: Int {
        if entry.gains(minute) {
          clinic.is_open(entry.block.room, date, minute) and every other_at, other in blocks {
            other_at == at or not other.occupies(entry.block.room, date, minute)
          }
        }
      }
    }
  }
}

// Says whether two blocks are in one room, and share a coming date.
spec fn are_neighbors(entry: PlannedBlock, other: PlannedBlock) -> Bool {
  other.block.room == entry.block.room
    and any date in entry.coming_dates { other.coming_dates.has(date) }
}

// Only these need a changeover between them.
spec fn are_colleagues(entry: PlannedBlock, other: PlannedBlock) -> Bool {
  other.block.surgeon != entry.block.surgeon and are_neighbors(entry, other)
}

// Says whether each edge of this block that has grown toward `other` is a changeover away from it.
pub spec fn PlannedBlock.keeps_clear_of(self, other: PlannedBlock, changeover: Int) -> Bool {
  if @kept is some(kept) and @planned is some(hours) and other.planned is some(theirs) {
    (if kept.end < hours.end <= theirs.start { hours.end + changeover <= theirs.start })
      and if theirs.end <= hours.start < kept.start { theirs.end + changeover <= hours.start }
  }
}

pub spec fn leaves_changeovers(blocks: [PlannedBlock], changeover: Int) -> Bool {
  every entry in blocks {
    every other in blocks {
      if are_colleagues(entry, other) { entry.keeps_clear_of(other, changeover) }
    }
  }
}

// Says whether any minute from `start` to `end` is closed, on one of the block's dates.
spec fn is_closed(start: Int, end: Int, entry: PlannedBlock, clinic: Clinic) -> Bool {
  any date in entry.coming_dates {
    any minute in start..end { not clinic.is_open(entry.block.room, date, minute) }
  }
}

spec fn PlannedBlock.holds_any(self, start: Int, end: Int) -> Bool {
  @planned is some(hours) and hours.start < end and start < hours.end
}

// Says whether the edge has all the steps that it needs, or its next is closed, taken or too close
// to a colleague. No other spec function says why a step may be refused.
pub spec fn PlannedBlock.is_served(
  self,
  edge: Edge,
  blocks: [PlannedBlock],
  clinic: Clinic,
  step: Int,
  changeover: Int,
) -> Bool {
  hours = @planned else return true
  needs = @needs else return true
  start = if edge is :start { hours.start - step } else { hours.end }
  end = start + step
  is_needed = if edge is :start { needs.start <= start } else { end <= needs.end }
  if @coming_dates.size == 0 or not is_needed { return true }

  is_taken = any other in blocks { are_neighbors(self, other) and other.holds_any(start, end) }
  is_too_close = any other in blocks {
    are_colleagues(self, other) and match edge {
      :start => other.holds_any(start - changeover, end)
      :end => other.holds_any(start, end + changeover)
    }
  }

  is_closed(start, end, self, clinic) or is_taken or is_too_close
}

pub spec fn withholds_no_step(
  blocks: [PlannedBlock],
  clinic: Clinic,
  step: Int,
  changeover: Int,
) -> Bool {
  every entry in blocks {
    entry.is_served(:start, blocks, clinic, step, changeover)
      and entry.is_served(:end, blocks, clinic, step, changeover)
  }
}

// The rest apply the terms above to one room's rules.
pub spec fn Rules.have_hours(self, room: Str, dates: [Date]) -> Bool {
  every date in dates {
    @opening_hours.get(date) is some(hours) and hours == @clinic.hours_on(room, date)
  }
}

pub spec fn Rules.apply_to(self, blocks: [PlannedBlock]) -> Bool {
  every entry in blocks {
    entry.block.room == blocks[0].block.room and @have_hours(entry.block.room, entry.coming_dates)
  }
}

pub spec fn Rules.are_kept_by(self, blocks: [PlannedBlock]) -> Bool {
  adds_only_free_time(blocks, @clinic) and leaves_changeovers(blocks, @changeover)
}

spec fn Rules.have_served(self, entry: PlannedBlock, edge: Edge, blocks: [PlannedBlock]) -> Bool {
  entry.is_served(edge, blocks, @clinic, @step, @changeover)
}

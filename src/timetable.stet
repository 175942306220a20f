// Shares out a room's free time among the blocks that need it.
part timetable_spec

import time { Date }
import ./clinic { Block, Clinic, Room }
import ./names
import ./span { Minute, Span, covers }
import ./trims { Step }

// What's in the way of the step that was refused at either edge of a block.
pub data Obstacles {
  is_closed: Bool = false,
  surgeons: List<Text> = [],  // in order of name
}

// A block that's dropped has none of the three spans.
pub data PlannedBlock {
  block: Block,
  coming_dates: List<Date>,
  kept: Span?,  // the hours that its advice leaves
  needs: Span?,
  planned: Span?,
  stopped_by: Obstacles = Obstacles {},
}

// What all of a room's blocks have to keep to as they grow.
pub data Rules {
  opening_hours: Map<Date, List<Span>>,  // on each of the dates that are being planned
  step: Step,
  changeover: Minute,
  clinic: ProofOnly<Clinic>,  // where the hours came from
}

pub fn Rules.new(
  room: Room,
  dates: [Date],
  step: Step,
  changeover: Minute,
  clinic: ProofOnly<Clinic>,
) -> Rules {
  proved require room.is_share_of(clinic)

  claim result.step == step and result.changeover == changeover and result.clinic == clinic
  claim result.have_hours(room.name, dates)

  Rules { opening_hours: Map.of(dates, date => (date, room.hours(date))), step, changeover, clinic }
}

type Edge = start | end

// `blocks` are the room's, in the order of their rows, and so far have just the hours they kept.
pub fn share_out(edit blocks: [PlannedBlock], rules: Rules) {
  proved require rules.apply_to(blocks)
  proved require every entry in blocks { entry.planned == entry.kept and entry.is_within_needs() }

  claim has_only_grown(blocks, old blocks) and rules.are_kept_by(blocks)
  claim withholds_no_step(blocks, rules.clinic, rules.step, rules.changeover)

  serve_all(edit blocks, :end, rules)
  serve_all(edit blocks, :start, rules)
  for at in 0..blocks.size { blocks[at].stopped_by = blocks[at].obstacles(blocks, rules) }
}

fn serve_all(edit blocks: [PlannedBlock], edge: Edge, rules: Rules) {
  proved require rules.apply_to(blocks) and rules.are_kept_by(blocks)

  claim has_only_grown(blocks, old blocks) and rules.are_kept_by(blocks)
  claim every at, entry in blocks {
    entry.has_moved_only(edge, (old blocks)[at]) and rules.have_served(entry, edge, blocks)
  }

  for at in 0..blocks.size {
    invariant every done in 0..at { rules.have_served(blocks[done], edge, blocks) }

    serve(edit blocks, at, edge, rules)
  }
}

fn serve(edit blocks: [PlannedBlock], at: Int, edge: Edge, rules: Rules) {
  require 0 <= at < blocks.size
  proved require rules.apply_to(blocks) and rules.are_kept_by(blocks)

  claim has_only_grown(blocks, old blocks) and rules.are_kept_by(blocks)
  claim every other in 0..blocks.size { other == at or blocks[other] == (old blocks)[other] }
  claim blocks[at].has_moved_only(edge, (old blocks)[at])
    and rules.have_served(blocks[at], edge, blocks)

  if blocks[at].coming_dates.is_empty() { return }
  while blocks[at].planned is some(hours)
      and blocks[at].next_step(edge, rules.step) is some(wanted) {
    invariant has_only_grown(blocks, old blocks) and rules.are_kept_by(blocks)
    invariant every other in 0..blocks.size { other == at or blocks[other] == (old blocks)[other] }
    invariant blocks[at].has_moved_only(edge, (old blocks)[at])

    entry = blocks[at]
    if entry.is_ever_closed(wanted, rules)
        or blocks.any(other => entry.is_stopped_by(other, wanted, edge, rules)) {
      return
    }

    blocks[at].planned = Span {
      start: min(hours.start, wanted.start),
      end: max(hours.end, wanted.end),
    }
  }
}

// Returns the first step at this edge that the block needs and doesn't have.
fn PlannedBlock.next_step(self, edge: Edge, step: Step) -> Span? {
  (hours, needs) = (try @planned, try @needs)
  match edge {
    :start if needs.start <= hours.start - step => Span {
      start: hours.start - step,
      end: hours.start,
    }
    :end if hours.end + step <= needs.end => Span { start: hours.end, end: hours.end + step }
    :start | :end => none
  }
}

// Says whether any of `wanted` is outside opening hours on one of the block's coming dates.
fn PlannedBlock.is_ever_closed(self, wanted: Span, rules: Rules) -> Bool {
  claim if rules.have_hours(@block.room, @coming_dates) {
    result == is_closed(wanted.start, wanted.end, self, rules.clinic)
  }

  for date in @coming_dates {
    hours = rules.opening_hours[date]
    for minute in wanted.start..wanted.end {
      if not covers(hours, minute) { return true }
    }
  }

  false
}

// Says whether, on one of this block's coming dates, `other` has any of `wanted`, or is another
// surgeon's and lies less than a changeover beyond it.
fn PlannedBlock.is_stopped_by(
  self,
  other: PlannedBlock,
  wanted: Span,
  edge: Edge,
  rules: Rules,
) -> Bool {
  hours = other.planned else return false
  minutes_left = match edge {
    :start => wanted.start - hours.end
    :end => hours.start - wanted.end
  }

  is_too_close = 0 <= minutes_left < rules.changeover and other.block.surgeon != @block.surgeon
  (hours.overlap(wanted) > 0 or is_too_close)
    and @coming_dates.any(date => other.coming_dates.has(date))
}

// Once every edge has been served, a next step is one that was refused.
fn PlannedBlock.obstacles(self, blocks: [PlannedBlock], rules: Rules) -> Obstacles {
  refused = Edge.all.filter_map(edge => @next_step(edge, rules.step).map(wanted => (edge, wanted)))
  in_the_way = blocks.filter(other => {
    refused.any(((edge, wanted)) => @is_stopped_by(other, wanted, edge, rules))
  })

  surgeons = Set.of(in_the_way.map(other => other.block.surgeon))
  Obstacles {
    is_closed: refused.any(((_, wanted)) => @is_ever_closed(wanted, rules)),
    surgeons: surgeons.keys().sorted_by(name => names.sort_key(name)),
  }
}

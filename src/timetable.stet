// Shares out a room's free time among the blocks that need it.
import time { Date }
import unicode
import ./clinic { Block }
import ./span { Span, covers }
import ./trims { Step }

// What's in the way of the step that was refused at either edge of a block.
pub data Obstacles {
  is_closed: Bool = false,
  surgeons: List<Text> = [],  // in order of name
}

// A block that's dropped has none of the three spans.
pub data PlannedBlock {
  block: Block,
  coming_dates: List<Date>,
  kept: Span?,  // the hours that its advice leaves
  needs: Span?,
  planned: Span?,
  stopped_by: Obstacles = Obstacles {},
}

// A room's hours on each of the dates that are being planned.
pub type OpeningHours = Map<Date, List<Span>>

type Edge = start | end

// `blocks` are the room's, in the order of their rows, and so far have just the hours they kept.
pub fn share_out(edit blocks: [PlannedBlock], open: OpeningHours, step: Step) {
  for at in 0..blocks.size { serve(edit blocks, at, :end, open, step) }
  for at in 0..blocks.size { serve(edit blocks, at, :start, open, step) }
  for at in 0..blocks.size {
    blocks[at].stopped_by = blocks[at].obstacles(blocks, open, step)
  }
}

fn serve(edit blocks: [PlannedBlock], at: Int, edge: Edge, open: OpeningHours, step: Step) {
  require 0 <= at < blocks.size

  if blocks[at].coming_dates.is_empty() { return }
  while blocks[at].planned is some(hours) and blocks[at].next_step(edge, step) is some(wanted) {
    entry = blocks[at]
    if entry.is_ever_closed(wanted, open) or blocks.any(other => entry.meets(wanted, other)) {
      return
    }

    blocks[at].planned = Span {
      start: min(hours.start, wanted.start),
      end: max(hours.end, wanted.end),
    }
  }
}

// Returns the first step at this edge that the block needs and doesn't have.
fn PlannedBlock.next_step(self, edge: Edge, step: Step) -> Span? {
  (hours, needs) = (try @planned, try @needs)
  match edge {
    :start if needs.start <= hours.start - step => Span {
      start: hours.start - step,
      end: hours.start,
    }
    :end if hours.end + step <= needs.end => Span { start: hours.end, end: hours.end + step }
    :start | :end => none
  }
}

// Says whether any of `wanted` is outside opening hours on one of the block's coming dates.
fn PlannedBlock.is_ever_closed(self, wanted: Span, open: OpeningHours) -> Bool {
  for date in @coming_dates {
    hours = open[date]
    for minute in wanted.start..wanted.end {
      if not covers(hours, minute) { return true }
    }
  }

  false
}

// Says whether any of `wanted` is planned for `other` on one of this block's coming dates.
fn PlannedBlock.meets(self, wanted: Span, other: PlannedBlock) -> Bool {
  other.planned is some(hours)
    and hours.overlap(wanted) > 0
    and @coming_dates.any(date => other.coming_dates.has(date))
}

// Once every edge has been served, a next step is one that was refused.
fn PlannedBlock.obstacles(
  self,
  blocks: [PlannedBlock],
  open: OpeningHours,
  step: Step,
) -> Obstacles {
  refused = Edge.all.filter_map(edge => @next_step(edge, step))
  in_the_way = blocks.filter(other => refused.any(wanted => @meets(wanted, other)))
  surgeons = Set.of(in_the_way.map(other => other.block.surgeon))
  Obstacles {
    is_closed: refused.any(wanted => @is_ever_closed(wanted, open)),
    surgeons: surgeons.keys().sorted_by(name => unicode.name_key(name)),
  }
}

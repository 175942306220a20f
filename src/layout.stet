// Lays out a report, or a report and its plan, as plain text.
import unicode { Align }
import ./block_use { BlockUse }
import ./clinic { Block }
import ./names
import ./plan { Plan, weeks_planned }
import ./report { BlockAdvice, Report }
import ./span { Span }
import ./timetable { Obstacles }

pub fn as_text(report: Report) -> Text {
  heading = "Laser room block use, {report.period.first} to {report.period.last}\n"
  [
    heading,
    scores(report),
    surgeon_minutes(report),
    room_minutes(report),
    recommendations(report),
  ].join("\n")
}

fn scores(report: Report) -> Text {
  months = report.period.first.year_month().through(report.period.last.year_month())
  var rows: List<List<Text>> = [["Surgeon"] + months.map(month => "{month}") + ["Overall"]]
  for name in surgeon_names(report) {
    surgeon = report.surgeons[name]
    by_month = months.map(month => score(surgeon.months.get(month) else BlockUse {}))
    rows.push([name] + by_month + [score(surgeon.total)])
  }

  number_table("Scores", rows)
}

fn score(use: BlockUse) -> Text {
  if use.score() is some(percent) { "{percent}%" } else { "-" }
}

fn surgeon_minutes(report: Report) -> Text {
  var rows: List<List<Text>> = [
    ["Surgeon", "Allocated", "Used", "Turnover", "Unused", "Released", "Calibration", "Spillover"],
  ]
  for name in surgeon_names(report) {
    surgeon = report.surgeons[name]
    use = surgeon.total
    rows.push(number_row(name, [
      use.allocated(),
      use.used,
      use.turnover,
      use.unused,
      use.released,
      use.calibration,
      surgeon.spillover,
    ]))
  }

  number_table("Surgeons' minutes", rows)
}

fn room_minutes(report: Report) -> Text {
  var rows: List<List<Text>> = [
    ["Room", "Open", "In block", "Spillover", "Turnover", "Idle", "(Calibration)", "After hours"],
  ]
  for name, use in report.rooms {
    rows.push(number_row(name, [
      use.open,
      use.in_block,
      use.spillover,
      use.turnover,
      use.idle,
      use.calibration,
      use.after_hours,
    ]))
  }

  number_table("Rooms' minutes (calibration is part of idle)", rows)
}

fn recommendations(report: Report) -> Text {
  entries = report.blocks.map(entry => BlockRow { block: entry.block, cells: [advice(entry)] })
  block_table("Recommendations", ["Advice"], entries)
}

// `cells` follow the three that say which block it is.
data BlockRow { block: Block, cells: List<Text> }

fn block_table(title: Str, headings: [Text], entries: [BlockRow]) -> Text {
  var copies = Map<Text, Int>()
  for entry in entries { copies.increment(as_printed(label(entry.block))) }

  var rows: List<List<Text>> = [["Surgeon", "Room", "Block"] + headings]
  for entry in entries.sorted_by(entry => names.sort_key(entry.block.surgeon)) {
    var cells = label(entry.block)
    if copies[as_printed(cells)] > 1 and entry.block.when.first is some(first) {
      cells[2] += " from {first}"
    }

    rows.push(cells + entry.cells)
  }

  "{title}\n{unicode.format_table(rows, [])}"
}

fn label(block: Block) -> List<Text> { [block.surgeon, block.room, "{block.when} {block.span}"] }

// Different names can print alike, since a table leaves out or replaces some characters.
fn as_printed(cells: [Text]) -> Text { unicode.format_table(cells.map(cell => [cell]), []) }

fn advice(entry: BlockAdvice) -> Text {
  looked_at = entry.sessions_looked_at
  match entry.advice {
    :too_few_sessions => "too few sessions to judge ({looked_at})"
    :keep => "keep"
    :shorten(kept, empty_in) => "shorten to {kept} (empty in {empty_in} of {looked_at})"
    :drop(empty_in) => "drop (wholly empty in {empty_in} of {looked_at})"
  }
}

// The report comes first.
pub fn plan_as_text(plan: Plan) -> Text {
  entries = plan.blocks.map(entry => BlockRow {
    block: entry.block,
    cells: [hours(entry.needs), hours(entry.planned), stopped_by(entry.stopped_by)],
  })

  title = "Plan for the next {weeks_planned} weeks"
  planned = block_table(title, ["Needs", "Planned", "Stopped by"], entries)
  (freed, added) = (plan.minutes_freed().with_commas(), plan.minutes_added().with_commas())
  "{as_text(plan.report)}\n{planned}Minutes freed: {freed}. Minutes added: {added}.\n"
}

fn hours(span: Span?) -> Text {
  if span is some(held) { "{held}" } else { "none" }
}

fn stopped_by(obstacles: Obstacles) -> Text {
  closed: List<Text> = if obstacles.is_closed { ["closed"] } else { [] }
  (closed + obstacles.surgeons).join(", ")
}

fn surgeon_names(report: Report) -> List<Text> {
  report.surgeons.keys().sorted_by(name => names.sort_key(name))
}

fn number_row(name: Text, numbers: [Int]) -> List<Text> {
  [name] + numbers.map(number => number.with_commas())
}

// The first row is the header, and the first column holds names.
fn number_table(title: Str, rows: [List<Text>]) -> Text {
  alignments =
    List.filled_by(rows[0].size, column => if column == 0 { Align.left } else { Align.right })
  "{title}\n{unicode.format_table(rows, alignments)}"
}

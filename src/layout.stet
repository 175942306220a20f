// Lays a report out as plain text.
import unicode { Align }
import ./block_use { BlockUse }
import ./clinic { Block }
import ./report { BlockAdvice, Report }

pub fn as_text(report: Report) -> Text {
  heading = "Laser room block use, {report.period.first} to {report.period.last}\n"
  [
    heading,
    scores(report),
    surgeon_minutes(report),
    room_minutes(report),
    recommendations(report),
  ].join("\n")
}

fn scores(report: Report) -> Text {
  months = report.period.first.year_month().through(report.period.last.year_month())
  var rows: List<List<Text>> = [["Surgeon"] + months.map(month => "{month}") + ["Overall"]]
  for name in surgeon_names(report) {
    surgeon = report.surgeons[name]
    by_month = months.map(month => score(surgeon.months.get(month) else BlockUse {}))
    rows.push([name] + by_month + [score(surgeon.total)])
  }

  number_table("Scores", rows)
}

fn score(use: BlockUse) -> Text {
  if use.score() is some(percent) { "{percent}%" } else { "-" }
}

fn surgeon_minutes(report: Report) -> Text {
  var rows: List<List<Text>> = [
    ["Surgeon", "Allocated", "Used", "Turnover", "Unused", "Released", "Calibration", "Spillover"],
  ]
  for name in surgeon_names(report) {
    surgeon = report.surgeons[name]
    use = surgeon.total
    rows.push(number_row(name, [
      use.allocated(),
      use.used,
      use.turnover,
      use.unused,
      use.released,
      use.calibration,
      surgeon.spillover,
    ]))
  }

  number_table("Surgeons' minutes", rows)
}

fn room_minutes(report: Report) -> Text {
  var rows: List<List<Text>> = [
    ["Room", "Open", "In block", "Spillover", "Turnover", "Idle", "(Calibration)", "After hours"],
  ]
  for name, use in report.rooms {
    rows.push(number_row(name, [
      use.open,
      use.in_block,
      use.spillover,
      use.turnover,
      use.idle,
      use.calibration,
      use.after_hours,
    ]))
  }

  number_table("Rooms' minutes (calibration is part of idle)", rows)
}

fn recommendations(report: Report) -> Text {
  var copies = Map<Text, Int>()
  for entry in report.blocks { copies.increment(as_printed(label(entry.block))) }

  var rows: List<List<Text>> = [["Surgeon", "Room", "Block", "Advice"]]
  for entry in report.blocks.sorted_by(entry => unicode.name_key(entry.block.surgeon)) {
    var cells = label(entry.block)
    if copies[as_printed(cells)] > 1 and entry.block.when.first is some(first) {
      cells[2] += " from {first}"
    }

    rows.push(cells + [advice(entry)])
  }

  "Recommendations\n{unicode.format_table(rows, [])}"
}

fn label(block: Block) -> List<Text> { [block.surgeon, block.room, "{block.when} {block.span}"] }

// Different names can print alike, since a table leaves out or replaces some characters.
fn as_printed(cells: [Text]) -> Text { unicode.format_table(cells.map(cell => [cell]), []) }

fn advice(entry: BlockAdvice) -> Text {
  looked_at = entry.sessions_looked_at
  match entry.advice {
    :too_few_sessions => "too few sessions to judge ({looked_at})"
    :keep => "keep"
    :shorten(kept, empty_in) => "shorten to {kept} (empty in {empty_in} of {looked_at})"
    :drop(empty_in) => "drop (wholly empty in {empty_in} of {looked_at})"
  }
}

fn surgeon_names(report: Report) -> List<Text> {
  report.surgeons.keys().sorted_by(name => unicode.name_key(name))
}

fn number_row(name: Text, numbers: [Int]) -> List<Text> {
  [name] + numbers.map(number => number.with_commas())
}

// The first row is the header, and the first column holds names.
fn number_table(title: Str, rows: [List<Text>]) -> Text {
  alignments =
    List.filled_by(rows[0].size, column => if column == 0 { Align.left } else { Align.right })
  "{title}\n{unicode.format_table(rows, alignments)}"
}

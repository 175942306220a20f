import time { Date }
import ./clinic { Block }
import ./records { read_clinic }
import ./report { Period, analyze }
import ./test_support/csv_files { files_with }
import ./test_support/helpers { during, monday_clinic, on }

const yag_mornings = "YAG,Mon,,08:00,12:00,,"

test "two alternate-week blocks with the same hours each show their from date, as given" {
  var files = files_with(rooms: yag_mornings)
  files.blocks += "Amin,YAG,Mon,alternate,08:00,12:00,2026-10-12,\n"
  files.blocks += "Amin,YAG,Mon,alternate,08:00,12:00,2026-10-01,\n"
  for day in ["10-05", "10-19", "11-02", "11-16", "11-30", "12-14", "12-28"] {
    files.cases += "YAG,2026-{day},08:00,11:50,Amin\n"
  }

  expected = """
    Laser room block use, 2026-10-05 to 2026-12-28

    Scores
    Surgeon  2026-10  2026-11  2026-12  Overall
    Amin       47.9%    57.5%    47.9%    51.6%

    Surgeons' minutes
    Surgeon  Allocated   Used  Turnover  Unused  Released  Calibration  Spillover
    Amin         3,120  1,610         0   1,510         0            0          0

    Rooms' minutes (calibration is part of idle)
    Room   Open  In block  Spillover  Turnover   Idle  (Calibration)  After hours
    YAG   3,120     1,610          0         0  1,510              0            0

    Recommendations
    Surgeon  Room  Block                                        Advice
    Amin     YAG   Mon (alternate) 08:00-12:00 from 2026-10-12  drop (wholly empty in 6 of 6)
    Amin     YAG   Mon (alternate) 08:00-12:00 from 2026-10-01  keep
    """
  expect as_text(analyze(read_clinic(files), on("2026-12-31"))) == expected + "\n"
}

test "no date is added for a blank from, an ended block, or another surgeon's or room's" {
  var files = files_with(rooms: "YAG,Mon,,08:00,16:00,,\nExcimer,Mon,,08:00,16:00,,")
  files.blocks += """
    Amin,Excimer,Mon,,08:00,12:00,2026-10-05,
    Amin,YAG,Mon,,08:00,12:00,,2027-01-31
    Amin,YAG,Mon,,08:00,12:00,2027-03-01,
    Bell,YAG,Mon,alternate,13:00,16:00,2026-10-05,
    Cho,YAG,Mon,alternate,13:00,16:00,2026-10-12,
    Bell,YAG,Mon,alternate,13:00,16:00,2026-01-05,2026-09-30
    """
  for date in ["2026-10-05", "2026-10-12"] {
    files.cases += "YAG,{date},08:00,11:50,Amin\nYAG,{date},13:00,15:00,\n"
  }

  expected = """
    Laser room block use, 2026-10-05 to 2026-10-12

    Scores
    Surgeon  2026-10  Overall
    Amin       47.9%    47.9%
    Bell       66.6%    66.6%
    Cho        66.6%    66.6%

    Surgeons' minutes
    Surgeon  Allocated  Used  Turnover  Unused  Released  Calibration  Spillover
    Amin           960   460         0     500         0            0          0
    Bell           180   120         0      60         0            0          0
    Cho            180   120         0      60         0            0          0

    Rooms' minutes (calibration is part of idle)
    Room     Open  In block  Spillover  Turnover  Idle  (Calibration)  After hours
    YAG       960       700          0         0   260              0            0
    Excimer   960         0          0         0   960              0            0

    Recommendations
    Surgeon  Room     Block                            Advice
    Amin     YAG      Mon 08:00-12:00                  too few sessions to judge (2)
    Amin     YAG      Mon 08:00-12:00 from 2027-03-01  too few sessions to judge (0)
    Amin     Excimer  Mon 08:00-12:00                  too few sessions to judge (2)
    Bell     YAG      Mon (alternate) 13:00-16:00      too few sessions to judge (1)
    Cho      YAG      Mon (alternate) 13:00-16:00      too few sessions to judge (1)
    """
  expect as_text(analyze(read_clinic(files), on("2026-12-31"))) == expected + "\n"
}

// The ways in which one block can differ from another. Only some of them show in print.
type Difference =
  | surgeon
  | room
  | weekday
  | hours
  | monthly
  | alternate(Date)
  | until(Date)
  | mark_in_surgeon
  | mark_in_room

fn varied_block(first: Date?, difference: Difference?) -> Block {
  var block = monday_clinic().blocks[0]
  block.when.first = first
  match difference else return block {
    :surgeon => block.surgeon = "Bell"
    :room => block.room = "YAG"
    :weekday => block.when.weekday = :friday
    :hours => block.span = during("08:00-11:00")
    :monthly => block.when.weeks = :of_month([:last])
    :alternate(anchor) => block.when.weeks = :alternate(anchor)
    :until(last) => block.when.last = last
    :mark_in_surgeon => block.surgeon = "Am\u{200e}in"
    :mark_in_room => block.room = "Ex\u{200f}cimer"
  }

  block
}

// Returns the surgeon, room and block that are printed for each of these, with single spaces.
fn printed_labels(blocks: [Block]) -> List<Text> {
  // Each row's count of sessions says which block it's for.
  entries = List.filled_by(blocks.size, at => BlockAdvice {
    block: blocks[at],
    advice: :too_few_sessions,
    sessions_looked_at: at,
  })

  day = on("2026-10-05")
  printed = as_text(Report { period: Period { first: day, last: day }, blocks: entries })
  List.filled_by(blocks.size, at => {
    ending = "too few sessions to judge ({at})"
    [label] = printed.lines().filter_map(line => line.strip_suffix(ending))
      else panic("a block has one row")
    label.words().list().join(" ")
  })
}

test "blocks with different from dates never print alike, and only rows that would get a date" (
  drawn: List<(Date?, Difference?)>,
) {
  blocks = drawn.map(((first, difference)) => varied_block(first, difference))
  together = printed_labels(blocks)
  alone = blocks.map(block => printed_labels([block])[0])
  for at, block in blocks {
    for earlier in 0..at {
      if blocks[earlier].when.first != block.when.first { expect together[earlier] != together[at] }
    }

    if block.when.first is some(first) and alone.count(label => label == alone[at]) > 1 {
      expect together[at] == "{alone[at]} from {first}"
    } else {
      expect together[at] == alone[at]
    }
  }
}

test "a surgeon's advice is in the order that the rooms are first listed, and then of its rows" {
  var files = files_with(rooms: yag_mornings)
  files.rooms += "Excimer,Mon,,08:00,12:00,,\nYAG,Tue,,08:00,12:00,,\n"
  files.blocks += """
    Amin,Excimer,Mon,,08:00,12:00,,
    Amin,YAG,Tue,,08:00,12:00,,
    Amin,YAG,Mon,,08:00,12:00,,
    """
  files.cases += "YAG,2026-10-05,08:00,11:50,Amin\n"
  expected = """
    Amin     YAG      Tue 08:00-12:00  too few sessions to judge (0)
    Amin     YAG      Mon 08:00-12:00  too few sessions to judge (1)
    Amin     Excimer  Mon 08:00-12:00  too few sessions to judge (1)
    """
  expect as_text(analyze(read_clinic(files), on("2026-12-31"))).ends_with(expected + "\n")
}

test "the plan's rows are ordered and told apart as the advice's are" {
  var files = files_with(rooms: yag_mornings)
  files.rooms += "Excimer,Mon,,08:00,12:00,,\n"
  files.blocks += """
    Bell,YAG,Mon,,11:00,12:00,,
    Amin,Excimer,Mon,,08:00,10:00,,
    Amin,YAG,Mon,,08:00,10:00,2027-03-01,
    Amin,YAG,Mon,,08:00,10:00,,2027-01-31
    """
  files.cases += "YAG,2026-10-05,08:00,11:50,Amin\n"
  expected = """
    Surgeon  Room     Block                            Needs        Planned      Stopped by
    Amin     YAG      Mon 08:00-10:00 from 2027-03-01  08:00-10:00  08:00-10:00
    Amin     YAG      Mon 08:00-10:00                  08:00-10:00  08:00-10:00
    Amin     Excimer  Mon 08:00-10:00                  08:00-10:00  08:00-10:00
    Bell     YAG      Mon 11:00-12:00                  11:00-12:00  11:00-12:00
    Minutes freed: 0. Minutes added: 0.
    """
  printed = plan_as_text(plan.make_plan(read_clinic(files), on("2026-12-31")))
  expect printed.ends_with(expected + "\n")
}

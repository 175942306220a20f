// Reads a clinic's records from the text of its CSV files. README.md lists their columns.
import ./clinic { Block, Calibration, Clinic, Opening, Release, Visit }
import ./respelling
import ./sheet { read_rows }
import ./span { whole_day }

pub data Files {
  rooms: Text,
  blocks: Text,
  holidays: Text,
  cases: Text,
  calibrations: Text,
  releases: Text,
}

pub fn read_clinic(files: Files) -> Clinic {
  opening_columns = ["room", "weekday", "weeks", "start", "end", "from", "until"]
  openings = read_rows("rooms.csv", files.rooms, opening_columns, row => Opening {
    room: row.name("room"),
    when: row.recurrence(),
    span: row.span("start", "end"),
  })

  block_columns = ["surgeon", "room", "weekday", "weeks", "start", "end", "from", "until"]
  blocks = read_rows("blocks.csv", files.blocks, block_columns, row => Block {
    surgeon: row.name("surgeon"),
    room: row.name("room"),
    when: row.recurrence(),
    span: row.span("start", "end"),
  })

  holidays = read_rows("holidays.csv", files.holidays, ["date"], row => row.date("date"))

  visits = read_rows(
    "cases.csv",
    files.cases,
    ["room", "date", "entry", "exit"],
    row => Visit {
      room: row.name("room"),
      date: row.date("date"),
      span: row.span("entry", "exit"),
      surgeon: if row.is_blank("surgeon") { none } else { row.name("surgeon") },
    },
    optional: ["surgeon"],
  )

  calibration_columns = ["room", "date", "start", "end"]
  calibrations = read_rows(
    "calibrations.csv",
    files.calibrations,
    calibration_columns,
    row => Calibration {
      room: row.name("room"),
      date: row.date("date"),
      span: row.span("start", "end"),
    },
  )

  release_columns = ["surgeon", "room", "date", "start", "end", "notified"]
  releases = read_rows("releases.csv", files.releases, release_columns, row => Release {
    surgeon: row.name("surgeon"),
    room: row.name("room"),
    date: row.date("date"),
    span: if row.is_blank("start") and row.is_blank("end") {
      whole_day
    } else {
      row.span("start", "end")
    },
    notified: row.date("notified"),
  })

  respelling.after_reading(Clinic { openings, blocks, holidays, visits, calibrations, releases })
}

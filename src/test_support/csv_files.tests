// Makes the CSV files that a manager would supply, from rows or from a whole clinic.
import ../clinic { Clinic }
import ../records { Files, read_clinic }
import ../recurrence { Recurrence }
import ../span { Span }

pub const headers = Files {
  rooms: "room,weekday,weeks,start,end,from,until\n",
  blocks: "surgeon,room,weekday,weeks,start,end,from,until\n",
  holidays: "date\n",
  cases: "room,date,entry,exit,surgeon\n",
  calibrations: "room,date,start,end\n",
  releases: "surgeon,room,date,start,end,notified\n",
}

// The row of rooms.csv that most of the owner's examples have.
pub const room_x = "X,Mon,,08:00,18:00,,"

// Puts each file's rows under its header. Every line is ended, so that a test can add more.
pub fn files_with(
  rooms: Str = "",
  blocks: Str = "",
  holidays: Str = "",
  cases: Str = "",
  calibrations: Str = "",
  releases: Str = "",
) -> Files {
  Files {
    rooms: headers.rooms + ended(rooms),
    blocks: headers.blocks + ended(blocks),
    holidays: headers.holidays + ended(holidays),
    cases: headers.cases + ended(cases),
    calibrations: headers.calibrations + ended(calibrations),
    releases: headers.releases + ended(releases),
  }
}

fn ended(rows: Str) -> Text { rows.lines().map(row => "{row}\n").join("") }

// The files of `helpers.monday_clinic`, with one record of each other kind.
pub fn monday_files() -> Files {
  files_with(
    rooms: "Excimer,Mon,,08:00,17:00,,",
    blocks: "Amin,Excimer,Mon,all,08:00,12:00,,",
    holidays: "2026-03-09",
    cases: "Excimer,2026-03-02,08:30,11:00,Amin",
    calibrations: "Excimer,2026-03-02,08:00,08:30",
    releases: "Amin,Excimer,2026-03-16,,,2026-03-02",
  )
}

// `cases` is the whole of cases.csv, with its header.
pub fn with_cases(cases: Str) -> Files { Files { ..monday_files(), cases } }

// Returns the words that reading the files is refused with.
pub fn problem(files: Files) -> Text {
  _ = read_clinic(files) catch e { return "{e}" }
  "no problem"
}

pub type FileName = rooms | blocks | holidays | cases | calibrations | releases

pub fn text_of(files: Files, file: FileName) -> edit Text {
  match file {
    :rooms => files.rooms
    :blocks => files.blocks
    :holidays => files.holidays
    :cases => files.cases
    :calibrations => files.calibrations
    :releases => files.releases
  }
}

fn time_cells(span: Span) -> Text { "{span}".replace("-", ",") }

// Writes the columns weekday, weeks, from and until.
fn recurrence_cells(when: Recurrence) -> Text {
  weeks: Text = match when.weeks {
    :all => "all"
    :alternate(_) => "alternate"
    :of_month(chosen) => chosen.map(week => week.label).join(" ")
  }

  limits = [when.first, when.last].map(limit => limit.map(date => "{date}") else "")
  "{when.weekday.name},{weeks},{limits.join(",")}"
}

fn sheet(header: Str, rows: [Text]) -> Text { "{header}\n{rows.join("\n")}" }

// The columns aren't in the order of `headers`, so reading these back shows that any order will do.
pub fn as_files(clinic: Clinic) -> Files {
  Files {
    rooms: sheet("room,weekday,weeks,from,until,start,end", clinic.openings.map(opening => {
      "{opening.room},{recurrence_cells(opening.when)},{time_cells(opening.span)}"
    })),
    blocks: sheet("room,surgeon,weekday,weeks,from,until,start,end", clinic.blocks.map(block => {
      "{block.room},{block.surgeon},{recurrence_cells(block.when)},{time_cells(block.span)}"
    })),
    holidays: sheet("date", clinic.holidays.map(date => "{date}")),
    cases: sheet("room,surgeon,date,entry,exit", clinic.visits.map(case => {
      "{case.room},{case.surgeon else ""},{case.date},{time_cells(case.span)}"
    })),
    calibrations: sheet("room,date,start,end", clinic.calibrations.map(work => {
      "{work.room},{work.date},{time_cells(work.span)}"
    })),
    releases: sheet("room,surgeon,date,notified,start,end", clinic.releases.map(notice => {
      "{notice.room},{notice.surgeon},{notice.date},{notice.notified},{time_cells(notice.span)}"
    })),
  }
}

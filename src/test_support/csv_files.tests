// Writes a clinic out as the CSV files that a manager would supply.
import ../clinic { Clinic }
import ../records { Files }
import ../recurrence { Recurrence }
import ../span { Span }

fn time_cells(span: Span) -> Text { "{span}".replace("-", ",") }

// Writes the columns weekday, weeks, from and until.
fn recurrence_cells(when: Recurrence) -> Text {
  weeks: Text = match when.weeks {
    :all => "all"
    :alternate(_) => "alternate"
    :of_month(chosen) => chosen.map(week => week.label).join(" ")
  }

  limits = [when.first, when.last].map(limit => limit.map(date => "{date}") else "")
  "{when.weekday.name},{weeks},{limits.join(",")}"
}

fn sheet(header: Str, rows: [Text]) -> Text { "{header}\n{rows.join("\n")}" }

pub fn as_files(clinic: Clinic) -> Files {
  Files {
    rooms: sheet("room,weekday,weeks,from,until,start,end", clinic.openings.map(opening => {
      "{opening.room},{recurrence_cells(opening.when)},{time_cells(opening.span)}"
    })),
    blocks: sheet("room,surgeon,weekday,weeks,from,until,start,end", clinic.blocks.map(block => {
      "{block.room},{block.surgeon},{recurrence_cells(block.when)},{time_cells(block.span)}"
    })),
    holidays: sheet("date", clinic.holidays.map(date => "{date}")),
    cases: sheet("room,surgeon,date,entry,exit", clinic.visits.map(case => {
      "{case.room},{case.surgeon else ""},{case.date},{time_cells(case.span)}"
    })),
    calibrations: sheet("room,date,start,end", clinic.calibrations.map(work => {
      "{work.room},{work.date},{time_cells(work.span)}"
    })),
    releases: sheet("room,surgeon,date,notified,start,end", clinic.releases.map(notice => {
      "{notice.room},{notice.surgeon},{notice.date},{notice.notified},{time_cells(notice.span)}"
    })),
  }
}

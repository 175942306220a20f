// Measures how well surgeons use their laser room blocks. This is all that another project sees.
pub module

import time { Date }
import ./src/block_use
import ./src/clinic as clinics
import ./src/day
import ./src/layout
import ./src/plan
import ./src/records
import ./src/recurrence
import ./src/report
import ./src/respelling
import ./src/room_use
import ./src/sheet
import ./src/span
import ./src/timetable
import ./src/trims

// Reads a clinic's records from the text of its CSV files.
pub fn read_clinic(files: Files) -> Clinic fails BadLine { records.read_clinic(files) }

// Reports on the `policy.months` that end with `through`, as far as the log of cases covers them.
pub fn analyze(take clinic: Clinic, through: Date, policy: Policy = Policy {}) -> Report
    fails BadRecord | NoCases {
  report.analyze(with_names_matched(clinic, through, policy), through, policy)
}

// Lays a report out as the command prints it.
pub fn as_text(findings: Report) -> Text { layout.as_text(findings) }

// Plans the 52 weeks after `through`. The plan holds the report that `analyze` gives.
pub fn make_plan(take clinic: Clinic, through: Date, policy: Policy = Policy {}) -> Plan
    fails BadRecord | NoCases {
  plan.make_plan(with_names_matched(clinic, through, policy), through, policy)
}

// Lays out a plan's report and then the plan, as the command does with --plan.
pub fn plan_as_text(next: Plan) -> Text { layout.plan_as_text(next) }

fn with_names_matched(take clinic: Clinic, through: Date, policy: Policy) -> Clinic {
  respelling.before_reporting(clinic, report.months_asked_for(through, policy.months))
}

// The records
pub type Files = records.Files
pub type Clinic = clinics.Clinic
pub type Opening = clinics.Opening
pub type Block = clinics.Block
pub type Visit = clinics.Visit  // a case as it's logged, with its room and date
pub type Calibration = clinics.Calibration
pub type Release = clinics.Release
pub type Recurrence = recurrence.Recurrence
pub type Weekday = recurrence.Weekday
pub type Weeks = recurrence.Weeks
pub type WeekOfMonth = recurrence.WeekOfMonth
pub type Span = span.Span
pub type Minute = span.Minute

// The settings
pub type Policy = report.Policy
pub type Days = report.Days
pub type TrimRule = trims.TrimRule
pub type Count = trims.Count
pub type Step = trims.Step

// The report
pub type Report = report.Report
pub type Period = report.Period
pub type RoomUse = room_use.RoomUse
pub type SurgeonUse = report.SurgeonUse
pub type BlockUse = block_use.BlockUse
pub type Percent = block_use.Percent
pub type BlockAdvice = report.BlockAdvice
pub type Advice = trims.Advice

// The plan
pub type Plan = plan.Plan
pub type PlannedBlock = timetable.PlannedBlock
pub type Obstacles = timetable.Obstacles

// The refusals
pub type BadLine = sheet.BadLine
pub type BadRecord = clinics.BadRecord
pub type Clash = day.Clash
pub type NoCases = report.NoCases

// A single day
pub type RoomDay = day.RoomDay
pub type Session = day.Session
pub type Case = day.Case  // a `Visit` within its room's day
pub type Activity = day.Activity

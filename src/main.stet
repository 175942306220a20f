// block-use FOLDER --through DATE
//
// Reads a clinic's CSV files from the folder, and prints the report on them.
import cli
import io
import laser_blocks {
  Count, Days, Files, Minute, Policy, Step, TrimRule, analyze, as_text, make_plan, plan_as_text,
  read_clinic,
}
import system
import time

const usual = Policy {}

// Reports how well surgeons use their laser room blocks, and which blocks to shorten. FOLDER holds
// rooms.csv, blocks.csv, holidays.csv, cases.csv, calibrations.csv and releases.csv.
data Options {
  folder: cli.File,
  through: time.Date,                           // the last day to cover
  months: Count = usual.months,                 // calendar months to cover
  notice_days: Days = usual.notice_days,        // days of notice that a release needs
  turnover: Minute = usual.turnover_allowance,  // most minutes to credit between two cases
  required: Count = usual.trims.required,       // sessions that must agree to trim or grow
  lookback: Count = usual.trims.lookback,       // latest sessions to look at for that
  step: Step = usual.trims.step,                // trim or grow in steps of this many minutes
  plan: Bool = false,                           // also plan the next 52 weeks
  gap: Minute = usual.gap,                      // longest wait within a list, for the plan
  changeover: Minute = usual.changeover,        // minutes to leave between surgeons, for the plan
} where required <= lookback, "--required is above --lookback"

Options is cli.Cli { folder as "FOLDER", through as "--through DATE" }

fn Options.policy(self) -> Policy {
  Policy {
    months: @months,
    notice_days: @notice_days,
    turnover_allowance: @turnover,
    trims: TrimRule { required: @required, lookback: @lookback, step: @step },
    gap: @gap,
    changeover: @changeover,
  }
}

// Every file has to be there. Taking a misnamed one for an empty one would lower scores unnoticed.
fn read_files(folder: Path) -> Files {
  Files {
    rooms: io.read_text("{folder}/rooms.csv"),
    blocks: io.read_text("{folder}/blocks.csv"),
    holidays: io.read_text("{folder}/holidays.csv"),
    cases: io.read_text("{folder}/cases.csv"),
    calibrations: io.read_text("{folder}/calibrations.csv"),
    releases: io.read_text("{folder}/releases.csv"),
  }
}

fn text_to_print(files: Files, options: Options) -> Text {
  clinic = read_clinic(files)
  if options.plan {
    plan_as_text(make_plan(clinic, options.through, options.policy()))
  } else {
    as_text(analyze(clinic, options.through, options.policy()))
  }
}

fn report_error(exit_code: u8, message: Str) -> u8 {
  io.report(exit_code, "block-use: {system.unquoted_line(message)}")
}

fn main() -> u8 {
  options = cli.read<Options>("block-use") catch e { return cli.report(e) }
  files = read_files(options.folder.path()) catch e { return report_error(2, "{e}") }
  text = text_to_print(files, options) catch e { return report_error(1, "{e}") }
  io.write_stdout(text) catch e { return report_error(3, "the output is incomplete: {e}") }

  0
}

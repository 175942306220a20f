// The README's report and its use of the library, on the clinic in example/. Importing the
// library by its name shows only what another project would see.
import laser_blocks {
  Files, Policy, TrimRule, analyze, as_text, make_plan, plan_as_text, read_clinic,
}
import time { Date }

fn overall_scores(files: Files, through: Date) -> List<Text> {
  findings = analyze(read_clinic(files), through, Policy { notice_days: 3 })
  findings.surgeons.filter_map((name, use) => use.total.score().map(score => "{name}: {score}%"))
}

const example: [(Str, Str)] = embed "../example/"

fn example_file(name: Str) -> Text {
  (_, contents) = example.first_where(file => file.0 == name) else panic("no such file")
  contents
}

fn example_files() -> Files {
  Files {
    rooms: example_file("rooms.csv"),
    blocks: example_file("blocks.csv"),
    holidays: example_file("holidays.csv"),
    cases: example_file("cases.csv"),
    calibrations: example_file("calibrations.csv"),
    releases: example_file("releases.csv"),
  }
}

const year_end = Date { year: 2026, month: 12, day: 31 }
const readme: Str = embed "../README.md"

test "the README shows the example's whole report" {
  printed = as_text(analyze(read_clinic(example_files()), year_end))
  expect readme.contains("```\n{printed}```")
}

test "the README shows the example's plan" {
  plan =
    make_plan(read_clinic(example_files()), year_end, Policy { trims: TrimRule { required: 2 } })
  printed = plan_as_text(plan)
  expect readme.contains("```{printed.trim_prefix(as_text(plan.report))}```")
}

test "with three days' notice, Dr Bell's late release is left out too" {
  expect overall_scores(example_files(), year_end)
    == ["Dr Amin: 63.9%", "Dr Bell: 88.2%", "Dr Cho: 55.0%"]
}

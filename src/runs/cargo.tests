// The plain survey: its report, and the reasons that it may stop.
import server/scenarios { CommandResult }
import ../example
import ../main { outside_table, run_with }

const report: Str = embed "../../example/report.txt"
const no_cargo: Str = embed "../../test/reports/no_cargo.txt"

test "the example gives its report" with scenarios {
  expect run_with() == CommandResult { stdout: report }
}

test "the example's survey backward is a discharge of the same weight" with scenarios {
  survey = example.survey.with_headings(["item", "after", "before"])
  expect run_with(survey: survey).stdout.ends_with("\nCargo discharged: 2,024.797 t\n")
}

test "a mean draft that's too deep stops with an explanation, and no report" with scenarios {
  survey = example.survey.with_pair("after", "middle", "3.86", "3.90")
  reason = """
    The mean draft is 3.620 m, but the table only covers 0.500 to 3.500 m.
    It's the weighted mean of bow 2.720 m, middle 3.880 m and stern 2.960 m.
    """
  expect run_with(survey: survey) == outside_table("after", reason)
}

test "a mean draft that's too shallow stops with an explanation, and no report" with scenarios {
  survey = example.survey.with_cell("middle_port_m", "before", "0.22")
  reason = """
    The mean draft is 0.490 m, but the table only covers 0.500 to 3.500 m.
    It's the weighted mean of bow 0.550 m, middle 0.435 m and stern 0.760 m.
    """
  expect run_with(survey: survey) == outside_table("before", reason)
}

test "a trim correction that leaves the table stops with an explanation" with scenarios {
  table = example.table.with_row(["0.64", "534", "8.5", "-0.54"], below: "0.50").without_row("0.50")
  reason = """
    The mean draft of 0.640 m gives 534.000 t.
    The correction for a trim of 0.210 m is -1.785 t.
    That makes 532.215 t, but the table only covers 534.000 to 3,139.500 t.
    """
  expect run_with(table: table) == outside_table("before", reason)
}

fn tanks_too_heavy(visit: Str, figures: Str) -> CommandResult {
  stderr = """
    draft-survey: stopped, because the "{visit}" ballast and fuel weigh more than the whole barge.
    {figures}
    No weight is given, since those can't all be right.
    Check the readings, and that the ballast, the fuel and the table are in tonnes.

    """
  CommandResult { exit_code: 1, stderr }
}

test "ballast that's written in kilograms isn't billed as cargo" with scenarios {
  survey = example.survey
    .with_cell("ballast_t", "before", "60000")
    .with_cell("ballast_t", "after", "12500")
  figures = "They're 60,000.000 t and 4.200 t, but its displacement is 530.191 t."
  expect run_with(survey: survey) == tanks_too_heavy("before", figures)
}

test "ballast that's in kilograms after loading alone is blamed on that visit" with scenarios {
  survey = example.survey.with_cell("ballast_t", "after", "12500")
  figures = "They're 12,500.000 t and 3.900 t, but its displacement is 2,507.188 t."
  expect run_with(survey: survey) == tanks_too_heavy("after", figures)
}

test "ballast that takes the barge from the table's first row to its last is no cargo"
    with scenarios {
  survey = example.survey
    .with_drafts("before", "0.5", "0.5", "0.5")
    .with_drafts("after", "3.5", "3.5", "3.5")
    .with_cell("density_t_m3", "before", "1.025")
    .with_cell("density_t_m3", "after", "1.025")
    .with_cell("ballast_t", "after", "2784.3")
  expect run_with(survey: survey) == CommandResult { stdout: no_cargo }
}

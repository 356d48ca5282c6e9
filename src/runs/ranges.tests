// The limits on an LCF and on a density.
import server/scenarios { CommandResult }
import ../example
import ../main { bad_input, run_with }

const on_the_limits: Str = embed "../../test/reports/on_the_limits.txt"

fn lcf_too_far(line: Int, lcf: Str) -> CommandResult {
  bad_input(
    "table.csv, line {line}: lcf_aft_m is {lcf} m, but may be at most 13.5 m either way, which is a "
      + "quarter of the 54 m between the marks. Measure it from the middle marks"
  )
}

test "an LCF that's measured from the stern is refused, by this vessel's length" with scenarios {
  table = example.table.with_cell("2.50", "lcf_aft_m", "27.15")
  expect run_with(table: table) == lcf_too_far(6, "27.15")
}

test "a table that's measured from the stern is refused, even if the barge pivots aft"
    with scenarios {
  table = example.table.with_column("lcf_aft_m", [
    "25.31", "25.52", "25.73", "25.94", "26.15", "26.36", "26.57",
  ])
  survey = example.survey
    .with_pair("after", "bow", "2.40", "2.44")
    .with_pair("after", "stern", "3.28", "3.24")
  expect run_with(table: table, survey: survey) == lcf_too_far(2, "25.31")
}

test "an LCF in millimetres is told the limit for this vessel" with scenarios {
  table = example.table.with_cell("0.50", "lcf_aft_m", "1690")
  expect run_with(table: table) == lcf_too_far(2, "1690")
}

test "a density that no harbour has is refused, whether it's measured or the table's"
    with scenarios {
  wanted = "but has to be tonnes per cubic metre from 0.95 to 1.05, with at most 6 decimal places"
  survey = example.survey.with_cell("density_t_m3", "after", "1.14")
  expect run_with(survey: survey)
    == bad_input("survey.csv, line 8: density_t_m3 (after) is \"1.14\", {wanted}")

  vessel = example.vessel.with_value("table_density_t_m3", "1.25")
  expect run_with(vessel, survey: survey)
    == bad_input("vessel.csv, line 5: table_density_t_m3 (value) is \"1.25\", {wanted}")
}

test "LCFs and densities on their limits are accepted, among harmless columns" with scenarios {
  table = example.table
    .with_cell("1.50", "lcf_aft_m", "15")
    .with_cell("2.00", "lcf_aft_m", "-15")
    .with_column("KMT cm", ["900"; 7])
    .with_column("remarks", [""; 7])
    .with_cell("2.50", "remarks", "\"sounded, 2019\"")
  survey = example.survey
    .with_cell("density_t_m3", "before", "0.95")
    .with_cell("density_t_m3", "after", "1.05")
  expect run_with(example.raked_vessel, table, survey) == CommandResult { stdout: on_the_limits }
}

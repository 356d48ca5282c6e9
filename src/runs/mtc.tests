// The second trim correction, and the table's column for it.
import server/scenarios { CommandResult }
import ../example
import ../main { bad_input, outside_table, run_with }

const report: Str = embed "../../test/reports/mtc.txt"
const light_bow: Str = embed "../../test/reports/light_bow.txt"
const falling_mtc: Str = embed "../../test/reports/falling_mtc.txt"

test "an MTC column adds the second trim correction" with scenarios {
  expect run_with(table: example.mtc_table) == CommandResult { stdout: report }
}

test "an MTC column whose name is nearly right is refused, and not dropped" with scenarios {
  name = each("mtc_tm_per_cm\u{a0}", "mtc_tm_per_cm\u{200b}", "mtc_tm_per_cm\u{b}", "MTC")
  table = example.mtc_table.with_heading("mtc_tm_per_cm", name)
  survey = example.survey
    .with_pair("after", "bow", "2.10", "2.14")
    .with_pair("after", "stern", "3.58", "3.54")
  expect run_with(example.raked_vessel, table, survey) == bad_input(
    "table.csv, line 1: column 5 looks like mtc_tm_per_cm, but doesn't have exactly that name. "
      + "The difference may be invisible, so retype that heading or remove the column"
  )
}

test "MTC and perpendiculars work together, even with the bow clear of the water" with scenarios {
  survey = example.survey
    .with_pair("before", "bow", "2.75", "2.77")
    .with_pair("before", "middle", "2.48", "2.49")
    .with_pair("before", "stern", "2.21", "2.23")
    .with_cell("ballast_t", "before", "0")
    .with_pair("after", "bow", "0.04", "0.06")
    .with_pair("after", "middle", "0.66", "0.68")
    .with_pair("after", "stern", "1.21", "1.23")
  expect run_with(example.raked_vessel, example.mtc_table, survey)
    == CommandResult { stdout: light_bow }
}

test "an MTC that falls takes weight away" with scenarios {
  table = example.mtc_table.with_cell("3.5", "mtc_tm_per_cm", "48.9")
  survey = example.survey.with_drafts("after", "3.02", "3.51", "3.96")
  expect run_with(example.raked_vessel, table, survey) == CommandResult { stdout: falling_mtc }
}

test "a second correction that leaves the table is explained beside the first" with scenarios {
  survey = example.survey.with_drafts("after", "3.986", "3.486", "2.986")
  reason = """
    The mean draft of 3.486 m gives 3,126.018 t.
    The correction for a trim of -1.000 m is 10.169 t.
    The second trim correction is 6.296 t.
    That makes 3,142.483 t, but the table only covers 415.500 to 3,139.500 t.
    """
  expect run_with(table: example.mtc_table, survey: survey) == outside_table("after", reason)
}

// The limit on how far apart a port reading and its starboard one may be.
import server/scenarios { CommandResult }
import ../example
import ../main { bad_input, run_with }

const report: Str = embed "../../example/report.txt"

test "a slip in one reading isn't billed as cargo" with scenarios {
  survey = example.survey.with_cell("bow_port_m", "after", "7.20")
  expect run_with(survey: survey) == bad_input(
    "survey.csv: the \"after\" readings at the bow are 7.2 m to port and 2.74 m to starboard, "
      + "but may differ by at most 0.5 m. Check them both. If the barge really lists that much, "
      + "max_side_difference_m in the vessel file sets the limit"
  )
}

test "a slip in a reading is reported ahead of any lookup" with scenarios {
  too_shallow = example.survey.with_cell("middle_port_m", "before", "0.22")
  result = run_with(survey: too_shallow.with_cell("middle_port_m", "after", "4.86"))
  expect result.exit_code == 2 and result.stdout == ""
  expect result.stderr.contains("\"after\" readings at the middle")
}

test "readings that are exactly 0.5 m apart give the same cargo" with scenarios {
  survey = example.survey.with_pair("after", "middle", "2.63", "3.13")

  // Only those two readings change in the report, since their mean is the same.
  stdout = report.replace("2.860", "2.630").replace("2.900", "3.130")
  expect run_with(survey: survey) == CommandResult { stdout }
}

test "the vessel file may raise the limit on a pair, for a barge that really lists" with scenarios {
  survey = example.survey.with_pair("after", "middle", "2.55", "3.25")
  expect run_with(survey: survey).exit_code == 2

  vessel = example.vessel.with_row(["max_side_difference_m", "0.7"])
  result = run_with(vessel, survey: survey)
  expect result.exit_code == 0 and result.stdout.ends_with("\nCargo loaded: 2,038.733 t\n")
}

test "the vessel file may lower the limit on a pair" with scenarios {
  expect run_with(example.vessel.with_row(["max_side_difference_m", "0.04"]))
    == CommandResult { stdout: report }
  expect run_with(example.vessel.with_row(["max_side_difference_m", "0.025"])) == bad_input(
    "survey.csv: the \"before\" readings at the middle are 0.62 m to port and 0.65 m to starboard, "
      + "but may differ by at most 0.025 m. Check them both. If the barge really lists that much, "
      + "max_side_difference_m in the vessel file sets the limit"
  )
}

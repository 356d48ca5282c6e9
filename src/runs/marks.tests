// The correction from the marks to the perpendiculars.
import server/scenarios { CommandResult }
import ../example
import ../main { bad_input, outside_table, run_with }

const report: Str = embed "../../test/reports/perpendiculars.txt"

test "perpendiculars add section 1a, and its drafts are the ones that are used" with scenarios {
  expect run_with(example.raked_vessel) == CommandResult { stdout: report }
}

test "with perpendiculars, it's the corrected drafts that have to be in the table" with scenarios {
  survey = example.survey.with_drafts("before", "0.25", "0.51", "0.79")
  reason = """
    The mean draft is 0.49875 m, but the table only covers 0.500 to 3.500 m.
    It's the weighted mean of bow 0.210 m, middle 0.495 m and stern 0.810 m.
    """
  expect run_with(example.raked_vessel, survey: survey) == outside_table("before", reason)
}

test "a reversed sign on the stern marks is refused" with scenarios {
  expect run_with(example.raked_vessel.with_value("stern_marks_aft_m", "2")) == bad_input(
    "vessel.csv: length_between_marks_m is 54 m, but length_between_perpendiculars_m - "
      + "bow_marks_aft_m + stern_marks_aft_m is 58 m. Check the signs: marks that lie aft of "
      + "their perpendicular are positive, and those forward of it are negative"
  )
}

test "marks that are left out aren't taken to be at midships" with scenarios {
  expect run_with(example.raked_vessel.without_row("middle_marks_aft_m")) == bad_input(
    "vessel.csv: there's no row for middle_marks_aft_m. The four items for the perpendiculars "
      + "go together, so give all of them or none"
  )
}

test "marks that are too far out are reported ahead of the other files' mistakes" with scenarios {
  vessel = example.raked_vessel.with_value("middle_marks_aft_m", "-15.000001")
  table = example.table.with_cell("1.50", "lcf_aft_m", "27")
  survey = example.survey.with_cell("density_t_m3", "after", "1.14")
  expect run_with(vessel, table, survey) == bad_input(
    "vessel.csv, line 8: middle_marks_aft_m (value) is -15.000001 m, but may be at most a quarter "
      + "of the 60 m between the perpendiculars, either way"
  )
}

// Files that can't be read as they're written, and how a mistake is reported.
import server/scenarios
import ../example
import ../main { bad_input, run_on, run_with }

test "a mistake is reported with its file and line, and an earlier file's comes first"
    with scenarios {
  survey = example.survey.with_cell("density_t_m3", "after", "1014")
  expect run_with(survey: survey) == bad_input(
    "survey.csv, line 8: density_t_m3 (after) is \"1014\", but has to be tonnes per cubic metre "
      + "from 0.95 to 1.05, with at most 6 decimal places"
  )

  table = example.table.with_cell("2.00", "displacement_t", "172.8")
  expect run_with(table: table, survey: survey) == bad_input(
    "table.csv, line 5: draft_m and displacement_t both have to be greater than in the row above"
  )

  vessel = example.vessel.without_row("end_weight")
  expect run_with(vessel, table, survey) == bad_input("vessel.csv: there's no row for end_weight")
}

test "an empty cell isn't taken as zero" with scenarios {
  expect run_with(survey: example.survey.with_cell("ballast_t", "after", "")) == bad_input(
    "survey.csv, line 9: ballast_t (after) is empty, but has to be tonnes from 0 to 10000000, "
      + "with at most 3 decimal places"
  )
}

test "ditto marks can't hide a row, whatever ends the line between them" with scenarios {
  line_break = each("\n", "\r", "\u{b}", "\u{c}", "\u{85}", "\u{2028}", "\u{2029}")
  table = example.table.without_row("3.00")
    .with_column("remarks", [""; 6])
    .with_cell("2.50", "remarks", "\"{line_break}3.00,2658.0,9.52,-0.36,\"")
  expect run_with(table: table) == bad_input(
    "table.csv, line 6: a quote isn't closed on its line, and could hide other rows. Remove it, "
      + "or keep its cell on one line"
  )
}

test "a file that isn't UTF-8 is refused, and not repaired" with scenarios {
  survey = concat([example.survey.text(), [0xa0]])
  expect run_on(example.vessel.text(), example.table.text(), survey)
    == bad_input("survey.csv: it isn't UTF-8 text")
}

test "a weight with a fourth decimal place is refused, and not rounded" with scenarios {
  expect run_with(survey: example.survey.with_cell("fuel_t", "after", "3.9001")) == bad_input(
    "survey.csv, line 10: fuel_t (after) is \"3.9001\", but has to be tonnes from 0 to 10000000, "
      + "with at most 3 decimal places"
  )
}

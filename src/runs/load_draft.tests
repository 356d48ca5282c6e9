// The room that's left to the load draft, and the warning about a reading that's past it.
import server/scenarios { CommandResult }
import ../example { Csv }
import ../main { bad_input, run_with }

const room: Str = embed "../../test/reports/room.txt"
const overloaded: Str = embed "../../test/reports/overloaded.txt"
const at_load_draft: Str = embed "../../test/reports/at_load_draft.txt"
const room_on_a_row: Str = embed "../../test/reports/room_on_a_row.txt"
const deep_stern: Str = embed "../../test/reports/deep_stern.txt"
const sag_and_list: Str = embed "../../test/reports/sag_and_list.txt"
const two_warnings: Str = embed "../../test/reports/two_warnings.txt"

fn with_load_draft(draft: Str) -> Csv { example.vessel.with_row(["load_draft_m", draft]) }

test "a load draft adds section 7, and the cargo is still the last line" with scenarios {
  expect run_with(with_load_draft("3.2")) == CommandResult { stdout: room }
}

test "an overloaded barge gets its report, and its load draft isn't corrected" with scenarios {
  vessel = example.raked_vessel.with_row(["load_draft_m", "2.75"], below: "table_density_t_m3")
  expect run_with(vessel, example.mtc_table) == CommandResult { stdout: overloaded }
}

test "a barge that's level at its load draft has no room left" with scenarios {
  survey = example.survey.with_drafts("after", "2.937", "2.937", "2.937")
    .with_cell("density_t_m3", "after", "0.9985")
  expect run_with(with_load_draft("2.937"), survey: survey)
    == CommandResult { stdout: at_load_draft }
}

test "a load draft that's on a row uses that row and the shallower one" with scenarios {
  discharge = example.survey.with_headings(["item", "after", "before"])
  expect run_with(with_load_draft("3"), survey: discharge)
    == CommandResult { stdout: room_on_a_row }
}

test "a stern that's past the load draft gets a warning, though there's room" with scenarios {
  survey = example.survey
    .with_pair("after", "bow", "2.10", "2.14")
    .with_pair("after", "stern", "3.58", "3.54")
  expect run_with(with_load_draft("3.2"), survey: survey) == CommandResult { stdout: deep_stern }
}

test "a sag past the load draft gets a warning, but a list that just reaches it doesn't"
    with scenarios {
  survey = example.survey
    .with_pair("before", "bow", "3.05", "3.05")
    .with_pair("before", "middle", "3.21", "3.23")
    .with_pair("before", "stern", "3.05", "3.05")
    .with_pair("after", "bow", "3.2", "2.9")
    .with_pair("after", "middle", "3.2", "2.9")
    .with_pair("after", "stern", "3.2", "2.9")
  expect run_with(with_load_draft("3.2"), survey: survey) == CommandResult { stdout: sag_and_list }
}

test "each visit that's past the load draft gets its own warning, with every digit" with scenarios {
  vessel = with_load_draft("2.9").with_value("middle_weight", "4")
  survey = example.survey
    .with_pair("before", "bow", "2.950001", "2.9")
    .with_pair("before", "middle", "2.7", "2.72")
    .with_pair("before", "stern", "2.44", "2.46")
  expect run_with(vessel, survey: survey) == CommandResult { stdout: two_warnings }
}

test "a load draft outside the table stops with an explanation, and no report" with scenarios {
  draft = each("0.000", "0.499999", "3.500001")
  stderr = """
    draft-survey: stopped, because the load draft is outside the hydrostatic table.
    It's {draft} m, but the table only covers 0.500 to 3.500 m.
    No weight is given, since the room left would be extrapolated.
    Check load_draft_m, or use a table that covers it. For the cargo alone, leave that item out.

    """
  expect run_with(with_load_draft(draft)) == CommandResult { exit_code: 1, stderr }
}

test "a load draft that's negative, empty or repeated is a mistake in the vessel file"
    with scenarios {
  wanted = "but has to be metres from 0 to 1000, with at most 6 decimal places"
  expect run_with(with_load_draft("-0.1"))
    == bad_input("vessel.csv, line 6: load_draft_m (value) is \"-0.1\", {wanted}")
  expect run_with(with_load_draft(""))
    == bad_input("vessel.csv, line 6: load_draft_m (value) is empty, {wanted}")
  expect run_with(with_load_draft("3.2").with_row(["load_draft_m", "3.1"]))
    == bad_input("vessel.csv, line 7: load_draft_m was already given on line 6")
}

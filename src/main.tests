// Runs the real main on a simulated machine. The tests that use this are in runs/, by subject.
import server/scenarios { CommandResult, run_command, write_file }
import ./example { Csv }

const vessel_csv: Str = embed "../example/vessel.csv"
const table_csv: Str = embed "../example/table.csv"
const survey_csv: Str = embed "../example/survey.csv"
const raked_vessel_csv: Str = embed "../example/raked_vessel.csv"
const mtc_table_csv: Str = embed "../example/mtc_table.csv"
const room_txt: Str = embed "../test/reports/room.txt"
const overloaded_txt: Str = embed "../test/reports/overloaded.txt"
const at_load_draft_txt: Str = embed "../test/reports/at_load_draft.txt"
const room_on_a_row_txt: Str = embed "../test/reports/room_on_a_row.txt"
const deep_stern_txt: Str = embed "../test/reports/deep_stern.txt"
const sag_and_list_txt: Str = embed "../test/reports/sag_and_list.txt"

// Each file is the example's, unless the test gives another.
pub fn run_with(
  vessel: Csv = example.vessel,
  table: Csv = example.table,
  survey: Csv = example.survey,
) -> CommandResult {
  run_on(vessel.text(), table.text(), survey.text())
}

pub fn run_on(
  vessel: [u8],
  table: [u8],
  survey: [u8],
  arguments: Str = "vessel.csv table.csv survey.csv",
) -> CommandResult {
  var outcome = CommandResult {}
  files = [("vessel.csv", vessel), ("table.csv", table), ("survey.csv", survey)]
  scenarios.run(main, autostart: false, files: files, () => { outcome = run_command(arguments) })
  outcome
}

fn with_tool(scene: fn()) {
  scenarios.run(
    main,
    autostart: false,
    files: [("vessel.csv", vessel_csv), ("table.csv", table_csv), ("survey.csv", survey_csv)],
    scene,
  )
}

fn run_tool() -> CommandResult { run_command("vessel.csv table.csv survey.csv") }

// The example's survey, with other readings at the bow and the stern after loading.
fn survey_with_ends(
  bow_port: Str,
  bow_starboard: Str,
  stern_port: Str,
  stern_starboard: Str,
) -> Text {
  survey_csv
    .replace("2.70", bow_port)
    .replace("2.74", bow_starboard)
    .replace("2.98", stern_port)
    .replace("2.94", stern_starboard)
}

pub fn outside_table(visit: Str, reason: Str) -> CommandResult {
  stderr = """
    draft-survey: stopped, because the "{visit}" readings are outside the hydrostatic table.
    {reason}
    No weight is given, since it would be extrapolated.
    Check the readings, or use a table that covers them.

    """
  CommandResult { exit_code: 1, stderr }
}

pub fn bad_input(message: Str) -> CommandResult {
  CommandResult { exit_code: 2, stderr: "draft-survey: {message}\n" }
}

test "a load draft adds section 7, and the cargo is still the last line" with scenarios {
  with_tool(() => {
    write_file("vessel.csv", "{vessel_csv}load_draft_m,3.2\n")
    expect run_tool() == CommandResult { stdout: room_txt }
  })
}

test "an overloaded barge gets its report, and its load draft isn't corrected" with scenarios {
  with_tool(() => {
    write_file("vessel.csv", raked_vessel_csv.replace("1.025\n", "1.025\nload_draft_m,2.75\n"))
    write_file("table.csv", mtc_table_csv)
    expect run_tool() == CommandResult { stdout: overloaded_txt }
  })
}

test "a barge that's level at its load draft has no room left" with scenarios {
  with_tool(() => {
    write_file("vessel.csv", "{vessel_csv}load_draft_m,2.937\n")
    survey = """
      item,before,after
      bow_port_m,0.54,2.937
      bow_starboard_m,0.56,2.937
      middle_port_m,0.62,2.937
      middle_starboard_m,0.65,2.937
      stern_port_m,0.75,2.937
      stern_starboard_m,0.77,2.937
      density_t_m3,1.012,0.9985
      ballast_t,60,12.5
      fuel_t,4.2,3.9
      """
    write_file("survey.csv", survey)
    expect run_tool() == CommandResult { stdout: at_load_draft_txt }
  })
}

test "a load draft that's on a row uses that row and the shallower one" with scenarios {
  with_tool(() => {
    write_file("vessel.csv", "{vessel_csv}load_draft_m,3\n")
    write_file("survey.csv", survey_csv.replace("before,after", "after,before"))
    expect run_tool() == CommandResult { stdout: room_on_a_row_txt }
  })
}

test "a stern that's past the load draft gets a warning, though there's room" with scenarios {
  with_tool(() => {
    write_file("vessel.csv", "{vessel_csv}load_draft_m,3.2\n")
    write_file("survey.csv", survey_with_ends("2.10", "2.14", "3.58", "3.54"))
    expect run_tool() == CommandResult { stdout: deep_stern_txt }
  })
}

test "so does a sag past it, but not a list that just reaches it" with scenarios {
  with_tool(() => {
    write_file("vessel.csv", "{vessel_csv}load_draft_m,3.2\n")
    survey = """
      item,before,after
      bow_port_m,3.05,3.2
      bow_starboard_m,3.05,2.9
      middle_port_m,3.21,3.2
      middle_starboard_m,3.23,2.9
      stern_port_m,3.05,3.2
      stern_starboard_m,3.05,2.9
      density_t_m3,1.012,1.014
      ballast_t,60,12.5
      fuel_t,4.2,3.9
      """
    write_file("survey.csv", survey)
    expect run_tool() == CommandResult { stdout: sag_and_list_txt }
  })
}

test "a load draft outside the table stops with an explanation, and no report" with scenarios {
  with_tool(() => {
    draft = each("0.000", "0.499999", "3.500001")
    write_file("vessel.csv", "{vessel_csv}load_draft_m,{draft}\n")
    stderr = """
      draft-survey: stopped, because the load draft is outside the hydrostatic table.
      It's {draft} m, but the table only covers 0.500 to 3.500 m.
      No weight is given, since the room left would be extrapolated.
      Check load_draft_m, or use a table that covers it. For the cargo alone, leave that item out.

      """
    expect run_tool() == CommandResult { exit_code: 1, stderr }
  })
}

test "a load draft that's negative, empty or repeated is a mistake in the vessel file"
    with scenarios {
  with_tool(() => {
    wanted = "but has to be metres from 0 to 1000, with at most 6 decimal places"
    write_file("vessel.csv", "{vessel_csv}load_draft_m,-0.1\n")
    expect run_tool() == bad_input("vessel.csv, line 6: load_draft_m (value) is \"-0.1\", {wanted}")

    write_file("vessel.csv", "{vessel_csv}load_draft_m,\n")
    expect run_tool() == bad_input("vessel.csv, line 6: load_draft_m (value) is empty, {wanted}")

    write_file("vessel.csv", "{vessel_csv}load_draft_m,3.2\nload_draft_m,3.1\n")
    expect run_tool() == bad_input("vessel.csv, line 7: load_draft_m was already given on line 6")
  })
}

test "files that are given in the wrong order are refused" with scenarios {
  with_tool(() => {
    names = ["vessel.csv", "table.csv", "survey.csv"]
    arguments = "{names[each(0..3)]} {names[each(0..3)]} {names[each(0..3)]}"
    if arguments == "vessel.csv table.csv survey.csv" { return }
    result = run_command(arguments)
    expect result.exit_code == 2 and result.stdout == ""
    expect result.stderr.contains("there's no column")
  })
}

test "a wrong command line is explained" with scenarios {
  with_tool(() => {
    expect run_command("vessel.csv table.csv x") == bad_input("x: no such file or folder")
    expect run_command("vessel.csv").exit_code == 2
    expect run_command("--help").stdout.contains("Trim is positive when the stern is deeper")
  })
}

test "the help gives the inputs for the two further corrections, and their signs" with scenarios {
  with_tool(() => {
    help = run_command("--help").stdout
    expect help.contains(
      each(
        "length_between_perpendiculars_m",
        "bow_marks_aft_m",
        "middle_marks_aft_m",
        "stern_marks_aft_m",
        "Forward is negative",
        "mtc_tm_per_cm",
      )
    )
  })
}

test "the help gives the load draft" with scenarios {
  with_tool(() => { expect run_command("--help").stdout.contains("load_draft_m") })
}

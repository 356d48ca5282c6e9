// Runs the real main on a simulated machine. This file tests the command line, and those in runs/
// test what's in the files, a subject to each.
import server/scenarios { CommandResult, run_command }
import ./example { Csv }

// Each file is the example's, unless the test gives another.
pub fn run_with(
  vessel: Csv = example.vessel,
  table: Csv = example.table,
  survey: Csv = example.survey,
) -> CommandResult {
  run_on(vessel.text(), table.text(), survey.text())
}

pub fn run_on(
  vessel: [u8],
  table: [u8],
  survey: [u8],
  arguments: Str = "vessel.csv table.csv survey.csv",
) -> CommandResult {
  var outcome = CommandResult {}
  files = [("vessel.csv", vessel), ("table.csv", table), ("survey.csv", survey)]
  scenarios.run(main, autostart: false, files: files, () => { outcome = run_command(arguments) })
  outcome
}

pub fn outside_table(visit: Str, reason: Str) -> CommandResult {
  stderr = """
    draft-survey: stopped, because the "{visit}" readings are outside the hydrostatic table.
    {reason}
    No weight is given, since it would be extrapolated.
    Check the readings, or use a table that covers them.

    """
  CommandResult { exit_code: 1, stderr }
}

pub fn bad_input(message: Str) -> CommandResult {
  CommandResult { exit_code: 2, stderr: "draft-survey: {message}\n" }
}

fn run_arguments(arguments: Str) -> CommandResult {
  run_on(example.vessel.text(), example.table.text(), example.survey.text(), arguments)
}

test "files that are given in the wrong order are refused" with scenarios {
  names = ["vessel.csv", "table.csv", "survey.csv"]
  arguments = "{names[each(0..3)]} {names[each(0..3)]} {names[each(0..3)]}"
  if arguments == "vessel.csv table.csv survey.csv" { return }
  result = run_arguments(arguments)
  expect result.exit_code == 2 and result.stdout == ""
  expect result.stderr.contains("there's no column")
}

test "a wrong command line is explained" with scenarios {
  expect run_arguments("vessel.csv table.csv x") == bad_input("x: no such file or folder")
  expect run_arguments("vessel.csv").exit_code == 2
}

test "the help gives the signs, and the inputs for the further corrections and the room"
    with scenarios {
  wanted = each(
    "Trim is positive when the stern is deeper",
    "Forward is negative",
    "length_between_perpendiculars_m",
    "bow_marks_aft_m",
    "middle_marks_aft_m",
    "stern_marks_aft_m",
    "mtc_tm_per_cm",
    "load_draft_m",
  )

  expect run_arguments("--help").stdout.contains(wanted)
}

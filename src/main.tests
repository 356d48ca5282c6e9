// Runs the real main on a simulated machine. The tests that use this are in runs/, by subject.
import server/scenarios { CommandResult, run_command, write_file }
import ./example { Csv }

const vessel_csv: Str = embed "../example/vessel.csv"
const table_csv: Str = embed "../example/table.csv"
const survey_csv: Str = embed "../example/survey.csv"
const raked_vessel_csv: Str = embed "../example/raked_vessel.csv"
const perpendiculars_txt: Str = embed "../test/reports/perpendiculars.txt"
const mtc_table_csv: Str = embed "../example/mtc_table.csv"
const mtc_txt: Str = embed "../test/reports/mtc.txt"
const light_bow_txt: Str = embed "../test/reports/light_bow.txt"
const falling_mtc_txt: Str = embed "../test/reports/falling_mtc.txt"
const room_txt: Str = embed "../test/reports/room.txt"
const overloaded_txt: Str = embed "../test/reports/overloaded.txt"
const at_load_draft_txt: Str = embed "../test/reports/at_load_draft.txt"
const room_on_a_row_txt: Str = embed "../test/reports/room_on_a_row.txt"
const deep_stern_txt: Str = embed "../test/reports/deep_stern.txt"
const sag_and_list_txt: Str = embed "../test/reports/sag_and_list.txt"
const on_the_limits_txt: Str = embed "../test/reports/on_the_limits.txt"

// Each file is the example's, unless the test gives another.
pub fn run_with(
  vessel: Csv = example.vessel,
  table: Csv = example.table,
  survey: Csv = example.survey,
) -> CommandResult {
  run_on(vessel.text(), table.text(), survey.text())
}

pub fn run_on(
  vessel: [u8],
  table: [u8],
  survey: [u8],
  arguments: Str = "vessel.csv table.csv survey.csv",
) -> CommandResult {
  var outcome = CommandResult {}
  files = [("vessel.csv", vessel), ("table.csv", table), ("survey.csv", survey)]
  scenarios.run(main, autostart: false, files: files, () => { outcome = run_command(arguments) })
  outcome
}

fn with_tool(scene: fn()) {
  scenarios.run(
    main,
    autostart: false,
    files: [("vessel.csv", vessel_csv), ("table.csv", table_csv), ("survey.csv", survey_csv)],
    scene,
  )
}

fn run_tool() -> CommandResult { run_command("vessel.csv table.csv survey.csv") }

// The example's survey, with other readings at the bow and the stern after loading.
fn survey_with_ends(
  bow_port: Str,
  bow_starboard: Str,
  stern_port: Str,
  stern_starboard: Str,
) -> Text {
  survey_csv
    .replace("2.70", bow_port)
    .replace("2.74", bow_starboard)
    .replace("2.98", stern_port)
    .replace("2.94", stern_starboard)
}

pub fn outside_table(visit: Str, reason: Str) -> CommandResult {
  stderr = """
    draft-survey: stopped, because the "{visit}" readings are outside the hydrostatic table.
    {reason}
    No weight is given, since it would be extrapolated.
    Check the readings, or use a table that covers them.

    """
  CommandResult { exit_code: 1, stderr }
}

pub fn bad_input(message: Str) -> CommandResult {
  CommandResult { exit_code: 2, stderr: "draft-survey: {message}\n" }
}

fn off_slope(line: Int, tonnes_per_cm: Str, rows: Str) -> CommandResult {
  bad_input(
    "table.csv, line {line}: tonnes_per_cm is {tonnes_per_cm}, but has to be from two thirds to one "
      + "and a half times the rise in displacement per cm, between {rows}. Check both rows"
  )
}

test "tonnes per metre aren't taken as tonnes per cm" with scenarios {
  with_tool(() => {
    table = """
      draft_m,displacement_t,tonnes_per_cm,lcf_aft_m
      0.50,415.5,842,0.69
      1.00,842.0,864,0.48
      1.50,1279.5,886,0.27
      2.00,1728.0,908,0.06
      2.50,2187.5,930,-0.15
      3.00,2658.0,952,-0.36
      3.50,3139.5,974,-0.57
      """
    write_file("table.csv", table)
    expect run_tool() == off_slope(2, "842", "415.5 t at 0.5 m and 842 t at 1 m")
  })
}

test "a slip in a displacement isn't billed as cargo" with scenarios {
  with_tool(() => {
    write_file("table.csv", table_csv.replace("2187.5", "2587.5"))
    expect run_tool() == off_slope(5, "9.08", "1728 t at 2 m and 2587.5 t at 2.5 m")
  })
}

test "a decimal comma can't shift a row that lacks an ignored cell" with scenarios {
  with_tool(() => {
    table = """
      draft_m,displacement_t,tonnes_per_cm,lcf_aft_m,kb_m
      0.50,415.5,8.42,0.69,0.25
      1.00,842.0,8.64,0.48,0.51
      1.50,1279.5,8.86,0.27,0.76
      2.00,1728.0,9.08,0.06,1.02
      2.50,2187.5,9.30,-0.15,1.27
      3.00,2658,5,9.52,-0.36
      3.50,3139.5,9.74,-0.57,1.79
      """
    write_file("table.csv", table)
    expect run_tool() == off_slope(7, "5", "2187.5 t at 2.5 m and 2658 t at 3 m")
  })
}

test "tonnes per cm may be just two thirds of the slope, or one and a half times it"
    with scenarios {
  with_tool(() => {
    table = "draft_m,displacement_t,tonnes_per_cm,lcf_aft_m\n0.5,400,6,0.69\n3.5,3100,13.5,-0.57\n"
    write_file("table.csv", table)
    result = run_tool()
    expect result.exit_code == 0 and result.stdout.ends_with("\nCargo loaded: 2,031.147 t\n")

    write_file("table.csv", table.replace("13.5", "13.5001"))
    expect run_tool() == off_slope(3, "13.5001", "400 t at 0.5 m and 3100 t at 3.5 m")

    write_file("table.csv", table.replace(",6,", ",5.9999,"))
    expect run_tool() == off_slope(2, "5.9999", "400 t at 0.5 m and 3100 t at 3.5 m")
  })
}

test "a row at the keel is checked too, though the survey doesn't use it" with scenarios {
  with_tool(() => {
    write_file("table.csv", table_csv.replace("lcf_aft_m\n", "lcf_aft_m\n0,0,0.5,0\n"))
    expect run_tool() == off_slope(2, "0.5", "0 t at 0 m and 415.5 t at 0.5 m")
  })
}

test "perpendiculars add section 1a, and its drafts are the ones that are used" with scenarios {
  with_tool(() => {
    write_file("vessel.csv", raked_vessel_csv)
    expect run_tool() == CommandResult { stdout: perpendiculars_txt }
  })
}

test "it's the corrected drafts that have to be in the table" with scenarios {
  with_tool(() => {
    write_file("vessel.csv", raked_vessel_csv)
    survey = """
      item,before,after
      bow_port_m,0.25,2.7
      bow_starboard_m,0.25,2.74
      middle_port_m,0.51,2.86
      middle_starboard_m,0.51,2.9
      stern_port_m,0.79,2.98
      stern_starboard_m,0.79,2.94
      density_t_m3,1.012,1.014
      ballast_t,60,12.5
      fuel_t,4.2,3.9
      """
    write_file("survey.csv", survey)
    reason = """
      The mean draft is 0.49875 m, but the table only covers 0.500 to 3.500 m.
      It's the weighted mean of bow 0.210 m, middle 0.495 m and stern 0.810 m.
      """
    expect run_tool() == outside_table("before", reason)
  })
}

test "a reversed sign on the stern marks is refused" with scenarios {
  with_tool(() => {
    write_file("vessel.csv", raked_vessel_csv.replace("-2", "2"))
    expect run_tool() == bad_input(
      "vessel.csv: length_between_marks_m is 54 m, but length_between_perpendiculars_m - "
        + "bow_marks_aft_m + stern_marks_aft_m is 58 m. Check the signs: marks that lie aft of "
        + "their perpendicular are positive, and those forward of it are negative"
    )
  })
}

test "marks that are left out aren't taken to be at midships" with scenarios {
  with_tool(() => {
    write_file("vessel.csv", raked_vessel_csv.replace("middle_marks_aft_m,1.5\n", ""))
    expect run_tool() == bad_input(
      "vessel.csv: there's no row for middle_marks_aft_m. The four items for the perpendiculars "
        + "go together, so give all of them or none"
    )
  })
}

test "an MTC column adds the second trim correction" with scenarios {
  with_tool(() => {
    write_file("table.csv", mtc_table_csv)
    expect run_tool() == CommandResult { stdout: mtc_txt }
  })
}

test "an MTC column whose name is nearly right is refused, and not dropped" with scenarios {
  with_tool(() => {
    name = each("mtc_tm_per_cm\u{a0}", "mtc_tm_per_cm\u{200b}", "mtc_tm_per_cm\u{b}", "MTC")
    write_file("vessel.csv", raked_vessel_csv)
    write_file("table.csv", mtc_table_csv.replace("mtc_tm_per_cm", name))
    write_file("survey.csv", survey_with_ends("2.10", "2.14", "3.58", "3.54"))
    expect run_tool() == bad_input(
      "table.csv, line 1: column 5 looks like mtc_tm_per_cm, but doesn't have exactly that name. "
        + "The difference may be invisible, so retype that heading or remove the column"
    )
  })
}

test "both work together, even with the bow clear of the water" with scenarios {
  with_tool(() => {
    write_file("vessel.csv", raked_vessel_csv)
    write_file("table.csv", mtc_table_csv)
    survey = """
      item,before,after
      bow_port_m,2.75,0.04
      bow_starboard_m,2.77,0.06
      middle_port_m,2.48,0.66
      middle_starboard_m,2.49,0.68
      stern_port_m,2.21,1.21
      stern_starboard_m,2.23,1.23
      density_t_m3,1.012,1.014
      ballast_t,0,12.5
      fuel_t,4.2,3.9
      """
    write_file("survey.csv", survey)
    expect run_tool() == CommandResult { stdout: light_bow_txt }
  })
}

test "an MTC that falls takes weight away" with scenarios {
  with_tool(() => {
    write_file("vessel.csv", raked_vessel_csv)
    write_file("table.csv", mtc_table_csv.replace("-0.57,57", "-0.57,48.9"))
    survey = """
      item,before,after
      bow_port_m,0.54,3.02
      bow_starboard_m,0.56,3.02
      middle_port_m,0.62,3.51
      middle_starboard_m,0.65,3.51
      stern_port_m,0.75,3.96
      stern_starboard_m,0.77,3.96
      density_t_m3,1.012,1.014
      ballast_t,60,12.5
      fuel_t,4.2,3.9
      """
    write_file("survey.csv", survey)
    expect run_tool() == CommandResult { stdout: falling_mtc_txt }
  })
}

test "a second correction that leaves the table is explained beside the first" with scenarios {
  with_tool(() => {
    write_file("table.csv", mtc_table_csv)
    survey = """
      item,before,after
      bow_port_m,0.54,3.986
      bow_starboard_m,0.56,3.986
      middle_port_m,0.62,3.486
      middle_starboard_m,0.65,3.486
      stern_port_m,0.75,2.986
      stern_starboard_m,0.77,2.986
      density_t_m3,1.012,1.014
      ballast_t,60,12.5
      fuel_t,4.2,3.9
      """
    write_file("survey.csv", survey)
    reason = """
      The mean draft of 3.486 m gives 3,126.018 t.
      The correction for a trim of -1.000 m is 10.169 t.
      The second trim correction is 6.296 t.
      That makes 3,142.483 t, but the table only covers 415.500 to 3,139.500 t.
      """
    expect run_tool() == outside_table("after", reason)
  })
}

test "a load draft adds section 7, and the cargo is still the last line" with scenarios {
  with_tool(() => {
    write_file("vessel.csv", "{vessel_csv}load_draft_m,3.2\n")
    expect run_tool() == CommandResult { stdout: room_txt }
  })
}

test "an overloaded barge gets its report, and its load draft isn't corrected" with scenarios {
  with_tool(() => {
    write_file("vessel.csv", raked_vessel_csv.replace("1.025\n", "1.025\nload_draft_m,2.75\n"))
    write_file("table.csv", mtc_table_csv)
    expect run_tool() == CommandResult { stdout: overloaded_txt }
  })
}

test "a barge that's level at its load draft has no room left" with scenarios {
  with_tool(() => {
    write_file("vessel.csv", "{vessel_csv}load_draft_m,2.937\n")
    survey = """
      item,before,after
      bow_port_m,0.54,2.937
      bow_starboard_m,0.56,2.937
      middle_port_m,0.62,2.937
      middle_starboard_m,0.65,2.937
      stern_port_m,0.75,2.937
      stern_starboard_m,0.77,2.937
      density_t_m3,1.012,0.9985
      ballast_t,60,12.5
      fuel_t,4.2,3.9
      """
    write_file("survey.csv", survey)
    expect run_tool() == CommandResult { stdout: at_load_draft_txt }
  })
}

test "a load draft that's on a row uses that row and the shallower one" with scenarios {
  with_tool(() => {
    write_file("vessel.csv", "{vessel_csv}load_draft_m,3\n")
    write_file("survey.csv", survey_csv.replace("before,after", "after,before"))
    expect run_tool() == CommandResult { stdout: room_on_a_row_txt }
  })
}

test "a stern that's past the load draft gets a warning, though there's room" with scenarios {
  with_tool(() => {
    write_file("vessel.csv", "{vessel_csv}load_draft_m,3.2\n")
    write_file("survey.csv", survey_with_ends("2.10", "2.14", "3.58", "3.54"))
    expect run_tool() == CommandResult { stdout: deep_stern_txt }
  })
}

test "so does a sag past it, but not a list that just reaches it" with scenarios {
  with_tool(() => {
    write_file("vessel.csv", "{vessel_csv}load_draft_m,3.2\n")
    survey = """
      item,before,after
      bow_port_m,3.05,3.2
      bow_starboard_m,3.05,2.9
      middle_port_m,3.21,3.2
      middle_starboard_m,3.23,2.9
      stern_port_m,3.05,3.2
      stern_starboard_m,3.05,2.9
      density_t_m3,1.012,1.014
      ballast_t,60,12.5
      fuel_t,4.2,3.9
      """
    write_file("survey.csv", survey)
    expect run_tool() == CommandResult { stdout: sag_and_list_txt }
  })
}

test "a load draft outside the table stops with an explanation, and no report" with scenarios {
  with_tool(() => {
    draft = each("0.000", "0.499999", "3.500001")
    write_file("vessel.csv", "{vessel_csv}load_draft_m,{draft}\n")
    stderr = """
      draft-survey: stopped, because the load draft is outside the hydrostatic table.
      It's {draft} m, but the table only covers 0.500 to 3.500 m.
      No weight is given, since the room left would be extrapolated.
      Check load_draft_m, or use a table that covers it. For the cargo alone, leave that item out.

      """
    expect run_tool() == CommandResult { exit_code: 1, stderr }
  })
}

test "a load draft that's negative, empty or repeated is a mistake in the vessel file"
    with scenarios {
  with_tool(() => {
    wanted = "but has to be metres from 0 to 1000, with at most 6 decimal places"
    write_file("vessel.csv", "{vessel_csv}load_draft_m,-0.1\n")
    expect run_tool() == bad_input("vessel.csv, line 6: load_draft_m (value) is \"-0.1\", {wanted}")

    write_file("vessel.csv", "{vessel_csv}load_draft_m,\n")
    expect run_tool() == bad_input("vessel.csv, line 6: load_draft_m (value) is empty, {wanted}")

    write_file("vessel.csv", "{vessel_csv}load_draft_m,3.2\nload_draft_m,3.1\n")
    expect run_tool() == bad_input("vessel.csv, line 7: load_draft_m was already given on line 6")
  })
}

test "a mistake is reported with its file and line" with scenarios {
  with_tool(() => {
    write_file("survey.csv", survey_csv.replace("1.014", "1014"))
    expect run_tool() == bad_input(
      "survey.csv, line 8: density_t_m3 (after) is \"1014\", but has to be tonnes per cubic metre "
        + "from 0.95 to 1.05, with at most 6 decimal places"
    )

    write_file("table.csv", table_csv.replace("1728.0", "172.8"))
    expect run_tool() == bad_input(
      "table.csv, line 5: draft_m and displacement_t both have to be greater than in the row above"
    )

    write_file("vessel.csv", vessel_csv.replace("end_weight,1\n", ""))
    expect run_tool() == bad_input("vessel.csv: there's no row for end_weight")
  })
}

test "an LCF that's measured from the stern is refused, by this vessel's length" with scenarios {
  with_tool(() => {
    write_file("table.csv", table_csv.replace("-0.15", "27.15"))
    expect run_tool() == bad_input(
      "table.csv, line 6: lcf_aft_m is 27.15 m, but may be at most 13.5 m either way, which is a "
        + "quarter of the 54 m between the marks. Measure it from the middle marks"
    )
  })
}

test "so is a whole table that's measured from the stern, of a barge that pivots aft"
    with scenarios {
  with_tool(() => {
    table = """
      draft_m,displacement_t,tonnes_per_cm,lcf_aft_m
      0.5,415.5,8.42,25.31
      1,842,8.64,25.52
      1.5,1279.5,8.86,25.73
      2,1728,9.08,25.94
      2.5,2187.5,9.3,26.15
      3,2658,9.52,26.36
      3.5,3139.5,9.74,26.57
      """
    write_file("table.csv", table)
    write_file("survey.csv", survey_with_ends("2.40", "2.44", "3.28", "3.24"))
    expect run_tool() == bad_input(
      "table.csv, line 2: lcf_aft_m is 25.31 m, but may be at most 13.5 m either way, which is a "
        + "quarter of the 54 m between the marks. Measure it from the middle marks"
    )
  })
}

test "a density that no harbour has is refused, whether it's measured or the table's"
    with scenarios {
  with_tool(() => {
    wanted = "but has to be tonnes per cubic metre from 0.95 to 1.05, with at most 6 decimal places"
    write_file("survey.csv", survey_csv.replace("1.014", "1.14"))
    expect run_tool() == bad_input("survey.csv, line 8: density_t_m3 (after) is \"1.14\", {wanted}")

    write_file("vessel.csv", vessel_csv.replace("1.025", "1.25"))
    expect run_tool()
      == bad_input("vessel.csv, line 5: table_density_t_m3 (value) is \"1.25\", {wanted}")
  })
}

test "ditto marks can't hide a row, whatever ends the line between them" with scenarios {
  with_tool(() => {
    line_break = each("\n", "\r", "\u{b}", "\u{c}", "\u{85}", "\u{2028}", "\u{2029}")
    table = """
      draft_m,displacement_t,tonnes_per_cm,lcf_aft_m,remarks
      0.5,415.5,8.42,0.69,
      1,842,8.64,0.48,
      1.5,1279.5,8.86,0.27,
      2,1728,9.08,0.06,
      2.5,2187.5,9.3,-0.15,"{line_break}3,2658,9.52,-0.36,"
      3.5,3139.5,9.74,-0.57,
      """
    write_file("table.csv", table)
    expect run_tool() == bad_input(
      "table.csv, line 6: a quote isn't closed on its line, and could hide other rows. Remove it, "
        + "or keep its cell on one line"
    )
  })
}

test "LCFs and densities on their limits are accepted, among harmless columns" with scenarios {
  with_tool(() => {
    table = """
      draft_m,displacement_t,tonnes_per_cm,lcf_aft_m,KMT cm,remarks
      0.5,415.5,8.42,0.69,900,
      1,842,8.64,0.48,900,
      1.5,1279.5,8.86,15,900,
      2,1728,9.08,-15,900,
      2.5,2187.5,9.3,-0.15,900,"sounded, 2019"
      3,2658,9.52,-0.36,900,
      3.5,3139.5,9.74,-0.57,900,
      """
    write_file("vessel.csv", raked_vessel_csv)
    write_file("table.csv", table)
    write_file("survey.csv", survey_csv.replace("1.012,1.014", "0.95,1.05"))
    expect run_tool() == CommandResult { stdout: on_the_limits_txt }
  })
}

test "an empty cell isn't taken as zero" with scenarios {
  with_tool(() => {
    write_file("survey.csv", survey_csv.replace("12.5", ""))
    expect run_tool() == bad_input(
      "survey.csv, line 9: ballast_t (after) is empty, but has to be tonnes from 0 to 10000000, "
        + "with at most 3 decimal places"
    )
  })
}

test "a file that isn't UTF-8 is refused, and not repaired" with scenarios {
  with_tool(() => {
    write_file("survey.csv", concat([survey_csv, [0xa0]]))
    expect run_tool() == bad_input("survey.csv: it isn't UTF-8 text")
  })
}

test "files that are given in the wrong order are refused" with scenarios {
  with_tool(() => {
    names = ["vessel.csv", "table.csv", "survey.csv"]
    arguments = "{names[each(0..3)]} {names[each(0..3)]} {names[each(0..3)]}"
    if arguments == "vessel.csv table.csv survey.csv" { return }
    result = run_command(arguments)
    expect result.exit_code == 2 and result.stdout == ""
    expect result.stderr.contains("there's no column")
  })
}

test "a wrong command line is explained" with scenarios {
  with_tool(() => {
    expect run_command("vessel.csv table.csv x") == bad_input("x: no such file or folder")
    expect run_command("vessel.csv").exit_code == 2
    expect run_command("--help").stdout.contains("Trim is positive when the stern is deeper")
  })
}

test "the help gives the inputs for the two further corrections, and their signs" with scenarios {
  with_tool(() => {
    help = run_command("--help").stdout
    expect help.contains(
      each(
        "length_between_perpendiculars_m",
        "bow_marks_aft_m",
        "middle_marks_aft_m",
        "stern_marks_aft_m",
        "Forward is negative",
        "mtc_tm_per_cm",
      )
    )
  })
}

test "the help gives the load draft" with scenarios {
  with_tool(() => { expect run_command("--help").stdout.contains("load_draft_m") })
}

// Files that are written in unusual ways, and still say the same.
import server/scenarios { CommandResult }
import ../example
import ../main { run_on }

const raked_report: Str = embed "../../example/raked_report.txt"

test "order, case, spaces, quotes, spare columns and a number's spelling change nothing"
    with scenarios {
  vessel = """
    \u{feff},
    Value,Item
     -2 ,STERN_MARKS_AFT_M
     1.5 ,MIDDLE_MARKS_AFT_M
     4 ,BOW_MARKS_AFT_M
     60 ,LENGTH_BETWEEN_PERPENDICULARS_M
     1.025 ,TABLE_DENSITY_T_M3
     6 ,MIDDLE_WEIGHT
     1 ,END_WEIGHT
     54 ,LENGTH_BETWEEN_MARKS_M

    """
  table = """
    MTC,mtc_tm_per_cm,LCF_aft_m,,Draft_m,displacement_t,tonnes_per_cm,
    see note,38.2,"0.69",,0.5,415.5,8.42,
    see note,41,"0.48",,1,842,8.64,
    see note,43.9,"0.27",,1.5,1279.5,8.86,
    see note,47,"0.06",,2,1728,9.08,
    see note,50.2,"-0.15",,2.5,2187.5,9.3,
    see note,53.5,"-0.36",,3,2658,9.52,
    see note,57,"-0.57",,3.5,3139.5,9.74,
    ,,,,,,,

    """
  survey = example.survey
    .with_cell("bow_port_m", "before", ".54")
    .with_cell("ballast_t", "before", "60.")
    .with_cell("ballast_t", "after", "1.25e1")
    .with_cell("fuel_t", "before", "+4.2")
    .with_cell("fuel_t", "after", "3.90000")

  // The title gives the files' names.
  stdout =
    raked_report.replace("raked_vessel.csv", "vessel.csv").replace("mtc_table.csv", "table.csv")
  expect run_on(vessel.replace("\n", "\r\n"), table.replace("\n", "\r\n"), survey.text())
    == CommandResult { stdout }
}

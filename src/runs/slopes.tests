// The limit on how far a table's tonnes per cm may be from its slope.
import server/scenarios { CommandResult }
import ../example { Csv }
import ../main { bad_input, run_with }

fn off_slope(line: Int, tonnes_per_cm: Str, rows: Str) -> CommandResult {
  bad_input(
    "table.csv, line {line}: tonnes_per_cm is {tonnes_per_cm}, but has to be from two thirds to one "
      + "and a half times the rise in displacement per cm, between {rows}. Check both rows"
  )
}

test "tonnes per metre aren't taken as tonnes per cm" with scenarios {
  table =
    example.table.with_column("tonnes_per_cm", ["842", "864", "886", "908", "930", "952", "974"])
  expect run_with(table: table) == off_slope(2, "842", "415.5 t at 0.5 m and 842 t at 1 m")
}

test "a slip in a displacement isn't billed as cargo" with scenarios {
  table = example.table.with_cell("2.50", "displacement_t", "2587.5")
  expect run_with(table: table) == off_slope(5, "9.08", "1728 t at 2 m and 2587.5 t at 2.5 m")
}

test "a decimal comma can't shift a row that lacks an ignored cell" with scenarios {
  table = example.table.with_column("kb_m", [
    "0.25", "0.51", "0.76", "1.02", "1.27", "1.53", "1.79",
  ])
    .without_row("3.00")
    .with_row(["3.00", "2658,5", "9.52", "-0.36"], below: "2.50")
  expect run_with(table: table) == off_slope(7, "5", "2187.5 t at 2.5 m and 2658 t at 3 m")
}

test "tonnes per cm may be just two thirds of the slope, or one and a half times it"
    with scenarios {
  // The slope is 9 t per cm.
  table = Csv("draft_m,displacement_t,tonnes_per_cm,lcf_aft_m\n0.5,400,6,0.69\n3.5,3100,13.5,-0.57")
  result = run_with(table: table)
  expect result.exit_code == 0 and result.stdout.ends_with("\nCargo loaded: 2,031.147 t\n")

  rows = "400 t at 0.5 m and 3100 t at 3.5 m"
  expect run_with(table: table.with_cell("3.5", "tonnes_per_cm", "13.5001"))
    == off_slope(3, "13.5001", rows)
  expect run_with(table: table.with_cell("0.5", "tonnes_per_cm", "5.9999"))
    == off_slope(2, "5.9999", rows)
}

test "a row at the keel is held to its slope, though the survey doesn't use it" with scenarios {
  table = example.table.with_row(["0", "0", "0.5", "0"], below: "draft_m")
  expect run_with(table: table) == off_slope(2, "0.5", "0 t at 0 m and 415.5 t at 0.5 m")
}

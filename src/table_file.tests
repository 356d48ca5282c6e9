import random
import ./damage { Damage }
import ./grids { Rises }
import ./perpendiculars { Perpendiculars }
import ./samples

const table_header = "draft_m,displacement_t,tonnes_per_cm,lcf_aft_m\n"

test "a table is read, and columns that aren't needed are ignored" {
  text = """
    draft_m,displacement_t,kmt,tonnes_per_cm,lcf_aft_m
    0.5,400,31,8.6,-0.3
    1.5,1290,35,9.2,0.1
    3,2715,,9.8,0.7
    """
  expect read_table(text, samples.vessel).rows == samples.table().rows
}

test "two ditto marks can't turn a row into a remark" {
  text = """
    draft_m,displacement_t,tonnes_per_cm,lcf_aft_m,remarks
    2.00,1728.0,9.08,0.06,measured
    2.50,2187.5,9.30,-0.15,"
    3.00,2658.0,9.52,-0.36,"
    3.50,3139.5,9.74,-0.57,
    """
  expect read_table(text, samples.vessel) fails Mistake { line: some(3), .. }
}

test "a table with fewer than two rows is refused" {
  expect read_table(table_header + each("", "1,100,1,0\n"), samples.vessel) fails Mistake {
    line: none,
    ..,
  }
}

test "a row that's out of order is refused by its line" {
  row = each("1,300,1,0", "2,300,1,0", "3,200,1,0", "3,30,1,0")
  expect read_table("{table_header}1,100,1,0\n\n2,200,1,0\n{row}\n", samples.vessel) fails Mistake {
    line: some(5),
    ..,
  }
}

test "a row that's off its slope is refused by its line, once there's no other mistake" {
  text = "{table_header}1,100,1,0\n\n2,200,9,0\n"
  expect read_table(text, samples.vessel) fails Mistake { line: some(4), .. }
  expect read_table(
    text + each("3,200,1,0", "3,300,1,26", "3,300,x,0"),
    samples.vessel,
  ) fails Mistake { line: some(5), .. }
}

test "the pivot may be a quarter of the length between the marks away, and no more" {
  expect read_table("{table_header}1,100,1,-12.5\n2,200,1,12.5\n", samples.vessel).rows.size == 2

  pivot = each("", "-") + each("12.500001", "25.001", "25310")
  text = "{table_header}1,100,1,0\n2,200,1,{pivot}\n"
  expect read_table(text, samples.vessel) fails Mistake(mistake)
    and mistake == Mistake {
      line: 3,
      message: "lcf_aft_m is {pivot} m, but may be at most 12.5 m either way, which is a quarter "
        + "of the 50 m between the marks. Measure it from the middle marks",
    }
}

test "perpendiculars set the limit on the pivot, whether they're outside the marks or inside" {
  hull = Perpendiculars { length: 48, bow_marks_aft: -4, middle_marks_aft: 9, stern_marks_aft: 2 }
  (vessel, limit) =
    each((samples.raked_vessel, 15), (Vessel { ..samples.raked_vessel, perpendiculars: hull }, 12))
  expect read_table("{table_header}1,100,1,-{limit}\n2,200,1,{limit}\n", vessel).rows.size == 2

  pivot = "{each("", "-")}{limit}.000001"
  expect read_table("{table_header}1,100,1,0\n2,200,1,{pivot}\n", vessel) fails Mistake(mistake)
    and mistake == Mistake {
      line: 3,
      message: "lcf_aft_m is {pivot} m, but may be at most {limit} m either way, which is a "
        + "quarter of the {limit * 4} m between the perpendiculars. Measure it from midships",
    }
}

test "a pivot that isn't a number is told what a position has to be" {
  expect read_table("{table_header}1,100,1,0.36F\n", samples.vessel) fails Mistake(mistake)
    and mistake.message
      == "lcf_aft_m is \"0.36F\", but has to be metres from -1000 to 1000, "
        + "with at most 6 decimal places"
}

test "a quarter of the length is never rounded up" {
  vessel = Vessel { ..samples.vessel, length_between_marks: 50.000003 }
  expect read_table("{table_header}1,100,1,-12.5\n2,200,1,12.5\n", vessel) succeeds
  expect read_table(
    "{table_header}1,100,1,0\n2,200,1,{each("", "-")}12.500001\n",
    vessel,
  ) fails Mistake { line: some(3), .. }
}

const mtc_header = "draft_m,displacement_t,tonnes_per_cm,lcf_aft_m,mtc_tm_per_cm\n"

test "a table with MTC has to span 0.5 m, which is checked ahead of its slopes" {
  expect read_table("{mtc_header}1,100,1,0,9\n1.5,150,1,0,8\n", samples.vessel).last().mtc == 8
  expect read_table("{table_header}1,100,1,0\n1.499999,150,1,0\n", samples.vessel) succeeds

  text = "{mtc_header}1,100,1,0,9\n1.499999,150,{each(1, 9)},0,8\n"
  expect read_table(text, samples.vessel) fails Mistake(mistake)
    and mistake == Mistake {
      message: "the table only spans 0.499999 m of draft, but with mtc_tm_per_cm it has to span at "
        + "least 0.5 m. Add rows, or leave that column out",
    }
}

test "an MTC column that's empty isn't taken as left out" {
  expect read_table("{mtc_header}1,100,1,0,\n2,200,1,0,\n", samples.vessel) fails Mistake(mistake)
    and mistake == Mistake {
      line: 2,
      message: "mtc_tm_per_cm is empty, but has to be tonne-metres per centimetre, above 0 and up "
        + "to 1000000, with at most 3 decimal places",
    }
}

test "an MTC column behind a second byte-order mark isn't taken as left out" {
  text = "\u{feff}\u{feff}mtc_tm_per_cm,{table_header}9,1,100,1,0\n8,2,200,1,0\n"
  expect read_table(text, samples.vessel) fails Mistake { line: some(1), .. }
}

test "a column that looks like MTC is reported after the header's other mistakes, and ahead of any row" {
  expect read_table("{table_header.trim()},mtc\n1,\"100\n", samples.vessel) fails Mistake {
    line: some(1),
    ..,
  }

  expect read_table("draft_m,mtc\n1,9\n", samples.vessel) fails Mistake(mistake)
    and mistake.message.starts_with("there's no column displacement_t")
}

fn table_with_column(name: Str) -> Text {
  "\n{table_header.trim()},{name}\n1,100,1,0,9\n2,200,1,0,8\n"
}

test "a column looks like MTC just when its letters begin with mtc" {
  alike = each("mtc", "M.T.C.", "5 mTc", "MT cm", "\u{394}MTC", "mtc_tm_per_cm2", "\"mt\nc\"")
  expect read_table(table_with_column(alike), samples.vessel) fails Mistake { line: some(2), .. }

  other = each("", "mt", "KMT cm", "MCT", "dMTC", "m_t_per_cm")
  expect read_table(table_with_column(other), samples.vessel).last().mtc is none
}

test "a table reads back, however its file is arranged, among other columns" (
  rises: Rises,
  vessel: Vessel,
  seed: u64,
) {
  rows = grids.rising_rows(rises, vessel.trim_span().length)
  var rng = random.new(seed), grid = grids.of_table(rows)
  like_mtc = if rows[0].mtc is none { "KMT cm" } else { "mtc" }
  for name in [like_mtc, "", "draft", "", "lcf_aft_m2"] {
    if rng.chance(0.5) { continue }
    grid[0].push(name)
    for edit row in grid[1..] { row.push(grids.pick(["", "7.5", "one, two"], edit rng)) }
  }

  grids.shuffle_columns(edit grid, edit rng)
  expect read_table(grids.export(grid, edit rng).text, vessel).rows == rows
}

test "a damaged table is refused, at the line that's wrong" (
  rises: Rises,
  vessel: Vessel,
  seed: u64,
) {
  var rng = random.new(seed)
  grid = grids.of_table(grids.rising_rows(rises, vessel.trim_span().length))
  for damage in Damage.all.filter(kind => kind.of_tables) {
    damaged = damage.apply(grid, edit rng)
    expect read_table(damaged.text, vessel) fails Mistake(mistake) and mistake.line == damaged.line
  }
}

test "a table that's measured from either end is refused, whichever way it counts" (
  rises: Rises,
  drawn: Vessel,
  hull: Perpendiculars?,
) {
  vessel = grids.with_perpendiculars(drawn, hull)
  length = Metres(vessel.trim_span().length)
  (end, direction, reach) = (length.div(2, :down) * each(1, -1), each(1, -1), length.div(5, :down))
  var rows = grids.rising_rows(rises, vessel.trim_span().length)
  for edit row in rows {
    row.pivot = (Metres(row.pivot).clamp(-reach, reach) - end) * direction
  }

  text = grids.of_table(rows).map(cells => cells.join(",")).join("\n")
  expect read_table(text, vessel) fails Mistake { line: some(2), .. }
}

test "a table's rows are never put back in order" (rises: Rises, vessel: Vessel, seed: u64) {
  var rng = random.new(seed)
  var grid = grids.of_table(grids.rising_rows(rises, vessel.trim_span().length))
  row = 2 + rng.below(grid.size - 2)
  grid.swap(row - 1, row)
  file = grids.export(grid, edit rng)
  expect read_table(file.text, vessel) fails Mistake(mistake) and mistake.line == file.lines[row]
}

test "no stray character in its heading can lose the MTC" (strays: List<Char>, seed: u64) {
  var rng = random.new(seed)
  var heading = grids.pick(["mtc_tm_per_cm", "MTC", "M.T.C.", "Mtc (t m/cm)"], edit rng).char_list()
  for stray in strays.filter(character => character.lower_ascii() is not 'a'..='z') {
    heading.insert(rng.below(heading.size + 1), stray)
  }

  rows = samples.table().rows.map(row => Row { ..row, mtc: 30 })
  var grid = grids.of_table(rows)
  grid[0][4] = heading.map(character => "{character}").join("")
  grids.shuffle_columns(edit grid, edit rng)
  table = read_table(grids.export(grid, edit rng).text, samples.vessel) catch _ { return }
  expect table.rows == rows
}

test "no remark can lose or change a row of the table" (rises: Rises, vessel: Vessel, seed: u64) {
  rows = grids.rising_rows(rises, vessel.trim_span().length)
  var rng = random.new(seed), grid = grids.of_table(rows)
  for edit cells in grid { cells.push(typed_remark(edit rng)) }
  grids.shuffle_columns(edit grid, edit rng)

  // It's typed by hand, a row to a line, so nothing is quoted for CSV's sake.
  text = grid.map(cells => cells.join(",")).join(grids.pick(["\n", "\r\n"], edit rng))
  table = read_table(text, vessel) catch _ { return }
  expect table.rows == rows
}

test "two ditto marks are refused at the first, whatever ends the lines between them" (
  rises: Rises,
  vessel: Vessel,
  seed: u64,
) {
  rows = grids.rising_rows(rises, vessel.trim_span().length)
  var rng = random.new(seed), grid = grids.of_table(rows)
  first = rng.below(grid.size - 1)
  last = first + 1 + rng.below(grid.size - first - 1)
  for index, edit cells in grid {
    cells.push(if index == first or index == last { "\"" } else { "" })
  }

  grids.shuffle_columns(edit grid, edit rng)

  // These are all that Unicode says must end a line.
  line_break = each("\n", "\r\n", "\r", "\u{b}", "\u{c}", "\u{85}", "\u{2028}", "\u{2029}")
  var text = ""
  for index, cells in grid {
    text += cells.join(",") + if first <= index < last { line_break } else { "\n" }
  }

  expect read_table(text, vessel) fails Mistake(mistake) and mistake.line == first + 1
}

// Half are empty, so that many tables are accepted.
fn typed_remark(edit rng: random.Rng) -> Text {
  if rng.chance(0.5) { return "" }
  grids.pick(
    ["light", "\"", "\"\"", "\"light", "9' 10\"", "\"light, dry\"", "\",", ",\""],
    edit rng,
  )
}

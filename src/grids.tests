// Writes the input files from their values, in any of the ways that a person or a spreadsheet
// might. The names are spelled out again from README.md, so that a slip in the readers isn't
// shared.
import random { Rng }
import ./hydrostatics { Row }
import ./perpendiculars { Perpendiculars }
import ./survey { Condition, Survey }
import ./units { Immersion, Length, Metres, Mtc, Position, Tonnes, TonnesPerCm }
import ./vessel { Vessel }

// A file's cells, with the header first.
pub type Grid = List<List<Text>>

pub fn of_vessel(vessel: Vessel) -> Grid {
  var grid: Grid = [
    ["item", "value"],
    ["length_between_marks_m", "{vessel.length_between_marks}"],
    ["end_weight", "{vessel.factors.ends}"],
    ["middle_weight", "{vessel.factors.middle}"],
    ["table_density_t_m3", "{vessel.table_density}"],
    ["max_side_difference_m", "{vessel.max_side_difference}"],
  ]

  if vessel.perpendiculars is some(hull) {
    grid.push(["length_between_perpendiculars_m", "{hull.length}"])
    grid.push(["bow_marks_aft_m", "{hull.bow_marks_aft}"])
    grid.push(["middle_marks_aft_m", "{hull.middle_marks_aft}"])
    grid.push(["stern_marks_aft_m", "{hull.stern_marks_aft}"])
  }

  if vessel.load_draft is some(draft) { grid.push(["load_draft_m", "{draft}"]) }
  grid
}

// A vessel that's drawn at random seldom has perpendiculars, since its two lengths have to agree.
pub fn with_perpendiculars(vessel: Vessel, perpendiculars: Perpendiculars?) -> Vessel {
  hull = perpendiculars else return vessel
  length = Length.of(hull.length - hull.bow_marks_aft + hull.stern_marks_aft) else return vessel
  Vessel { ..vessel, length_between_marks: length, perpendiculars }
}

pub fn of_survey(survey: Survey) -> Grid {
  var grid: Grid = [["item", "before", "after"]]
  after = items(survey.after)
  for index, (item, before) in items(survey.before) { grid.push([item, before, after[index].1]) }
  grid
}

fn items(condition: Condition) -> List<(Text, Text)> {
  readings = condition.readings
  [
    ("bow_port_m", "{readings.bow.port_side}"),
    ("bow_starboard_m", "{readings.bow.starboard_side}"),
    ("middle_port_m", "{readings.middle.port_side}"),
    ("middle_starboard_m", "{readings.middle.starboard_side}"),
    ("stern_port_m", "{readings.stern.port_side}"),
    ("stern_starboard_m", "{readings.stern.starboard_side}"),
    ("density_t_m3", "{condition.density}"),
    ("ballast_t", "{condition.ballast}"),
    ("fuel_t", "{condition.fuel}"),
  ]
}

pub fn of_table(rows: [Row]) -> Grid {
  var grid: Grid = [["draft_m", "displacement_t", "tonnes_per_cm", "lcf_aft_m"]]
  if rows[0].mtc is not none { grid[0].push("mtc_tm_per_cm") }
  for row in rows {
    grid.push(["{row.draft}", "{row.displacement}", "{row.immersion}", "{row.pivot}"])
    if row.mtc is some(mtc) { grid[grid.size - 1].push("{mtc}") }
  }

  grid
}

// How far it is from a row of a table to the next one, and that row's other columns.
pub data Rise { decimetres: Decimetres, immersion: Immersion, pivot: Position, mtc: Mtc? }

// With more, the heaviest table would be out of range.
pub type Decimetres = Int where 1 <= it <= 9
pub type Rises = List<Rise> where 2 <= it.size <= 12

// The rows of a valid table, for a vessel of this length. The slope below each row is about its own
// tonnes per cm, and the next row's is within a quarter of that. It has MTC if its first rise does
// and it spans enough draft.
pub fn rising_rows(rises: Rises, length: Length) -> List<Row> {
  var rows = List<Row>(), draft = Metres(0), displacement = Tonnes(0)
  var immersion = TonnesPerCm(rises[0].immersion)
  reach = Metres(length).div(4, :down)
  is_long = rises[..rises.size - 1].sum(rise => rise.decimetres) >= 5
  first_mtc = if is_long { rises[0].mtc } else { none }
  for rise in rises {
    pivot = Metres(rise.pivot).clamp(-reach, reach)
    quarter = immersion.div(4, :down)
    immersion = TonnesPerCm(rise.immersion).clamp(immersion - quarter, immersion + quarter)
    mtc = first_mtc.map(first => rise.mtc else first)
    rows.push(Row { draft, displacement, immersion, pivot, mtc })
    draft += Metres.units(100_000 * rise.decimetres + 1)
    displacement += Tonnes.units(immersion.units * rise.decimetres)
  }

  rows
}

pub fn shuffle_rows(edit grid: Grid, edit rng: Rng) { rng.shuffle(edit grid[1..]) }

pub fn shuffle_columns(edit grid: Grid, edit rng: Rng) {
  for column in 1..grid[0].size {
    other = rng.below(column + 1)
    for edit row in grid { row.swap(column, other) }
  }
}

// A file's text, and the line on which each row of its grid is.
pub data File { text: Text, lines: List<Int> }

// Varies everything that NOTES.md says makes no difference, apart from the order.
pub fn export(grid: Grid, edit rng: Rng) -> File {
  ending = pick(["\n", "\r\n"], edit rng)
  var lines = List<Text>(), numbers = List<Int>()
  for row in grid {
    while rng.chance(0.15) {
      lines.push(pick(["", " ", "\t", ",", " , ,,,,,", ",".repeat(grid[0].size - 1)], edit rng))
    }

    lines.push(row.map(cell => export_cell(cell, edit rng)).join(","))
    numbers.push(lines.size)
  }

  byte_order_mark = pick(["", "\u{feff}"], edit rng)
  tail = pick(["", ending, "{ending} {ending}"], edit rng)
  File { text: "{byte_order_mark}{lines.join(ending)}{tail}", lines: numbers }
}

fn export_cell(cell: Str, edit rng: Rng) -> Text {
  spelled = pick([cell, cell.upper_ascii(), cell.without_trailing_zeros()], edit rng)
  padded = pick(["", "", " ", "\t"], edit rng) + spelled + pick(["", "", "  "], edit rng)
  if cell.has(',') or rng.chance(0.2) { "\"{padded}\"" } else { padded }
}

pub fn pick(choices: List<Text>, edit rng: Rng) -> Text { choices[rng.below(choices.size)] }

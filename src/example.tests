// The files in example/, and ways to change a cell by its name, so that a test shows what it
// changes.
import ./grids { Grid }

const vessel_text: Str = embed "../example/vessel.csv"
const raked_vessel_text: Str = embed "../example/raked_vessel.csv"
const table_text: Str = embed "../example/table.csv"
const mtc_table_text: Str = embed "../example/mtc_table.csv"
const survey_text: Str = embed "../example/survey.csv"

pub const vessel = Csv(vessel_text)
pub const raked_vessel = Csv(raked_vessel_text)
pub const table = Csv(table_text)
pub const mtc_table = Csv(mtc_table_text)
pub const survey = Csv(survey_text)

// A row goes by its first cell, which is an item or a draft. Nothing is quoted for CSV's sake, so a
// cell may hold whatever could be typed there.
pub data Csv { grid: Grid }

pub fn Csv.new(text: Str) -> Csv {
  Csv { grid: text.lines().map(line => line.split(',').map(cell => Text(cell))) }
}

pub fn Csv.text(self) -> Text { @grid.map(cells => cells.join(",") + "\n").join("") }

pub fn Csv.with_cell(take self, row: Str, column: Str, text: Str) -> Csv {
  @grid[@row_index(row)][@column_index(column)] = text
  self
}

// Changes a vessel's item.
pub fn Csv.with_value(take self, item: Str, value: Str) -> Csv { @with_cell(item, "value", value) }

// Changes a survey's readings at the bow, the middle or the stern.
pub fn Csv.with_pair(
  take self,
  visit: Str,
  place: Str,
  port_side: Str,
  starboard_side: Str,
) -> Csv {
  @with_cell("{place}_port_m", visit, port_side)
    .with_cell("{place}_starboard_m", visit, starboard_side)
}

// Changes all six of a visit's readings, to those of a barge that leans to neither side.
pub fn Csv.with_drafts(take self, visit: Str, bow: Str, middle: Str, stern: Str) -> Csv {
  @with_pair(visit, "bow", bow, bow)
    .with_pair(visit, "middle", middle, middle)
    .with_pair(visit, "stern", stern, stern)
}

// Adds a row at the end, or else below the one that's named.
pub fn Csv.with_row(take self, take cells: List<Text>, below: Str? = none) -> Csv {
  index = if below is some(row) { @row_index(row) + 1 } else { @grid.size }
  @grid.insert(index, cells)
  self
}

pub fn Csv.without_row(take self, row: Str) -> Csv {
  @grid.remove(@row_index(row))
  self
}

// Fills in a whole column, which is added at the end if it's new.
pub fn Csv.with_column(take self, column: Str, cells: [Str]) -> Csv {
  require cells.size == @grid.size - 1

  if not @grid[0].has(column) {
    for index, edit row in @grid {
      row.push(if index == 0 { column } else { "" })
    }
  }

  for index, cell in cells { @grid[index + 1][@column_index(column)] = cell }
  self
}

pub fn Csv.with_heading(take self, column: Str, heading: Str) -> Csv {
  @grid[0][@column_index(column)] = heading
  self
}

pub fn Csv.with_headings(take self, take headings: List<Text>) -> Csv {
  @grid[0] = headings
  self
}

fn Csv.row_index(self, row: Str) -> Int {
  @grid.find_where(cells => cells[0] == row) else panic("there's no such row")
}

fn Csv.column_index(self, column: Str) -> Int {
  @grid[0].find(column) else panic("there's no such column")
}

// Makes one mistake, at a random place in a file that was valid.
import random { Rng }
import ./grids { Grid, pick }

// `of_tables` says whether it's a mistake in the hydrostatic table too, and not just in a form.
pub table Damage    | of_tables: Bool {
  empty_number      | true
  unreadable_number | true
  too_many_places   | true
  out_of_range      | true
  decimal_comma     | true
  stray_quote       | true
  missing_cell      | true
  missing_column    | true
  misnamed_column   | true
  repeated_column   | true
  repeated_row      | true
  unknown_column    | false
  missing_row       | false
  misnamed_row      | false
}

// `line` is the one that the refusal has to name.
pub data Damaged { text: Text, line: Int? }

pub fn Damage.apply(self, take grid: Grid, edit rng: Rng) -> Damaged {
  grids.shuffle_columns(edit grid, edit rng)
  blamed_row = @spoil(edit grid, edit rng)
  file = grids.export(grid, edit rng)
  Damaged { text: file.text, line: blamed_row.map(row => file.lines[row]) }
}

// Returns the row that's wrong, or none if the mistake is in the file as a whole.
fn Damage.spoil(self, edit grid: Grid, edit rng: Rng) -> Int? {
  row = 1 + rng.below(grid.size - 1)
  column = rng.below(grid[0].size)
  item_column = grid[0].find("item")
  number_column = if column == item_column { (column + 1) % grid[0].size } else { column }
  number = copy grid[row][number_column]

  // It's no mistake to be without the optional column, so its neighbor is lost instead.
  needed_column = if grid[0][column] == "mtc_tm_per_cm" {
    (column + 1) % grid[0].size
  } else {
    column
  }

  match self {
    :empty_number => grid[row][number_column] = ""
    :unreadable_number => grid[row][number_column] = pick(
      ["{number}m", "1.250.5", "{number} 0", "~{number}", "({number})", "1,250", "-", ".", "n/a"],
      edit rng,
    )
    :too_many_places => grid[row][number_column] = "{number}1"
    :out_of_range => grid[row][number_column] = pick(["-1001", "10000001", "1e30"], edit rng)
    :decimal_comma => grid[row].insert(number_column + 1, "5")
    :stray_quote => grid[row][column] = "1\"5"
    :missing_cell => grid[row].remove(column)
    :missing_column => {
      for edit cells in grid { cells.remove(needed_column) }
      return none
    }
    :misnamed_column => {
      grid[0][needed_column].add("s")
      return none
    }
    :repeated_column => {
      for edit cells in grid { cells.push(cells[column]) }
      return 0
    }
    :repeated_row => {
      grid.push(grid[row])
      return grid.size - 1
    }
    :unknown_column => {
      for edit cells in grid { cells.push("") }
      grid[0][grid[0].size - 1] = pick(["note", ""], edit rng)
      return none
    }
    :missing_row => {
      // It's no mistake to leave out an optional item, so the next needed one goes instead.
      var needed_row = row
      while grid[needed_row].has("max_side_difference_m") or grid[needed_row].has("load_draft_m") {
        needed_row = 1 + needed_row % (grid.size - 1)
      }

      grid.remove(needed_row)
      return none
    }
    :misnamed_row => grid[row][item_column else panic("only a form has items")].add("s")
  }

  row
}

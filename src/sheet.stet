// Reads a CSV file by its column names, and its cells as quantities.
import csv
import ./drafts { Factor, Weight }
import ./units {
  Density, Draft, Immersion, Length, Load, Metres, Position, Tonnes, TonnesPerCm,
  TonnesPerCubicMetre,
}

// Something that's wrong in a file, in words for the person who wrote it.
pub data Mistake { line: Size? = none, message: Text }

// `name` is what a message calls the cell.
pub data Cell { line: Size, name: Text, text: Text }

pub type Record { pub readonly line: Size, texts: Map<Text, Text> }

pub type OtherColumns = ignored | refused

// Names are matched in any case, spaces around a cell are dropped, and blank rows are skipped.
pub fn records(text: Str, columns: [Str], others: OtherColumns = :ignored) -> List<Record> {
  read_records(text, columns, others) catch csv.ParseError(error) {
    fail Mistake { line: error.line, message: explain(error.kind) }
  }
}

fn read_records(text: Str, columns: [Str], others: OtherColumns) -> List<Record> {
  var reader = csv.named_reader(text, ',')
  reader.rename_columns(name => name.trim().lower_ascii())
  for column in columns {
    if not reader.names.any(name => name == column) {
      fail Mistake {
        message: "there's no column {column}. The first row has to name {columns.join(",")}",
      }
    }
  }

  if others is :refused and reader.names.size > columns.size {
    fail Mistake { message: "the first row has to name only {columns.join(",")}" }
  }

  var found = List<Record>()
  while reader.next() {
    if reader.row.all(cell => cell.is_blank()) { continue }
    var texts = Map<Text, Text>()
    for column in columns {
      texts[column] = (reader.get(column) else panic("every row has every column")).trim()
    }

    found.push(Record { line: reader.line, texts })
  }

  found
}

fn explain(kind: csv.ErrorKind) -> Text {
  if kind is :wrong_cell_count {
    return "this row doesn't have one cell for each column. Write numbers without commas, as in 1250.5"
  }

  "{kind.message()}"
}

// `column` has to be one of those that were passed to `records`.
pub fn Record.cell(self, column: Str) -> Cell {
  text = @texts.get(column) else panic("the column was asked for")
  Cell { line: @line, name: column, text }
}

pub fn Cell.draft(self) -> Draft {
  if Metres.read(@text) is some(number) and Draft.of(number) is some(draft) { return draft }
  fail @expected("metres from 0 to 1000", Metres.places)
}

pub fn Cell.length(self) -> Length {
  if Metres.read(@text) is some(number) and Length.of(number) is some(length) { return length }
  fail @expected("metres from 1 to 1000", Metres.places)
}

pub fn Cell.position(self) -> Position {
  if Metres.read(@text) is some(number) and Position.of(number) is some(position) {
    return position
  }

  fail @expected("metres from -1000 to 1000", Metres.places)
}

pub fn Cell.load(self) -> Load {
  if Tonnes.read(@text) is some(number) and Load.of(number) is some(load) { return load }
  fail @expected("tonnes from 0 to 10000000", Tonnes.places)
}

pub fn Cell.immersion(self) -> Immersion {
  if TonnesPerCm.read(@text) is some(number) and Immersion.of(number) is some(immersion) {
    return immersion
  }

  fail @expected("tonnes per centimetre, above 0 and up to 10000", TonnesPerCm.places)
}

pub fn Cell.density(self) -> Density {
  if TonnesPerCubicMetre.read(@text) is some(number) and Density.of(number) is some(density) {
    return density
  }

  fail @expected("tonnes per cubic metre from 0.5 to 2", TonnesPerCubicMetre.places)
}

pub fn Cell.weight(self) -> Weight {
  if Factor.read(@text) is some(number) and Weight.of(number) is some(weight) { return weight }
  fail @expected("a factor from 0 to 1000", Factor.places)
}

fn Cell.expected(self, wanted: Str, places: Int) -> Mistake {
  found = if @text.is_empty() { "empty" } else { "\"{@text}\"" }
  Mistake {
    line: @line,
    message: "{@name} is {found}, but has to be {wanted}, with at most {places} decimal places",
  }
}

// Reads a CSV file by its column names, and its cells as quantities.
must not panic

import csv
import ./drafts { Factor, Weight }
import ./units {
  Density, Draft, Immersion, Length, Load, Metres, Position, Tonnes, TonnesPerCm,
  TonnesPerCubicMetre,
}

// Something that's wrong in a file, in words for the person who wrote it.
pub data Mistake { line: Size? = none, message: Text }

// `name` is what a message calls the cell.
pub data Cell { line: Size, name: Text, text: Text }

pub type Record { pub readonly line: Size, texts: Map<Text, Text> }

pub spec fn Record.has(self, column: Str) -> Bool { @texts.has(column) }

pub type OtherColumns = ignored | refused

// Names are matched in any case, spaces around a cell are dropped, and blank rows are skipped.
pub fn records(text: Str, columns: [Str], others: OtherColumns = :ignored) -> List<Record> {
  claim if succeeds {
    every record in result {
      every column in columns { record.has(column) }
    }
  }

  // csv.named_reader would refuse a blank row that doesn't have a comma for each column.
  var reader = csv.reader(text, ','), names = List<Text>()
  if next_row(edit reader) { names = reader.row.map(name => name.trim().lower_ascii()) }
  check_distinct(names, reader.line)
  check_columns(names, columns, others)

  var found = List<Record>()
  while next_row(edit reader) {
    invariant every record in found {
      every column in columns { record.has(column) }
    }

    if reader.row.size != names.size {
      fail Mistake {
        line: reader.line,
        message: "this row doesn't have one cell for each column. Write numbers without commas, as in 1250.5",
      }
    }

    var texts = Map<Text, Text>()
    for index, name in names {
      invariant every at in 0..index {
        if columns.has(names[at]) { texts.has(names[at]) }
      }

      if columns.has(name) { texts[name] = reader.row[index].trim() }
    }

    found.push(Record { line: reader.line, texts })
  }

  found
}

// Moves to the next row that isn't blank, and returns false if there's none.
fn next_row(edit reader: csv.Reader) -> Bool {
  loop {
    has_row = reader.next() catch error {
      fail Mistake { line: error.line, message: "{error.kind.message()}" }
    }

    if not has_row { return false }
    if not reader.row.all(cell => cell.is_blank()) { return true }
  }
}

// Any number of columns may have no name, since a spreadsheet exports its unused ones that way.
fn check_distinct(names: [Text], line: Size) {
  var seen = Set<Text>()
  for name in names {
    if seen.has(name) {
      fail Mistake { line, message: "two columns have the same name" }
    }

    if not name.is_empty() { seen.add(name) }
  }
}

fn check_columns(names: [Text], columns: [Str], others: OtherColumns) {
  claim if succeeds {
    every column in columns { names.any(name => name == column) }
  }

  for column in columns {
    if not names.any(name => name == column) {
      fail Mistake {
        message: "there's no column {column}. The first row has to name {columns.join(",")}",
      }
    }
  }

  if others is :refused and names.size > columns.size {
    fail Mistake { message: "the first row has to name only {columns.join(",")}" }
  }
}

pub fn Record.cell(self, column: Str) -> Cell {
  proved require @has(column)

  text = @texts.get(column) else never
  Cell { line: @line, name: column, text }
}

pub fn Cell.draft(self) -> Draft {
  if Metres.read(@text) is some(number) and Draft.of(number) is some(draft) { return draft }
  fail @expected("metres from 0 to 1000", Metres.places)
}

pub fn Cell.length(self) -> Length {
  if Metres.read(@text) is some(number) and Length.of(number) is some(length) { return length }
  fail @expected("metres from 1 to 1000", Metres.places)
}

pub fn Cell.position(self) -> Position {
  if Metres.read(@text) is some(number) and Position.of(number) is some(position) {
    return position
  }

  fail @expected("metres from -1000 to 1000", Metres.places)
}

pub fn Cell.load(self) -> Load {
  if Tonnes.read(@text) is some(number) and Load.of(number) is some(load) { return load }
  fail @expected("tonnes from 0 to 10000000", Tonnes.places)
}

pub fn Cell.immersion(self) -> Immersion {
  if TonnesPerCm.read(@text) is some(number) and Immersion.of(number) is some(immersion) {
    return immersion
  }

  fail @expected("tonnes per centimetre, above 0 and up to 10000", TonnesPerCm.places)
}

pub fn Cell.density(self) -> Density {
  if TonnesPerCubicMetre.read(@text) is some(number) and Density.of(number) is some(density) {
    return density
  }

  fail @expected("tonnes per cubic metre from 0.5 to 2", TonnesPerCubicMetre.places)
}

pub fn Cell.weight(self) -> Weight {
  if Factor.read(@text) is some(number) and Weight.of(number) is some(weight) { return weight }
  fail @expected("a factor from 0 to 1000", Factor.places)
}

fn Cell.expected(self, wanted: Str, places: Int) -> Mistake {
  found = if @text.is_empty() { "empty" } else { "\"{@text}\"" }
  Mistake {
    line: @line,
    message: "{@name} is {found}, but has to be {wanted}, with at most {places} decimal places",
  }
}

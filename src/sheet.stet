// Reads a CSV file by its column names.
must not panic

import csv
import ./written

// Something that's wrong in a file, in words for the person who wrote it.
pub data Mistake { line: Size? = none, message: Text }

// `name` is what a message calls the cell.
pub data Cell { line: Size, name: Text, text: Text }

pub type Record { pub readonly line: Size, texts: Map<Text, Text> }

pub spec fn Record.text(self, column: Str) -> Text? { @texts.get(column) }
pub spec fn Record.has(self, column: Str) -> Bool { @text(column) is not none }

// Says that the record has what's written in `row`, under each of the columns.
pub spec fn Record.is_row(self, header: [[u8]], row: [[u8]], columns: [Str]) -> Bool {
  every column in columns {
    @text(column) is some(text) and written.cell(header, row, column) is some(cell) and cell == text
  }
}

// Says the same of each column that's in the header, and that the record has none of the others.
pub spec fn Record.has_optional(self, header: [[u8]], row: [[u8]], columns: [Str]) -> Bool {
  every column in columns {
    if written.has_column(header, column) {
      @text(column) is some(text)
        and written.cell(header, row, column) is some(cell)
        and cell == text
    } else {
      not @has(column)
    }
  }
}

// Says that there's a record for each row below the header, in the same order.
pub spec fn are_rows(found: [Record], rows: [[[u8]]], columns: [Str], optional: [Str]) -> Bool {
  rows.size == found.size + 1 and every index, record in found {
    record.is_row(rows[0], rows[index + 1], columns)
      and record.has_optional(rows[0], rows[index + 1], optional)
  }
}

pub type OtherColumns = ignored | refused

// A file whose header has been read, so that a caller can check it ahead of any row. `names` are
// the header's, in lower case, and `columns` are those of them that the caller needs.
pub type Sheet {
  pub readonly text: Str,
  pub readonly columns: [Str],
  pub readonly names: List<Text>,
  pub readonly header_line: Size,
  reader: csv.Reader,
}
  claim @reader.separator_byte() == ',' and not @reader.is_exact()
  claim are_distinct(@names) and every column in @columns { column != "" and @names.has(column) }
  claim {
    rows = written.rows(@text)
    rows.size > 0
      and @names == rows[0].map(each => written.name(each))
      and written.filled_rows(@reader.remaining()) == rows[1..]
  }

// Names are matched in any case, spaces around a cell are dropped, and blank rows are skipped.
pub fn Sheet.open(text: Str, columns: [Str], others: OtherColumns = :ignored) -> Sheet {
  proved require columns.size > 0, every column in columns { column != "" }
  claim if succeeds { result.text == text and result.columns == columns }
  claim if succeeds and others is :refused { written.rows(text)[0].size <= columns.size }

  // csv.named_reader would refuse a blank row that doesn't have a comma for each column.
  var reader = csv.reader(text, ','), names = List<Text>()
  if next_row(edit reader) { names = reader.row.map(name => name.trim().lower_ascii()) }
  check_distinct(names, reader.line)
  check_columns(names, columns, others)
  Sheet { text, columns, names, header_line: reader.line, reader }
}

// The `optional` columns are read too, if the header has them.
pub fn Sheet.records(take self, optional: [Str] = []) -> List<Record> {
  proved require every column in optional { column != "" }
  claim if succeeds {
    are_rows(result, written.rows(old @text), old @columns, optional)
  }

  spec rows = written.rows(@text)
  (columns, names) = (@columns, take @names)
  var reader = take @reader, present = copy columns
  present.extend(optional.filter(column => names.has(column)))

  var found = List<Record>()
  while next_row(edit reader) {
    invariant written.filled_rows(reader.remaining()) == rows[found.size + 1..]
    invariant every index, record in found { record.is_row(rows[0], rows[index + 1], columns) }
    invariant every index, record in found {
      record.has_optional(rows[0], rows[index + 1], optional)
    }

    found.push(Record.new(reader.line, reader.row, names, present))
  }

  found
}

fn Record.new(line: Size, row: [Text], names: [Text], columns: [Str]) -> Record {
  proved require every column in columns { written.only_index(names, column) is not none }
  claim succeeds == (row.size == names.size)
  claim if succeeds {
    every column in columns {
      written.only_index(names, column) is some(index) and result.text(column) == row[index].trim()
    }
  }

  claim every other: Text {
    if succeeds and result.has(other) { columns.has(other) }
  }

  if row.size != names.size {
    fail Mistake {
      line,
      message: "this row doesn't have one cell for each column. Write numbers without commas, as in 1250.5",
    }
  }

  var texts = Map<Text, Text>()
  for done, column in columns {
    invariant every earlier in columns[..done] {
      written.only_index(names, earlier) is some(index) and texts.get(earlier) == row[index].trim()
    }

    index = names.find(column) else never
    texts[column] = row[index].trim()
  }

  Record { line, texts }
}

// Moves to the next row that isn't blank, and returns false if there's none.
fn next_row(edit reader: csv.Reader) -> Bool {
  proved require reader.separator_byte() == ',' and not reader.is_exact()
  claim reader.separator_byte() == ',' and not reader.is_exact()
  claim if succeeds {
    written.filled_rows(old reader.remaining())
      == if result { [reader.row] + written.filled_rows(reader.remaining()) } else { [] }
  }

  loop {
    invariant reader.separator_byte() == ',' and not reader.is_exact()
    invariant written.filled_rows(reader.remaining()) == written.filled_rows(old reader.remaining())

    has_row = reader.next() catch error {
      fail Mistake { line: error.line, message: "{error.kind.message()}" }
    }

    if not has_row { return false }
    check_quotes(reader.row, reader.line)
    if not reader.row.all(cell => cell.is_blank()) { return true }
  }
}

// To CSV, two stray quotes such as ditto marks make one cell of all the rows between them. Those
// rows bring their commas along, which tells them from a heading that's wrapped onto a second line.
fn check_quotes(row: [Text], line: Size) {
  if row.any(cell => cell.has(',') and cell.chars.any(character => is_line_break(character))) {
    fail Mistake {
      line,
      message: "a quote isn't closed on its line, and could hide other rows. Remove it, or keep its cell on one line",
    }
  }
}

// CSV only ends a row at LF or CR LF, but an editor may show any of these as the end of a line.
fn is_line_break(character: Char) -> Bool {
  character is '\n' | '\r' | '\u{b}' | '\u{c}' | '\u{85}' | '\u{2028}' | '\u{2029}'
}

// Any number of columns may have no name, since a spreadsheet exports its unused ones that way.
spec fn are_distinct(names: [Text]) -> Bool {
  every j in 0..names.size {
    every i in 0..j { names[i] != names[j] or names[i] == "" }
  }
}

fn check_distinct(names: [Text], line: Size) {
  claim if succeeds { are_distinct(names) }

  var seen = Set<Text>()
  for name in names {
    if seen.has(name) {
      fail Mistake { line, message: "two columns have the same name" }
    }

    if not name.is_empty() { seen.add(name) }
  }
}

fn check_columns(names: [Text], columns: [Str], others: OtherColumns) {
  claim if succeeds {
    every column in columns { names.any(name => name == column) }
  }

  claim if succeeds and others is :refused { names.size <= columns.size }

  for column in columns {
    if not names.any(name => name == column) {
      fail Mistake {
        message: "there's no column {column}. The first row has to name {columns.join(",")}",
      }
    }
  }

  if others is :refused and names.size > columns.size {
    fail Mistake { message: "the first row has to name only {columns.join(",")}" }
  }
}

pub fn Record.has_column(self, column: Str) -> Bool { @texts.has(column) }

pub fn Record.cell(self, column: Str) -> Cell {
  proved require @has(column)

  text = @texts.get(column) else never
  Cell { line: @line, name: column, text }
}

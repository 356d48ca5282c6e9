// A CSV file that's filled in like a form, with one row for each of a fixed list of items.
must not panic

import ./sheet { Cell, Mistake, Record, Sheet }
import ./written

pub type Form { records: Map<Text, Record> }

pub spec fn Form.text(self, item: Str, column: Str) -> Text? {
  (try @records.get(item)).text(column)
}

pub spec fn Form.has(self, item: Str, column: Str) -> Bool { @text(item, column) is not none }

// Says that the form has the file's entry for this item and column.
pub spec fn Form.is_from(self, file: [u8], item: Str, column: Str) -> Bool {
  @text(item, column) is some(text)
    and written.entry(file, item, column) is some(entry)
    and entry == text
}

// Each item has to be there once, unless it's also in `optional` and is left out. Nothing else may
// be there, since a row that was ignored or defaulted could change the cargo without anyone
// noticing. Other columns are refused because they would give half of a number such as 1,250
// somewhere to go.
pub fn Form.read(text: Str, items: [Str], value_columns: [Str], optional: [Str] = []) -> Form {
  proved require every column in value_columns { column != "" }
  claim if succeeds {
    every item in items {
      if result.has_row(item) {
        every column in value_columns { result.is_from(text, item, column) }
      } else {
        optional.has(item) and written.has_no_row(text, item)
      }
    }
  }

  // Nothing in the file is passed over.
  claim if succeeds { written.has_only(text, items, value_columns.size + 1) }

  var columns: List<Str> = ["item"]
  columns.extend(value_columns)

  var records = Map<Text, Record>()
  found = Sheet.open(text, columns, :refused).records()
  spec rows = written.rows(text)
  spec given = written.items(text)
  for done, record in found {
    invariant every index in 0..done {
      any item in items { item == given[index] }
    }

    // An item that's been kept came from its only row so far, and any other has had no row.
    invariant every item in items {
      if records.get(item) is some(kept) {
        written.only_index(given[..done], item) is some(index)
          and kept.is_row(rows[0], rows[index + 1], columns)
      } else {
        every index in 0..done { given[index] != item }
      }
    }

    prove record.is_row(rows[0], rows[done + 1], columns) and columns[0] == "item"
    item = record.cell("item").text.lower_ascii()
    prove item == given[done]
    if not items.has(item) {
      fail Mistake {
        line: record.line,
        message: "\"{item}\" isn't one of this file's items, which are {items.join(", ")}",
      }
    }

    if records.get(item) is some(earlier) {
      fail Mistake { line: record.line, message: "{item} was already given on line {earlier.line}" }
    }

    records[item] = record
  }

  missing = items.filter(item => not records.has(item) and not optional.has(item))
  if not missing.is_empty() {
    fail Mistake { message: "there's no row for {missing.join(", ")}" }
  }

  Form { records }
}

pub fn Form.has_row(self, item: Str) -> Bool { @records.has(item) }

pub fn Form.cell(self, item: Str, column: Str) -> Cell {
  proved require @has(item, column)

  record = @records.get(item) else never
  Cell { ..record.cell(column), name: "{item} ({column})" }
}

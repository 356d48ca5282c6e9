// A CSV file that's filled in like a form, with one row for each of a fixed list of items.
must not panic

import ./sheet { Cell, Mistake, Record }

pub type Form { records: Map<Text, Record> }

pub spec fn Form.has(self, item: Str, column: Str) -> Bool {
  @records.get(item) is some(record) and record.has(column)
}

// Each item has to be there once, and nothing else may be, since a row that was ignored or
// defaulted could change the cargo without anyone noticing. Other columns are refused because they
// would give half of a number such as 1,250 somewhere to go.
pub fn Form.read(text: Str, items: [Str], value_columns: [Str]) -> Form {
  proved require every column in value_columns { column != "" }
  claim if succeeds {
    every item in items {
      every column in value_columns { result.has(item, column) }
    }
  }

  var columns: List<Str> = ["item"]
  columns.extend(value_columns)

  var records = Map<Text, Record>()
  for record in sheet.records(text, columns, :refused) {
    invariant every _, kept in records {
      every column in columns { kept.has(column) }
    }

    item = record.cell("item").text.lower_ascii()
    if not items.has(item) {
      fail Mistake {
        line: record.line,
        message: "\"{item}\" isn't one of this file's items, which are {items.join(", ")}",
      }
    }

    if records.get(item) is some(earlier) {
      fail Mistake { line: record.line, message: "{item} was already given on line {earlier.line}" }
    }

    records[item] = record
  }

  missing = items.filter(item => not records.has(item))
  if not missing.is_empty() {
    fail Mistake { message: "there's no row for {missing.join(", ")}" }
  }

  Form { records }
}

pub fn Form.cell(self, item: Str, column: Str) -> Cell {
  proved require @has(item, column)

  record = @records.get(item) else never
  Cell { ..record.cell(column), name: "{item} ({column})" }
}

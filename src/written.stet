// What a CSV file says, in terms for claims. The readers are proved to give these cells and no
// others. None of this is built, so it's as plain as it can be.
import csv

// The rows that aren't blank, with the header first.
pub spec fn rows(file: [u8]) -> [[[u8]]] { filled_rows(csv.without_bom(file, true)) }

pub spec fn filled_rows(text: [u8]) -> [[[u8]]] {
  csv.table_of(text, ',').filter(row => not is_blank(row))
}

pub spec fn is_blank(row: [[u8]]) -> Bool {
  every text in row {
    every character in utf8_chars(text) { is_blank_char(character) }
  }
}

pub spec fn lowercase(text: [u8]) -> [u8] { text.map(byte => byte.lower_ascii()) }
pub spec fn name(text: [u8]) -> [u8] { lowercase(text.trim()) }

// Where `wanted` is, or none if it's missing or repeated.
pub spec fn only_index(names: [[u8]], wanted: [u8]) -> Int? {
  index = try names.find(wanted)
  if every other in index + 1..names.size { names[other] != wanted } { index } else { none }
}

// The row's text under `column`. There's none unless just one column has that name, and the row is
// as wide as the header.
pub spec fn cell(header: [[u8]], row: [[u8]], column: [u8]) -> [u8]? {
  index = try only_index(header.map(text => name(text)), column)
  if row.size == header.size { row[index].trim() } else { none }
}

pub spec fn has_column(header: [[u8]], column: [u8]) -> Bool {
  header.map(text => name(text)).has(column)
}

// Says that some column's name begins with `start`, if only its letters a to z are counted.
pub spec fn has_column_starting(header: [[u8]], start: [u8]) -> Bool {
  any given in header.map(text => name(text)) { letters(given).starts_with(start) }
}

pub spec fn letters(text: [u8]) -> [u8] { text.filter(byte => byte.is_letter()) }

// The item that each row of a form is for.
pub spec fn items(file: [u8]) -> [[u8]] {
  all = rows(file)
  header = all.first() else return []
  all[1..].map(row => lowercase(cell(header, row, "item") else ""))
}

// Says that a form has no row but for these items, and no more than this many columns.
pub spec fn has_only(file: [u8], known: [Str], width: Int) -> Bool {
  rows(file)[0].size <= width and every given in items(file) {
    any item in known { item == given }
  }
}

pub spec fn has_no_row(file: [u8], item: [u8]) -> Bool {
  every given in items(file) { given != item }
}

// A form's text for `item` under `column`. There's none unless just one row is for that item.
pub spec fn entry(file: [u8], item: [u8], column: [u8]) -> [u8]? {
  index = try only_index(items(file), item)
  cell(rows(file)[0], rows(file)[index + 1], column)
}

// Says that the cell is there and is exactly this number, since Decimal.read never rounds.
pub spec fn is_number<D: Decimal>(found: [u8]?, number: D) -> Bool {
  found is some(bytes) and any text: Text { text == bytes and D.read(text) == number }
}

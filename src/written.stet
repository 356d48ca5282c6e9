// What a CSV file says, in terms for claims. The readers are proved to give these cells and no
// others. None of this is built, so it's as plain as it can be.
import csv

// The rows that aren't blank, with the header first.
pub spec fn rows(file: [u8]) -> [[[u8]]] { filled_rows(csv.without_bom(file, true)) }

pub spec fn filled_rows(text: [u8]) -> [[[u8]]] {
  csv.table_of(text, ',').filter(row => not is_blank(row))
}

pub spec fn is_blank(row: [[u8]]) -> Bool {
  every text in row {
    every character in utf8_chars(text) { is_blank_char(character) }
  }
}

pub spec fn name(text: [u8]) -> [u8] { text.trim().map(byte => byte.lower_ascii()) }

// Where `wanted` is, or none if it's missing or repeated.
pub spec fn only_index(names: [[u8]], wanted: [u8]) -> Int? {
  index = try names.find(wanted)
  if every other in index + 1..names.size { names[other] != wanted } { index } else { none }
}

// The row's text under `column`. There's none unless just one column has that name, and the row is
// as wide as the header.
pub spec fn cell(header: [[u8]], row: [[u8]], column: [u8]) -> [u8]? {
  index = try only_index(header.map(text => name(text)), column)
  if row.size == header.size { row[index].trim() } else { none }
}

// Says that the cell is there and is exactly this number, since Decimal.read never rounds.
pub spec fn is_number<D: Decimal>(found: [u8]?, number: D) -> Bool {
  found is some(bytes) and any text: Text { text == bytes and D.read(text) == number }
}

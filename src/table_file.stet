// Reads the hydrostatic table's file, which README.md describes.
must not panic

import ./hydrostatics { OffSlope, Row, Table, TableError }
import ./layout { plain }
import ./quantities
import ./sheet { Cell, Mistake, Record, Sheet }
import ./units { Metres, Position, TonneMetresPerCm, Tonnes, TonnesPerCm }
import ./vessel { Span, Vessel, is_within_quarter, quarter_of }
import ./written { is_number }

const columns: [Str] = ["draft_m", "displacement_t", "tonnes_per_cm", "lcf_aft_m"]
const optional_columns: [Str] = ["mtc_tm_per_cm"]

pub fn read_table(text: Str, vessel: Vessel) -> Table {
  claim if succeeds { is_table_in(text, result) }
  claim if succeeds { pivots_near_middle(result, vessel) }

  file = Sheet.open(text, columns)
  check_mtc_not_misnamed(file.names, file.header_line)
  records = file.records(optional_columns)
  span = vessel.trim_span()
  rows = records.map(record => read_row(record, span))
  Table.new(rows) catch error { fail not_a_table(error, records) }
}

// Under a name that's only nearly right, the MTC column would pass for one that was left out.
fn check_mtc_not_misnamed(names: [Text], line: Size) {
  claim fails
    == (not names.has("mtc_tm_per_cm")
      and any name in names { written.letters(name).starts_with("mtc") })

  if names.has("mtc_tm_per_cm") { return }
  for index, name in names {
    if name.bytes.filter(byte => byte.is_letter()).starts_with("mtc") {
      fail mtc_misnamed(index, line)
    }
  }
}

fn read_row(record: Record, span: Span) -> Row {
  proved require every column in columns { record.has(column) }
  claim every header: List<List<u8>>, cells: List<List<u8>> {
    if succeeds
        and record.is_row(header, cells, columns)
        and record.has_optional(header, cells, optional_columns) {
      is_row_in(header, cells, result)
    }
  }

  Row {
    draft: quantities.draft(record.cell("draft_m")),
    displacement: quantities.load(record.cell("displacement_t")),
    immersion: quantities.immersion(record.cell("tonnes_per_cm")),
    pivot: read_pivot(record.cell("lcf_aft_m"), span),
    mtc: if record.has_column("mtc_tm_per_cm") {
      quantities.mtc(record.cell("mtc_tm_per_cm"))
    } else {
      none
    },
  }
}

// An LCF that's measured from an end is about half the length.
fn read_pivot(cell: Cell, span: Span) -> Position {
  // A position's wider range isn't checked first, so that an LCF in millimetres is told its limit.
  pivot = quantities.unchecked_position(cell)
  if not is_within_quarter(pivot, span.length) { fail pivot_too_far(cell, pivot, span) }
  pivot
}

// ## Messages

fn mtc_misnamed(index: Size, line: Size) -> Mistake {
  Mistake {
    line,
    message: "column {index + 1} looks like mtc_tm_per_cm, but doesn't have exactly that name. The "
      + "difference may be invisible, so retype that heading or remove the column",
  }
}

fn pivot_too_far(cell: Cell, pivot: Metres, span: Span) -> Mistake {
  limit = quarter_of(span.length)
  origin = match span.ends {
    :marks => "the middle marks"
    :perpendiculars => "midships"
  }

  Mistake {
    line: cell.line,
    message: "{cell.name} is {plain(pivot)} m, but may be at most {plain(limit)} m either way, "
      + "which is a quarter of the {plain(span.length)} m between the {span.ends.name}. "
      + "Measure it from {origin}",
  }
}

fn not_a_table(error: TableError, records: [Record]) -> Mistake {
  proved require if error is :out_of_order(index) { index < records.size }
  proved require if error is :off_slope(fault) { fault.index < records.size }

  match error {
    :too_few_rows => Mistake { message: "the table needs at least two rows to interpolate between" }
    :out_of_order(index) => Mistake {
      line: records[index].line,
      message: "draft_m and displacement_t both have to be greater than in the row above",
    }
    :too_short_for_mtc(span) => Mistake {
      message: "the table only spans {plain(span)} m of draft, but with mtc_tm_per_cm it has to "
        + "span at least 0.5 m. Add rows, or leave that column out",
    }
    :off_slope(fault) => Mistake { line: records[fault.index].line, message: explain_slope(fault) }
  }
}

fn explain_slope(fault: OffSlope) -> Text {
  OffSlope { immersion, shallower, deeper, .. } = fault
  "tonnes_per_cm is {plain(immersion)}, but has to be from two thirds to one and a half times the "
    + "rise in displacement per cm, between {plain(shallower.displacement)} t at "
    + "{plain(shallower.draft)} m and {plain(deeper.displacement)} t at {plain(deeper.draft)} m. "
    + "Check both rows"
}

// ## What the file says, in terms for claims

// Says that the table is the file's rows, all of them and in their order, and that it hasn't lost
// a column that looks like its MTC.
pub spec fn is_table_in(file: [u8], table: Table) -> Bool {
  rows = written.rows(file)
  rows.size == table.rows.size + 1
    and (every index, row in table.rows { is_row_in(rows[0], rows[index + 1], row) })
    and (table.rows[0].mtc is not none or not written.has_column_starting(rows[0], "mtc"))
}

spec fn is_row_in(header: [[u8]], cells: [[u8]], row: Row) -> Bool {
  is_number<Metres>(written.cell(header, cells, "draft_m"), row.draft)
    and is_number<Tonnes>(written.cell(header, cells, "displacement_t"), row.displacement)
    and is_number<TonnesPerCm>(written.cell(header, cells, "tonnes_per_cm"), row.immersion)
    and is_number<Metres>(written.cell(header, cells, "lcf_aft_m"), row.pivot)
    and if row.mtc is some(mtc) {
      is_number<TonneMetresPerCm>(written.cell(header, cells, "mtc_tm_per_cm"), mtc)
    } else {
      not written.has_column(header, "mtc_tm_per_cm")
    }
}

// Says that each row's pivot is at least as near to the middle as to either end. The ends are the
// perpendiculars, or the bow and stern marks of a vessel that has none.
pub spec fn pivots_near_middle(table: Table, vessel: Vessel) -> Bool {
  length = if vessel.perpendiculars is some(hull) {
    hull.length
  } else {
    vessel.length_between_marks
  }

  every row in table.rows { -length <= row.pivot * 4 <= length }
}

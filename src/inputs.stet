// The formats of the input files, which README.md describes.
must not panic

import ./drafts { Factor, Pair, Readings, Weights, sides_agree }
import ./form { Form }
import ./hydrostatics { OffSlope, Row, Table }
import ./perpendiculars { Perpendiculars }
import ./sheet { Cell, Mistake, Record }
import ./survey { Condition, Survey, Visit }
import ./units {
  Draft, Length, Metres, Position, TonneMetresPerCm, Tonnes, TonnesPerCm, TonnesPerCubicMetre,
}
import ./weighing { Vessel }
import ./written { entry, is_number }

// This and is_survey_in spell their items out again, so that a reader can't take a row that has no
// place in the calculation.
pub spec fn is_vessel_in(file: [u8], vessel: Vessel) -> Bool {
  used: [Str] = [
    "length_between_marks_m", "end_weight", "middle_weight", "table_density_t_m3",
    "max_side_difference_m", "length_between_perpendiculars_m", "bow_marks_aft_m",
    "middle_marks_aft_m", "stern_marks_aft_m", "load_draft_m",
  ]

  written.has_only(file, used, 2)
    and are_perpendiculars_in(file, vessel.perpendiculars)
    and is_load_draft_in(file, vessel.load_draft)
    and is_number<Metres>(entry(file, "length_between_marks_m", "value"), vessel.length)
    and is_number<Factor>(entry(file, "end_weight", "value"), vessel.weights.ends)
    and is_number<Factor>(entry(file, "middle_weight", "value"), vessel.weights.middle)
    and is_number<TonnesPerCubicMetre>(
      entry(file, "table_density_t_m3", "value"),
      vessel.table_density,
    )
    and if written.has_no_row(file, "max_side_difference_m") {
      vessel.max_side_difference == 0.5
    } else {
      is_number<Metres>(entry(file, "max_side_difference_m", "value"), vessel.max_side_difference)
    }
}

spec fn are_perpendiculars_in(file: [u8], perpendiculars: Perpendiculars?) -> Bool {
  if perpendiculars is some(hull) {
    is_number<Metres>(entry(file, "length_between_perpendiculars_m", "value"), hull.length)
      and is_number<Metres>(entry(file, "bow_marks_aft_m", "value"), hull.bow_marks_aft)
      and is_number<Metres>(entry(file, "middle_marks_aft_m", "value"), hull.middle_marks_aft)
      and is_number<Metres>(entry(file, "stern_marks_aft_m", "value"), hull.stern_marks_aft)
  } else {
    written.has_no_row(file, "length_between_perpendiculars_m")
      and written.has_no_row(file, "bow_marks_aft_m")
      and written.has_no_row(file, "middle_marks_aft_m")
      and written.has_no_row(file, "stern_marks_aft_m")
  }
}

spec fn is_load_draft_in(file: [u8], load_draft: Draft?) -> Bool {
  if load_draft is some(draft) {
    is_number<Metres>(entry(file, "load_draft_m", "value"), draft)
  } else {
    written.has_no_row(file, "load_draft_m")
  }
}

const default_max_side_difference: Draft = 0.5

pub fn read_vessel(text: Str) -> Vessel {
  claim if succeeds { is_vessel_in(text, result) }

  items: [Str] = [
    "length_between_marks_m", "end_weight", "middle_weight", "table_density_t_m3",
    "max_side_difference_m", "length_between_perpendiculars_m", "bow_marks_aft_m",
    "middle_marks_aft_m", "stern_marks_aft_m", "load_draft_m",
  ]

  // Only the first four have to be there.
  form = Form.read(text, items, ["value"], optional: items[4..])
  length = form.cell("length_between_marks_m", "value").length()
  ends = form.cell("end_weight", "value").weight()
  middle_cell = form.cell("middle_weight", "value")
  middle = middle_cell.weight()
  table_density = form.cell("table_density_t_m3", "value").density()
  max_side_difference = if form.has_row("max_side_difference_m") {
    form.cell("max_side_difference_m", "value").draft()
  } else {
    default_max_side_difference
  }

  load_draft: Draft? = if form.has_row("load_draft_m") {
    form.cell("load_draft_m", "value").draft()
  } else {
    none
  }

  if middle <= ends {
    fail Mistake {
      line: middle_cell.line,
      message: "middle_weight has to be greater than end_weight, so that the mean favors the middle",
    }
  }

  perpendiculars = read_perpendiculars(form)
  if perpendiculars is some(hull) { check_lengths(length, hull) }

  weights = Weights { ends, middle }
  Vessel { length, weights, table_density, max_side_difference, perpendiculars, load_draft }
}

const perpendicular_items: [Str] = [
  "length_between_perpendiculars_m", "bow_marks_aft_m", "middle_marks_aft_m", "stern_marks_aft_m",
]

fn read_perpendiculars(form: Form) -> Perpendiculars? {
  proved require every item in perpendicular_items {
    if form.has_row(item) { form.has(item, "value") }
  }

  if not perpendicular_items.any(item => form.has_row(item)) { return none }

  missing = perpendicular_items.filter(item => not form.has_row(item))
  if not missing.is_empty() {
    fail Mistake {
      message: "there's no row for {missing.join(", ")}. The four items for the perpendiculars go "
        + "together, so give all of them or none",
    }
  }

  length = form.cell("length_between_perpendiculars_m", "value").length()
  Perpendiculars {
    length,
    bow_marks_aft: read_marks(form.cell("bow_marks_aft_m", "value"), length),
    middle_marks_aft: read_marks(form.cell("middle_marks_aft_m", "value"), length),
    stern_marks_aft: read_marks(form.cell("stern_marks_aft_m", "value"), length),
  }
}

// `length` is between the perpendiculars.
fn read_marks(cell: Cell, length: Length) -> Position {
  marks_aft = cell.position()
  if marks_aft.abs() * 4 > length {
    fail Mistake {
      line: cell.line,
      message: "{cell.name} is {plain(marks_aft)} m, but may be at most a quarter of the "
        + "{plain(length)} m between the perpendiculars, either way",
    }
  }

  marks_aft
}

// The mistake has no line, since any of four rows could be the wrong one.
fn check_lengths(between_marks: Length, hull: Perpendiculars) {
  if between_marks != hull.length_between_marks() {
    fail Mistake {
      message: "length_between_marks_m is {plain(between_marks)} m, but "
        + "length_between_perpendiculars_m - bow_marks_aft_m + stern_marks_aft_m is "
        + "{plain(hull.length_between_marks())} m. Check the signs: marks that lie aft of their "
        + "perpendicular are positive, and those forward of it are negative",
    }
  }
}

const survey_items: [Str] = [
  "bow_port_m", "bow_starboard_m", "middle_port_m", "middle_starboard_m", "stern_port_m",
  "stern_starboard_m", "density_t_m3", "ballast_t", "fuel_t",
]

pub spec fn is_survey_in(file: [u8], survey: Survey) -> Bool {
  used: [Str] = [
    "bow_port_m", "bow_starboard_m", "middle_port_m", "middle_starboard_m", "stern_port_m",
    "stern_starboard_m", "density_t_m3", "ballast_t", "fuel_t",
  ]

  written.has_only(file, used, 3)
    and is_condition_in(file, "before", survey.before)
    and is_condition_in(file, "after", survey.after)
}

spec fn is_condition_in(file: [u8], column: [u8], condition: Condition) -> Bool {
  Readings { bow, middle, stern } = condition.readings

  is_number<Metres>(entry(file, "bow_port_m", column), bow.port_side)
    and is_number<Metres>(entry(file, "bow_starboard_m", column), bow.starboard_side)
    and is_number<Metres>(entry(file, "middle_port_m", column), middle.port_side)
    and is_number<Metres>(entry(file, "middle_starboard_m", column), middle.starboard_side)
    and is_number<Metres>(entry(file, "stern_port_m", column), stern.port_side)
    and is_number<Metres>(entry(file, "stern_starboard_m", column), stern.starboard_side)
    and is_number<TonnesPerCubicMetre>(entry(file, "density_t_m3", column), condition.density)
    and is_number<Tonnes>(entry(file, "ballast_t", column), condition.ballast)
    and is_number<Tonnes>(entry(file, "fuel_t", column), condition.fuel)
}

pub fn read_survey(text: Str, max_side_difference: Draft) -> Survey {
  claim if succeeds { is_survey_in(text, result) }
  claim if succeeds {
    sides_agree(result.before.readings, max_side_difference)
      and sides_agree(result.after.readings, max_side_difference)
  }

  form = Form.read(text, survey_items, ["before", "after"])
  before = read_condition(form, :before)
  after = read_condition(form, :after)

  // Any other mistake in the file is reported ahead of these.
  check_sides(before.readings, :before, max_side_difference)
  check_sides(after.readings, :after, max_side_difference)
  Survey { before, after }
}

fn read_condition(form: Form, visit: Visit) -> Condition {
  proved require every item in survey_items { form.has(item, visit.name) }
  claim every file: Text {
    if succeeds and every item in survey_items { form.is_from(file, item, visit.name) } {
      is_condition_in(file, visit.name, result)
    }
  }

  Condition {
    readings: Readings {
      bow: read_pair(form, "bow", visit),
      middle: read_pair(form, "middle", visit),
      stern: read_pair(form, "stern", visit),
    },
    density: form.cell("density_t_m3", visit.name).density(),
    ballast: form.cell("ballast_t", visit.name).load(),
    fuel: form.cell("fuel_t", visit.name).load(),
  }
}

fn read_pair(form: Form, place: Str, visit: Visit) -> Pair {
  proved require form.has("{place}_port_m", visit.name), form.has("{place}_starboard_m", visit.name)

  Pair {
    port_side: form.cell("{place}_port_m", visit.name).draft(),
    starboard_side: form.cell("{place}_starboard_m", visit.name).draft(),
  }
}

fn check_sides(readings: Readings, visit: Visit, limit: Draft) {
  claim succeeds == sides_agree(readings, limit)

  check_pair(readings.bow, "bow", visit, limit)
  check_pair(readings.middle, "middle", visit, limit)
  check_pair(readings.stern, "stern", visit, limit)
}

// The mistake has no line, since either reading could be the wrong one.
fn check_pair(pair: Pair, place: Str, visit: Visit, limit: Draft) {
  if (pair.port_side - pair.starboard_side).abs() > limit {
    fail Mistake {
      message: "the \"{visit.name}\" readings at the {place} are {plain(pair.port_side)} m to port "
        + "and {plain(pair.starboard_side)} m to starboard, but may differ by at most "
        + "{plain(limit)} m. Check them both. If the barge really lists that much, "
        + "max_side_difference_m in the vessel file sets the limit",
    }
  }
}

// Writes a number as it would be in a file, with no commas.
fn plain<D: Decimal>(number: D) -> Text { number.text().without_trailing_zeros() }

const table_columns: [Str] = ["draft_m", "displacement_t", "tonnes_per_cm", "lcf_aft_m"]
const optional_table_columns: [Str] = ["mtc_tm_per_cm"]

// Says that the table is the file's rows, all of them and in their order, and that it hasn't lost
// a column that looks like its MTC.
pub spec fn is_table_in(file: [u8], table: Table) -> Bool {
  rows = written.rows(file)
  rows.size == table.rows.size + 1
    and (every index, row in table.rows { is_row_in(rows[0], rows[index + 1], row) })
    and (table.rows[0].mtc is not none or not written.has_column_starting(rows[0], "mtc"))
}

spec fn is_row_in(header: [[u8]], cells: [[u8]], row: Row) -> Bool {
  is_number<Metres>(written.cell(header, cells, "draft_m"), row.draft)
    and is_number<Tonnes>(written.cell(header, cells, "displacement_t"), row.displacement)
    and is_number<TonnesPerCm>(written.cell(header, cells, "tonnes_per_cm"), row.immersion)
    and is_number<Metres>(written.cell(header, cells, "lcf_aft_m"), row.pivot)
    and if row.mtc is some(mtc) {
      is_number<TonneMetresPerCm>(written.cell(header, cells, "mtc_tm_per_cm"), mtc)
    } else {
      not written.has_column(header, "mtc_tm_per_cm")
    }
}

// Says that each row's pivot is at least as near to the middle as to either end. The ends are the
// perpendiculars, or the bow and stern marks of a vessel that has none.
pub spec fn pivots_near_middle(table: Table, vessel: Vessel) -> Bool {
  length = if vessel.perpendiculars is some(hull) { hull.length } else { vessel.length }
  every row in table.rows { -length <= row.pivot * 4 <= length }
}

pub fn read_table(text: Str, vessel: Vessel) -> Table {
  claim if succeeds { is_table_in(text, result) }
  claim if succeeds { pivots_near_middle(result, vessel) }

  records = sheet.records(text, table_columns, optional: optional_table_columns)
  rows = records.map(record => read_row(record, vessel))
  Table.new(rows) catch error {
    fail match error {
      :too_few_rows => Mistake {
        message: "the table needs at least two rows to interpolate between",
      }
      :out_of_order(index) => Mistake {
        line: records[index].line,
        message: "draft_m and displacement_t both have to be greater than in the row above",
      }
      :too_short_for_mtc(span) => Mistake {
        message: "the table only spans {plain(span)} m of draft, but with mtc_tm_per_cm it has to "
          + "span at least 0.5 m. Add rows, or leave that column out",
      }
      :off_slope(fault) => Mistake {
        line: records[fault.index].line,
        message: explain_slope(fault),
      }
    }
  }
}

fn explain_slope(fault: OffSlope) -> Text {
  OffSlope { immersion, shallower, deeper, .. } = fault
  "tonnes_per_cm is {plain(immersion)}, but has to be from two thirds to one and a half times the "
    + "rise in displacement per cm, between {plain(shallower.displacement)} t at "
    + "{plain(shallower.draft)} m and {plain(deeper.displacement)} t at {plain(deeper.draft)} m. "
    + "Check both rows"
}

fn read_row(record: Record, vessel: Vessel) -> Row {
  proved require every column in table_columns { record.has(column) }
  claim every header: List<List<u8>>, cells: List<List<u8>> {
    if succeeds
        and record.is_row(header, cells, table_columns)
        and record.has_optional(header, cells, optional_table_columns) {
      is_row_in(header, cells, result)
    }
  }

  Row {
    draft: record.cell("draft_m").draft(),
    displacement: record.cell("displacement_t").load(),
    immersion: record.cell("tonnes_per_cm").immersion(),
    pivot: read_pivot(record.cell("lcf_aft_m"), vessel),
    mtc: if record.has_column("mtc_tm_per_cm") { record.cell("mtc_tm_per_cm").mtc() } else { none },
  }
}

// An LCF that's measured from an end is about half the length.
fn read_pivot(cell: Cell, vessel: Vessel) -> Position {
  length = vessel.trim_length()
  limit = Metres.units(length.units / 4)  // What's dropped is finer than an LCF can be written.

  // This comes ahead of a position's wider range, so that an LCF in millimetres is told its limit.
  if Metres.read(cell.text) is some(pivot) and (pivot > limit or pivot < -limit) {
    (ends, origin) = if vessel.perpendiculars is none {
      ("marks", "the middle marks")
    } else {
      ("perpendiculars", "midships")
    }

    fail Mistake {
      line: cell.line,
      message: "{cell.name} is {plain(pivot)} m, but may be at most {plain(limit)} m either way, "
        + "which is a quarter of the {plain(length)} m between the {ends}. Measure it from {origin}",
    }
  }

  cell.position()
}

// Reads the vessel file, which README.md describes.
must not panic

import ./drafts { Factors }
import ./form { Form }
import ./layout { plain }
import ./perpendiculars { Perpendiculars }
import ./quantities
import ./sheet { Cell, Mistake }
import ./units { Draft, Length, Metres, Position, TonnesPerCubicMetre, Unitless }
import ./vessel { Vessel, is_within_quarter }
import ./written { entry, is_number }

const required_items: List<Str> = [
  "length_between_marks_m", "end_weight", "middle_weight", "table_density_t_m3",
]

const perpendicular_items: List<Str> = [
  "length_between_perpendiculars_m", "bow_marks_aft_m", "middle_marks_aft_m", "stern_marks_aft_m",
]

// The message about an unknown item lists them in this order.
const optional_items: List<Str> = ["max_side_difference_m"] + perpendicular_items + ["load_draft_m"]
const items: List<Str> = required_items + optional_items

const default_max_side_difference: Draft = 0.5

pub fn read_vessel(text: Str) -> Vessel {
  claim if succeeds { is_vessel_in(text, result) }

  form = Form.read(text, items, ["value"], optional: optional_items)
  length_between_marks = quantities.length(form.cell("length_between_marks_m", "value"))
  ends = quantities.factor(form.cell("end_weight", "value"))
  middle_cell = form.cell("middle_weight", "value")
  middle = quantities.factor(middle_cell)
  table_density = quantities.density(form.cell("table_density_t_m3", "value"))
  max_side_difference = if form.has_row("max_side_difference_m") {
    quantities.draft(form.cell("max_side_difference_m", "value"))
  } else {
    default_max_side_difference
  }

  load_draft: Draft? = if form.has_row("load_draft_m") {
    quantities.draft(form.cell("load_draft_m", "value"))
  } else {
    none
  }

  if middle <= ends { fail middle_not_favored(middle_cell) }

  perpendiculars = read_perpendiculars(form)
  if perpendiculars is some(hull) and length_between_marks != hull.length_between_marks() {
    fail lengths_disagree(length_between_marks, hull)
  }

  factors = Factors { ends, middle }
  Vessel {
    length_between_marks,
    factors,
    table_density,
    max_side_difference,
    perpendiculars,
    load_draft,
  }
}

fn read_perpendiculars(form: Form) -> Perpendiculars? {
  proved require every item in perpendicular_items {
    if form.has_row(item) { form.has(item, "value") }
  }

  if not perpendicular_items.any(item => form.has_row(item)) { return none }

  missing = perpendicular_items.filter(item => not form.has_row(item))
  if not missing.is_empty() { fail perpendiculars_incomplete(missing) }

  length = quantities.length(form.cell("length_between_perpendiculars_m", "value"))
  Perpendiculars {
    length,
    bow_marks_aft: read_marks(form.cell("bow_marks_aft_m", "value"), length),
    middle_marks_aft: read_marks(form.cell("middle_marks_aft_m", "value"), length),
    stern_marks_aft: read_marks(form.cell("stern_marks_aft_m", "value"), length),
  }
}

// `length` is between the perpendiculars.
fn read_marks(cell: Cell, length: Length) -> Position {
  marks_aft = quantities.position(cell)
  if not is_within_quarter(marks_aft, length) { fail marks_too_far(cell, marks_aft, length) }
  marks_aft
}

// ## Messages

fn middle_not_favored(middle_cell: Cell) -> Mistake {
  Mistake {
    line: middle_cell.line,
    message: "middle_weight has to be greater than end_weight, so that the mean favors the middle",
  }
}

fn perpendiculars_incomplete(missing: [Str]) -> Mistake {
  Mistake {
    message: "there's no row for {missing.join(", ")}. The four items for the perpendiculars go "
      + "together, so give all of them or none",
  }
}

fn marks_too_far(cell: Cell, marks_aft: Position, length: Length) -> Mistake {
  Mistake {
    line: cell.line,
    message: "{cell.name} is {plain(marks_aft)} m, but may be at most a quarter of the "
      + "{plain(length)} m between the perpendiculars, either way",
  }
}

// The mistake has no line, since any of four rows could be the wrong one.
fn lengths_disagree(between_marks: Length, hull: Perpendiculars) -> Mistake {
  Mistake {
    message: "length_between_marks_m is {plain(between_marks)} m, but "
      + "length_between_perpendiculars_m - bow_marks_aft_m + stern_marks_aft_m is "
      + "{plain(hull.length_between_marks())} m. Check the signs: marks that lie aft of their "
      + "perpendicular are positive, and those forward of it are negative",
  }
}

// ## What the file says, in terms for claims

// This spells the items out again, so that the reader can't take a row that has no place in the
// calculation.
pub spec fn is_vessel_in(file: [u8], vessel: Vessel) -> Bool {
  used: [Str] = [
    "length_between_marks_m", "end_weight", "middle_weight", "table_density_t_m3",
    "max_side_difference_m", "length_between_perpendiculars_m", "bow_marks_aft_m",
    "middle_marks_aft_m", "stern_marks_aft_m", "load_draft_m",
  ]

  written.has_only(file, used, 2)
    and are_perpendiculars_in(file, vessel.perpendiculars)
    and is_load_draft_in(file, vessel.load_draft)
    and is_number<Metres>(
      entry(file, "length_between_marks_m", "value"),
      vessel.length_between_marks,
    )
    and is_number<Unitless>(entry(file, "end_weight", "value"), vessel.factors.ends)
    and is_number<Unitless>(entry(file, "middle_weight", "value"), vessel.factors.middle)
    and is_number<TonnesPerCubicMetre>(
      entry(file, "table_density_t_m3", "value"),
      vessel.table_density,
    )
    and if written.has_no_row(file, "max_side_difference_m") {
      vessel.max_side_difference == 0.5
    } else {
      is_number<Metres>(entry(file, "max_side_difference_m", "value"), vessel.max_side_difference)
    }
}

spec fn are_perpendiculars_in(file: [u8], perpendiculars: Perpendiculars?) -> Bool {
  if perpendiculars is some(hull) {
    is_number<Metres>(entry(file, "length_between_perpendiculars_m", "value"), hull.length)
      and is_number<Metres>(entry(file, "bow_marks_aft_m", "value"), hull.bow_marks_aft)
      and is_number<Metres>(entry(file, "middle_marks_aft_m", "value"), hull.middle_marks_aft)
      and is_number<Metres>(entry(file, "stern_marks_aft_m", "value"), hull.stern_marks_aft)
  } else {
    written.has_no_row(file, "length_between_perpendiculars_m")
      and written.has_no_row(file, "bow_marks_aft_m")
      and written.has_no_row(file, "middle_marks_aft_m")
      and written.has_no_row(file, "stern_marks_aft_m")
  }
}

spec fn is_load_draft_in(file: [u8], load_draft: Draft?) -> Bool {
  if load_draft is some(draft) {
    is_number<Metres>(entry(file, "load_draft_m", "value"), draft)
  } else {
    written.has_no_row(file, "load_draft_m")
  }
}

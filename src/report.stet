// Puts a calculation into words. Every figure is printed with all of its digits.
must not panic

import ./drafts { Means, Pair, Readings, is_deeper_anywhere }
import ./hydrostatics { MtcRow, Row, Table }
import ./perpendiculars { Perpendiculars, Station, Stations }
import ./room { Rooms }
import ./survey { Cargo, Outcome, Stopped, Survey, Tanks, Visit }
import ./units { Draft, Length, Metres, Position, Tonnes, TonnesPerCm, TonnesPerCubicMetre }
import ./vessel { Span, Vessel }
import ./weighing { Flotation, Refusal, SecondCorrection }

pub fn full(survey: Survey, vessel: Vessel, outcome: Outcome) -> Text {
  // The last line is the one that goes on a bill.
  claim if outcome.cargo >= 0 {
    result.ends_with("\nCargo loaded: {figure(outcome.cargo)} t\n")
  }

  claim if outcome.cargo < 0 {
    result.ends_with("\nCargo discharged: {figure(-outcome.cargo)} t\n")
  }

  // Between the room's formula and that line, there are the visits' warnings and nothing else.
  claim if outcome.rooms is some(rooms) {
    result.ends_with(
      note("= in this water - corrected for density")
        + warning(:before, survey.before.readings, rooms.lookup.found.draft)
        + warning(:after, survey.after.readings, rooms.lookup.found.draft)
        + "\n{conclusion(outcome.cargo)}\n"
    )
  }

  (before, after) = (outcome.before.flotation, outcome.after.flotation)
  var sections: List<Text> = [pair_section(survey, before.means.stations, after.means.stations)]
  if vessel.perpendiculars is some(hull) {
    sections.push(
      marks_section(vessel.length_between_marks, hull, before.means.stations, after.means.stations)
    )
  }

  sections += [
    mean_section(vessel, before, after),
    lookup_section(before, after),
    trim_section(vessel.trim_span(), before, after),
    density_section(survey, vessel, outcome),
    cargo_section(survey, outcome),
  ]

  if outcome.rooms is some(rooms) { sections.push(room_section(survey, rooms)) }

  "{sections.join("\n")}\n{conclusion(outcome.cargo)}\n"
}

fn pair_section(survey: Survey, before: Stations, after: Stations) -> Text {
  (first, second) = (survey.before.readings, survey.after.readings)
  heading("1. Mean of each pair")
    + pair_lines("Bow", first.bow, second.bow)
    + line("Bow mean (m)", [before.bow.mean, after.bow.mean])
    + pair_lines("Middle", first.middle, second.middle)
    + line("Middle mean (m)", [before.middle.mean, after.middle.mean])
    + pair_lines("Stern", first.stern, second.stern)
    + line("Stern mean (m)", [before.stern.mean, after.stern.mean])
}

fn pair_lines(place: Str, before: Pair, after: Pair) -> Text {
  line("{place}, port (m)", [before.port_side, after.port_side])
    + line("{place}, starboard (m)", [before.starboard_side, after.starboard_side])
}

fn marks_section(length: Length, hull: Perpendiculars, before: Stations, after: Stations) -> Text {
  heading("1a. Marks to perpendiculars")
    + line("Apparent trim (m)", [before.apparent_trim, after.apparent_trim])
    + line("Length between marks (m)", [length, length])
    + station_lines("Bow", hull.bow_marks_aft, before.bow, after.bow)
    + station_lines("Middle", hull.middle_marks_aft, before.middle, after.middle)
    + station_lines("Stern", hull.stern_marks_aft, before.stern, after.stern)
    + note("correction = -apparent trim x marks aft / length between marks")
}

fn station_lines(place: Str, marks_aft: Position, before: Station, after: Station) -> Text {
  line("{place} marks (m, + aft)", [marks_aft, marks_aft])
    + line("{place} correction (m)", [before.correction, after.correction])
    + line("{place} draft (m)", [before.draft, after.draft])
}

fn mean_section(vessel: Vessel, before: Flotation, after: Flotation) -> Text {
  ends = vessel.weights.ends.text().without_trailing_zeros()
  middle = vessel.weights.middle.text().without_trailing_zeros()
  heading("2. Mean for hull bending")
    + line("Mean draft (m)", [before.means.weighted, after.means.weighted])
    + note("= ({ends} x bow + {middle} x middle + {ends} x stern) / ({ends} + {middle} + {ends})")
}

fn lookup_section(before: Flotation, after: Flotation) -> Text {
  heading("3. Hydrostatic table")
    + row_lines("Shallower row", before.lookup.shallower, after.lookup.shallower)
    + row_lines("Deeper row", before.lookup.deeper, after.lookup.deeper)
    + row_lines("Interpolated at the mean draft", before.lookup.found, after.lookup.found)
}

fn row_lines(title: Str, before: Row, after: Row) -> Text {
  "  {title}\n"
    + line("  Draft (m)", [before.draft, after.draft])
    + line("  Displacement (t)", [before.displacement, after.displacement])
    + line("  Tonnes per cm", [before.immersion, after.immersion])
    + line("  LCF (m, + aft of middle)", [before.pivot, after.pivot])
}

fn trim_section(span: Span, before: Flotation, after: Flotation) -> Text {
  label = match span.ends {
    :marks => "Length between marks"
    :perpendiculars => "Between perpendiculars"
  }

  heading("4. Trim correction")
    + line("Trim (m, + stern deeper)", [before.trim, after.trim])
    + line("{label} (m)", [span.length, span.length])
    + line("Trim correction (t)", [before.trim_correction, after.trim_correction])
    + note("= trim x LCF / length x 100 x tonnes per cm")
    + second_correction_lines(before.second, after.second)
    + line("Corrected for trim (t)", [before.trimmed, after.trimmed])
}

// The visits share a table, so either both have the correction or neither does.
fn second_correction_lines(first_visit: SecondCorrection?, last_visit: SecondCorrection?) -> Text {
  (some(before), some(after)) = (first_visit, last_visit) else return ""
  mtc_lines("Shallower MTC row", before.rows.shallower, after.rows.shallower)
    + mtc_lines("Deeper MTC row", before.rows.deeper, after.rows.deeper)
    + line("Second trim correction (t)", [before.correction, after.correction])
    + note("= 50 x trim x trim / length x rise in MTC / rise in draft")
}

fn mtc_lines(title: Str, before: MtcRow, after: MtcRow) -> Text {
  "  {title}\n"
    + line("  Draft (m)", [before.draft, after.draft])
    + line("  MTC (t m per cm)", [before.mtc, after.mtc])
}

fn density_section(survey: Survey, vessel: Vessel, outcome: Outcome) -> Text {
  heading("5. Density correction")
    + line("Measured density (t/m3)", [survey.before.density, survey.after.density])
    + line("Table density (t/m3)", [vessel.table_density, vessel.table_density])
    + line("Corrected for density (t)", [outcome.before.displacement, outcome.after.displacement])
    + note("= corrected for trim x measured density / table density")
}

fn cargo_section(survey: Survey, outcome: Outcome) -> Text {
  heading("6. Cargo")
    + line("Ballast (t)", [survey.before.ballast, survey.after.ballast])
    + line("Fuel (t)", [survey.before.fuel, survey.after.fuel])
    + "\n"
    + heading("", ["Change"])
    + line("Displacement change (t)", [outcome.displacement_change])
    + line("Less ballast change (t)", [outcome.ballast_change])
    + line("Less fuel change (t)", [outcome.fuel_change])
    + line("Cargo (t, + loaded)", [outcome.cargo])
}

fn room_section(survey: Survey, rooms: Rooms) -> Text {
  Rooms { lookup, before, after } = rooms
  heading("7. Room to the load draft")
    + line("Load draft (m)", [lookup.found.draft, lookup.found.draft])
    + load_row_lines("Shallower row", lookup.shallower)
    + load_row_lines("Deeper row", lookup.deeper)
    + line("At the load draft (t)", [lookup.found.displacement, lookup.found.displacement])
    + line("In this water (t)", [before.in_this_water, after.in_this_water])
    + note("= at the load draft x measured density / table density")
    + line("Room left (t, - overloaded)", [before.left, after.left])
    + note("= in this water - corrected for density")
    + warning(:before, survey.before.readings, lookup.found.draft)
    + warning(:after, survey.after.readings, lookup.found.draft)
}

// The room is for a level barge, so trim, bending or a list can pass the load draft with room left.
fn warning(visit: Visit, readings: Readings, load_draft: Draft) -> Text {
  claim (result != "") == is_deeper_anywhere(readings, load_draft)

  deepest = readings.deepest()
  if deepest <= load_draft { return "" }
  "  Warning: the deepest \"{visit.name}\" reading, {figure(deepest)} m, is deeper than the load draft.\n"
}

fn load_row_lines(title: Str, row: Row) -> Text {
  "  {title}\n"
    + line("  Draft (m)", [row.draft, row.draft])
    + line("  Displacement (t)", [row.displacement, row.displacement])
}

fn conclusion(cargo: Cargo) -> Text {
  if cargo < 0 { "Cargo discharged: {figure(-cargo)} t" } else { "Cargo loaded: {figure(cargo)} t" }
}

pub fn explanation(stopped: Stopped, table: Table) -> Text {
  match stopped {
    :at_visit(visit, :outside_table(refusal)) => explain_outside(visit, refusal, table)
    :at_visit(visit, :tanks_too_heavy(tanks)) => explain_tanks(visit, tanks)
    :load_draft_outside_table(draft) => explain_load_draft(draft, table)
  }
}

fn explain_load_draft(draft: Draft, table: Table) -> Text {
  """
    stopped, because the load draft is outside the hydrostatic table.
    It's {figure(draft)} m, but the table only covers {draft_range(table)}.
    No weight is given, since the room left would be extrapolated.
    Check load_draft_m, or use a table that covers it. For the cargo alone, leave that item out.
    """
}

fn draft_range(table: Table) -> Text {
  "{figure(table.first().draft)} to {figure(table.last().draft)} m"
}

fn explain_tanks(visit: Visit, tanks: Tanks) -> Text {
  (ballast, fuel) = (figure(tanks.ballast), figure(tanks.fuel))
  """
    stopped, because the "{visit.name}" ballast and fuel weigh more than the whole barge.
    They're {ballast} t and {fuel} t, but its displacement is {figure(tanks.weighing.displacement)} t.
    No weight is given, since those can't all be right.
    Check the readings, and that the ballast, the fuel and the table are in tonnes.
    """
}

fn explain_outside(visit: Visit, refusal: Refusal, table: Table) -> Text {
  reason = match refusal {
    :draft_outside_table(means) => explain_draft(means, table)
    :trim_outside_table(flotation) => explain_trim(flotation, table)
  }

  """
    stopped, because the "{visit.name}" readings are outside the hydrostatic table.
    {reason}
    No weight is given, since it would be extrapolated.
    Check the readings, or use a table that covers them.
    """
}

fn explain_draft(means: Means, table: Table) -> Text {
  Stations { bow, middle, stern, .. } = means.stations
  """
    The mean draft is {figure(means.weighted)} m, but the table only covers {draft_range(table)}.
    It's the weighted mean of bow {figure(bow.draft)} m, middle {figure(middle.draft)} m and stern {figure(stern.draft)} m.
    """
}

fn explain_trim(flotation: Flotation, table: Table) -> Text {
  Flotation { lookup, trim, trim_correction, second, trimmed, .. } = flotation
  second_line = if second is some(extra) {
    "\nThe second trim correction is {figure(extra.correction)} t."
  } else {
    ""
  }

  range = "{figure(table.first().displacement)} to {figure(table.last().displacement)} t"
  """
    The mean draft of {figure(lookup.found.draft)} m gives {figure(lookup.found.displacement)} t.
    The correction for a trim of {figure(trim)} m is {figure(trim_correction)} t.{second_line}
    That makes {figure(trimmed)} t, but the table only covers {range}.
    """
}

// Says that `text` is exactly `units` / `scale`, with commas, and with three to six places.
spec fn is_figure(text: [u8], units: Int, scale: Int) -> Bool {
  require scale >= 1

  size = max(units, -units)
  sign = if units < 0 { "-" } else { "" }
  any places in 3..=6 {
    shifted = size % scale * pow10(places)
    shifted % scale == 0
      and text
        == sign + decimal_with_commas(size / scale) + "." + zero_padded(shifted / scale, places)
  }
}

// Drops trailing zeros, down to three decimal places.
fn figure<D: Decimal>(number: D) -> Text {
  claim is_figure(result, number.units, pow10(D.places))

  scale = 10.pow(D.places)
  whole = (number.units / scale).abs()
  var fraction = (number.units % scale).abs(), places = D.places
  while places > 3 and fraction % 10 == 0 {
    invariant 3 <= places <= D.places and fraction >= 0
    invariant fraction * scale == (number.units % scale).abs() * pow10(places)

    fraction /= 10
    places -= 1
  }

  sign = if number.units < 0 { "-" } else { "" }
  "{sign}{whole.with_commas()}.{fraction.zero_pad(places)}"
}

const label_width = 30
const whole_width = 11
const fraction_width = 6

fn heading(title: Str, columns: [Str] = ["Before", "After"]) -> Text {
  // Each name ends above the third decimal place.
  cells =
    columns.map(name => name.pad_start(whole_width + 4).pad_end(whole_width + 1 + fraction_width))
  columns_line(title, cells)
}

// The numbers line up on their decimal points.
fn line<D: Decimal>(label: Str, numbers: [D]) -> Text {
  cells = numbers.map(number => {
    text = figure(number)
    (whole, some(fraction)) = text.cut('.') else panic("a figure has a decimal point")
    "{whole.pad_start(whole_width)}.{fraction.pad_end(fraction_width)}"
  })

  columns_line("  {label}", cells)
}

fn columns_line(label: Str, cells: [Text]) -> Text {
  "{label.pad_end(label_width)} {cells.join(" ").trim_end()}\n"
}

fn note(text: Str) -> Text { "    {text}\n" }

// The report of a calculation that went through, a section for each step.
must not panic

import ./drafts { Pair, Readings, is_deeper_anywhere }
import ./hydrostatics { MtcRow, Row }
import ./layout { figure, heading, line, note, plain }
import ./perpendiculars { Perpendiculars, Station, Stations }
import ./room { Rooms }
import ./survey { Cargo, Outcome, Survey, Visit }
import ./units { Draft, Length, Position }
import ./vessel { Span, Vessel }
import ./weighing { Flotation, SecondCorrection }

pub fn full(survey: Survey, vessel: Vessel, outcome: Outcome) -> Text {
  // The last line is the one that goes on a bill.
  claim if outcome.cargo >= 0 {
    result.ends_with("\nCargo loaded: {figure(outcome.cargo)} t\n")
  }

  claim if outcome.cargo < 0 {
    result.ends_with("\nCargo discharged: {figure(-outcome.cargo)} t\n")
  }

  // Between the room's formula and that line, there are the visits' warnings and nothing else.
  claim if outcome.rooms is some(rooms) {
    result.ends_with(
      note("= in this water - corrected for density")
        + warning(:before, survey.before.readings, rooms.lookup.found.draft)
        + warning(:after, survey.after.readings, rooms.lookup.found.draft)
        + "\n{conclusion(outcome.cargo)}\n"
    )
  }

  (before, after) = (outcome.before.flotation, outcome.after.flotation)
  var sections: List<Text> = [pair_section(survey, before.means.stations, after.means.stations)]
  if vessel.perpendiculars is some(hull) {
    sections.push(
      marks_section(vessel.length_between_marks, hull, before.means.stations, after.means.stations)
    )
  }

  sections += [
    mean_section(vessel, before, after),
    lookup_section(before, after),
    trim_section(vessel.trim_span(), before, after),
    density_section(survey, vessel, outcome),
    cargo_section(survey, outcome),
  ]

  if outcome.rooms is some(rooms) { sections.push(room_section(survey, rooms)) }

  "{sections.join("\n")}\n{conclusion(outcome.cargo)}\n"
}

fn pair_section(survey: Survey, before: Stations, after: Stations) -> Text {
  (first, second) = (survey.before.readings, survey.after.readings)
  heading("1. Mean of each pair")
    + pair_lines("Bow", first.bow, second.bow)
    + line("Bow mean (m)", [before.bow.mean, after.bow.mean])
    + pair_lines("Middle", first.middle, second.middle)
    + line("Middle mean (m)", [before.middle.mean, after.middle.mean])
    + pair_lines("Stern", first.stern, second.stern)
    + line("Stern mean (m)", [before.stern.mean, after.stern.mean])
}

fn pair_lines(place: Str, before: Pair, after: Pair) -> Text {
  line("{place}, port (m)", [before.port_side, after.port_side])
    + line("{place}, starboard (m)", [before.starboard_side, after.starboard_side])
}

fn marks_section(length: Length, hull: Perpendiculars, before: Stations, after: Stations) -> Text {
  heading("1a. Marks to perpendiculars")
    + line("Apparent trim (m)", [before.apparent_trim, after.apparent_trim])
    + line("Length between marks (m)", [length, length])
    + station_lines("Bow", hull.bow_marks_aft, before.bow, after.bow)
    + station_lines("Middle", hull.middle_marks_aft, before.middle, after.middle)
    + station_lines("Stern", hull.stern_marks_aft, before.stern, after.stern)
    + note("correction = -apparent trim x marks aft / length between marks")
}

fn station_lines(place: Str, marks_aft: Position, before: Station, after: Station) -> Text {
  line("{place} marks (m, + aft)", [marks_aft, marks_aft])
    + line("{place} correction (m)", [before.correction, after.correction])
    + line("{place} draft (m)", [before.draft, after.draft])
}

fn mean_section(vessel: Vessel, before: Flotation, after: Flotation) -> Text {
  (ends, middle) = (plain(vessel.factors.ends), plain(vessel.factors.middle))
  heading("2. Mean for hull bending")
    + line("Mean draft (m)", [before.means.weighted, after.means.weighted])
    + note("= ({ends} x bow + {middle} x middle + {ends} x stern) / ({ends} + {middle} + {ends})")
}

fn lookup_section(before: Flotation, after: Flotation) -> Text {
  heading("3. Hydrostatic table")
    + lookup_lines("Shallower row", before.lookup.shallower, after.lookup.shallower)
    + lookup_lines("Deeper row", before.lookup.deeper, after.lookup.deeper)
    + lookup_lines("Interpolated at the mean draft", before.lookup.found, after.lookup.found)
}

// Each kind of row that's shown adds its own columns to these two lines.
fn row_lines(title: Str, before: Draft, after: Draft) -> Text {
  "  {title}\n" + line("  Draft (m)", [before, after])
}

fn displacement_lines(title: Str, before: Row, after: Row) -> Text {
  row_lines(title, before.draft, after.draft)
    + line("  Displacement (t)", [before.displacement, after.displacement])
}

fn lookup_lines(title: Str, before: Row, after: Row) -> Text {
  displacement_lines(title, before, after)
    + line("  Tonnes per cm", [before.immersion, after.immersion])
    + line("  LCF (m, + aft of middle)", [before.pivot, after.pivot])
}

fn trim_section(span: Span, before: Flotation, after: Flotation) -> Text {
  label = match span.ends {
    :marks => "Length between marks"
    :perpendiculars => "Between perpendiculars"
  }

  heading("4. Trim correction")
    + line("Trim (m, + stern deeper)", [before.trim, after.trim])
    + line("{label} (m)", [span.length, span.length])
    + line("Trim correction (t)", [before.trim_correction, after.trim_correction])
    + note("= trim x LCF / length x 100 x tonnes per cm")
    + second_correction_lines(before.second, after.second)
    + line("Corrected for trim (t)", [before.trimmed, after.trimmed])
}

// The visits share a table, so either both have the correction or neither does.
fn second_correction_lines(first_visit: SecondCorrection?, last_visit: SecondCorrection?) -> Text {
  (some(before), some(after)) = (first_visit, last_visit) else return ""
  mtc_lines("Shallower MTC row", before.rows.shallower, after.rows.shallower)
    + mtc_lines("Deeper MTC row", before.rows.deeper, after.rows.deeper)
    + line("Second trim correction (t)", [before.correction, after.correction])
    + note("= 50 x trim x trim / length x rise in MTC / rise in draft")
}

fn mtc_lines(title: Str, before: MtcRow, after: MtcRow) -> Text {
  row_lines(title, before.draft, after.draft) + line("  MTC (t m per cm)", [before.mtc, after.mtc])
}

fn density_section(survey: Survey, vessel: Vessel, outcome: Outcome) -> Text {
  heading("5. Density correction")
    + line("Measured density (t/m3)", [survey.before.density, survey.after.density])
    + line("Table density (t/m3)", [vessel.table_density, vessel.table_density])
    + line("Corrected for density (t)", [outcome.before.displacement, outcome.after.displacement])
    + note("= corrected for trim x measured density / table density")
}

fn cargo_section(survey: Survey, outcome: Outcome) -> Text {
  heading("6. Cargo")
    + line("Ballast (t)", [survey.before.ballast, survey.after.ballast])
    + line("Fuel (t)", [survey.before.fuel, survey.after.fuel])
    + "\n"
    + heading("", ["Change"])
    + line("Displacement change (t)", [outcome.displacement_change])
    + line("Less ballast change (t)", [outcome.ballast_change])
    + line("Less fuel change (t)", [outcome.fuel_change])
    + line("Cargo (t, + loaded)", [outcome.cargo])
}

fn room_section(survey: Survey, rooms: Rooms) -> Text {
  Rooms { lookup, before, after } = rooms
  heading("7. Room to the load draft")
    + line("Load draft (m)", [lookup.found.draft, lookup.found.draft])
    + displacement_lines("Shallower row", lookup.shallower, lookup.shallower)
    + displacement_lines("Deeper row", lookup.deeper, lookup.deeper)
    + line("At the load draft (t)", [lookup.found.displacement, lookup.found.displacement])
    + line("In this water (t)", [before.in_this_water, after.in_this_water])
    + note("= at the load draft x measured density / table density")
    + line("Room left (t, - overloaded)", [before.left, after.left])
    + note("= in this water - corrected for density")
    + warning(:before, survey.before.readings, lookup.found.draft)
    + warning(:after, survey.after.readings, lookup.found.draft)
}

// The room is for a level barge, so trim, bending or a list can pass the load draft with room left.
fn warning(visit: Visit, readings: Readings, load_draft: Draft) -> Text {
  claim (result != "") == is_deeper_anywhere(readings, load_draft)

  deepest = readings.deepest()
  if deepest <= load_draft { return "" }
  "  Warning: the deepest \"{visit.name}\" reading, {figure(deepest)} m, is deeper than the load draft.\n"
}

fn conclusion(cargo: Cargo) -> Text {
  if cargo < 0 { "Cargo discharged: {figure(-cargo)} t" } else { "Cargo loaded: {figure(cargo)} t" }
}

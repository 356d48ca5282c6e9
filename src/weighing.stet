// Weighs the barge at one moment, by running the five steps in order.
must not panic

import ./drafts { Means, Readings, are_means, floats_level_at }
import ./hydrostatics { Lookup, MtcRows, Row, Table, are_mtc_rows, is_lookup }
import ./perpendiculars { Stations }
import ./units {
  Density, Draft, Length, Load, Metres, TonneMetresPerCm, Tonnes, TonnesPerCm, Trim, is_rounded,
  rounded,
}
import ./vessel { Vessel }

// Steps 1 to 4, which give what the barge would weigh in the table's water.
pub data Flotation {
  means: Means,
  lookup: Lookup,
  trim: Trim,
  trim_correction: Tonnes,
  second: SecondCorrection?,  // There's one if the table has MTC.
  trimmed: Tonnes,
}

pub data SecondCorrection { rows: MtcRows, correction: Tonnes }

pub data Weighing { flotation: Flotation, displacement: Tonnes }

pub type Refusal = draft_outside_table(Means) | trim_outside_table(Flotation)

// The hull is trim x pivot / length deeper at its pivot than at its middle, and each centimetre of
// that weighs `immersion`. The scale comes from the units themselves, and not from the code.
spec fn is_trim_correction(correction: Tonnes, trim: Metres, row: Row, length: Length) -> Bool {
  centimetre: Metres = 0.01
  is_rounded(
    correction.units,
    trim.units * row.pivot.units * row.immersion.units * Tonnes(1).units,
    length.units * centimetre.units * TonnesPerCm(1).units,
  )
}

fn trim_correction(trim: Trim, row: Row, length: Length) -> Tonnes {
  claim is_trim_correction(result, trim, row, length)
  claim -100_000_000_000_000 <= result <= 100_000_000_000_000
  claim if trim == 0 or row.pivot == 0 {
    result == 0
  } else if (trim > 0) == (row.pivot > 0) {
    result >= 0
  } else {
    result <= 0
  }

  // This says what "tonnes per cm" means, with no formula. A trim of 1 m over 100 m is a slope of
  // 1 cm in each metre, so a pivot that's 3 m aft is 3 cm deeper than the middle.
  claim every aft: u8, tonnes: u16 {
    if trim == 1
        and length == 100
        and row.pivot == Metres(aft)
        and row.immersion == TonnesPerCm(tonnes) {
      result == Tonnes(tonnes) * aft
    }
  }

  // Counted in units, the centimetre and the types' decimal places leave a divisor of 100,000.
  product = i128(trim.units) * row.pivot.units * row.immersion.units
  Tonnes.units(rounded(product, length.units * 100_000))
}

// 50 x trim x trim / length x rise in MTC / rise in draft, with the scale taken from the units.
spec fn is_second_correction(second: SecondCorrection, trim: Metres, length: Length) -> Bool {
  MtcRows { shallower, deeper } = second.rows
  is_rounded(
    second.correction.units,
    50 * trim.units * trim.units * (deeper.mtc.units - shallower.mtc.units) * Tonnes(1).units,
    length.units * (deeper.draft.units - shallower.draft.units) * TonneMetresPerCm(1).units,
  )
}

fn second_correction(trim: Trim, rows: MtcRows, length: Length) -> SecondCorrection {
  claim result.rows == rows and is_second_correction(result, trim, length)
  claim -400_000_000_000_000 <= result.correction <= 400_000_000_000_000
  claim if trim == 0 or rows.deeper.mtc <= rows.shallower.mtc { result.correction <= 0 }
  claim if trim == 0 or rows.deeper.mtc >= rows.shallower.mtc { result.correction >= 0 }

  // Counted in units, the types' decimal places cancel.
  mtc_rise = (rows.deeper.mtc - rows.shallower.mtc).units
  draft_rise = (rows.deeper.draft - rows.shallower.draft).units
  product = i128(trim.units) * trim.units * mtc_rise * 50
  SecondCorrection { rows, correction: Tonnes.units(rounded(product, length.units * draft_rise)) }
}

spec fn is_flotation(
  flotation: Flotation,
  readings: Readings,
  vessel: Vessel,
  table: Table,
) -> Bool {
  Flotation { means, lookup, trim, trim_correction: correction, second, trimmed } = flotation

  are_means(means, readings, vessel.factors, vessel.perpendiculars)
    and is_lookup(lookup, table, means.weighted)
    and trim == means.stations.stern.draft - means.stations.bow.draft
    and is_trim_correction(correction, trim, lookup.found, vessel.trim_span().length)
    and if second is some(extra) {
      are_mtc_rows(extra.rows, table, means.weighted)
        and is_second_correction(extra, trim, vessel.trim_span().length)
        and trimmed == lookup.found.displacement + correction + extra.correction
    } else {
      table.rows[0].mtc is none and trimmed == lookup.found.displacement + correction
    }
}

// Says that each figure follows from the ones before it, in the order that the spec gives.
pub spec fn is_weighing(
  weighing: Weighing,
  readings: Readings,
  density: Density,
  vessel: Vessel,
  table: Table,
) -> Bool {
  scaled = weighing.flotation.trimmed.units * density.units

  is_flotation(weighing.flotation, readings, vessel, table)
    and is_rounded(weighing.displacement.units, scaled, vessel.table_density.units)
}

// A level barge is looked up at the draft that was read, and gets no correction for trim.
pub proof fn level_needs_no_correction(
  flotation: Flotation,
  readings: Readings,
  vessel: Vessel,
  table: Table,
  draft: Draft,
) {
  require is_flotation(flotation, readings, vessel, table), floats_level_at(readings, draft)
  claim is_lookup(flotation.lookup, table, draft)
  claim flotation.trimmed == flotation.lookup.found.displacement

  Stations { bow, middle, stern, .. } = flotation.means.stations
  prove bow.mean == draft and middle.mean == draft and stern.mean == draft
  prove bow.draft == draft and middle.draft == draft and stern.draft == draft
  prove flotation.means.weighted == draft
  prove flotation.trim == 0
  prove flotation.trim_correction == 0
  if flotation.second is some(extra) {
    divisor = vessel.trim_span().length.units
      * (extra.rows.deeper.draft.units - extra.rows.shallower.draft.units)
    prove divisor > 0
    prove is_rounded(extra.correction.units, 0, divisor * 1000)
    prove extra.correction == 0
  }
}

pub spec fn covers_draft(table: Table, draft: Metres) -> Bool {
  table.rows[0].draft <= draft <= table.rows[table.rows.size - 1].draft
}

spec fn covers_weight(table: Table, weight: Tonnes) -> Bool {
  table.rows[0].displacement <= weight <= table.rows[table.rows.size - 1].displacement
}

pub spec fn is_inside(flotation: Flotation, table: Table) -> Bool {
  covers_draft(table, flotation.means.weighted) and covers_weight(table, flotation.trimmed)
}

// Says that the refusal's figures are the right ones, and really are outside the table.
pub spec fn is_justified(
  refusal: Refusal,
  readings: Readings,
  vessel: Vessel,
  table: Table,
) -> Bool {
  match refusal {
    :draft_outside_table(means) => are_means(means, readings, vessel.factors, vessel.perpendiculars)
      and not covers_draft(table, means.weighted)
    :trim_outside_table(flotation) => is_flotation(flotation, readings, vessel, table)
      and not covers_weight(table, flotation.trimmed)
  }
}

pub fn weigh(readings: Readings, density: Density, vessel: Vessel, table: Table) -> Weighing {
  claim if succeeds { is_weighing(result, readings, density, vessel, table) }
  claim if succeeds { is_inside(result.flotation, table) }
  claim if fails Refusal(refusal) { is_justified(refusal, readings, vessel, table) }

  // A barge with no trim is weighed at every draft that the table covers.
  claim if fails Refusal(:trim_outside_table(flotation)) { flotation.trim != 0 }

  // No barge weighs less than nothing, and no water changes its weight by more than a ninth, apart
  // from rounding.
  claim if succeeds {
    change = result.displacement - result.flotation.trimmed
    result.displacement >= 0 and max(change, -change) * 9 <= result.flotation.trimmed + 0.005
  }

  // The first correction can only add weight if the pivot is toward the deeper end, and only take
  // it away if the pivot is toward the shallower one.
  claim if succeeds {
    Flotation { means, lookup, trim_correction: first, .. } = result.flotation
    toward_deeper_end =
      (means.stations.stern.mean - means.stations.bow.mean).units * lookup.found.pivot.units
    (toward_deeper_end > 0 or first <= 0) and (toward_deeper_end < 0 or first >= 0)
  }

  // The second can only add weight if MTC rises, and only take it away if MTC falls.
  claim if succeeds and result.flotation.second is some(extra) {
    MtcRows { shallower, deeper } = extra.rows
    (deeper.mtc > shallower.mtc or extra.correction <= 0)
      and (deeper.mtc < shallower.mtc or extra.correction >= 0)
  }

  // The same drafts never weigh more in lighter water, or less in heavier water.
  claim if succeeds and density <= vessel.table_density {
    result.displacement <= result.flotation.trimmed
  }

  claim if succeeds and density >= vessel.table_density {
    result.displacement >= result.flotation.trimmed
  }

  means = readings.means(vessel.factors, vessel.perpendiculars)
  lookup = table.look_up(means.weighted) else fail Refusal.draft_outside_table(means)

  trim = means.stations.stern.draft - means.stations.bow.draft
  prove (trim > 0) == (means.stations.apparent_trim > 0)
    and (trim < 0) == (means.stations.apparent_trim < 0)
  length = vessel.trim_span().length
  correction = trim_correction(trim, lookup.found, length)
  second = table.mtc_rows(means.weighted).map(rows => second_correction(trim, rows, length))
  trimmed = lookup.found.displacement + correction + (second?.correction else 0)
  flotation = Flotation { means, lookup, trim, trim_correction: correction, second, trimmed }

  // The corrections follow the table's slopes, so beyond the last row they're extrapolations too.
  if trimmed < table.first().displacement or trimmed > table.last().displacement {
    fail Refusal.trim_outside_table(flotation)
  }

  displacement = corrected_for_density(trimmed, density, vessel.table_density)
  Weighing { flotation, displacement }
}

// `weight` is what the barge would weigh at the same draft in the table's water.
pub fn corrected_for_density(weight: Load, density: Density, table_density: Density) -> Tonnes {
  Tonnes.units(rounded(i128(weight.units) * density.units, table_density.units))
}

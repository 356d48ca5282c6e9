// Reads the survey file, which README.md describes.
must not panic

import ./drafts { Pair, Readings, sides_agree }
import ./form { Form }
import ./layout { plain }
import ./quantities
import ./sheet { Mistake }
import ./survey { Condition, Survey, Visit }
import ./units { Draft, Metres, Tonnes, TonnesPerCubicMetre }
import ./written { entry, is_number }

const items: [Str] = [
  "bow_port_m", "bow_starboard_m", "middle_port_m", "middle_starboard_m", "stern_port_m",
  "stern_starboard_m", "density_t_m3", "ballast_t", "fuel_t",
]

pub fn read_survey(text: Str, max_side_difference: Draft) -> Survey {
  claim if succeeds { is_survey_in(text, result) }
  claim if succeeds {
    sides_agree(result.before.readings, max_side_difference)
      and sides_agree(result.after.readings, max_side_difference)
  }

  form = Form.read(text, items, ["before", "after"])
  before = read_condition(form, :before)
  after = read_condition(form, :after)

  // Any other mistake in the file is reported ahead of these.
  check_sides(before.readings, :before, max_side_difference)
  check_sides(after.readings, :after, max_side_difference)
  Survey { before, after }
}

fn read_condition(form: Form, visit: Visit) -> Condition {
  proved require every item in items { form.has(item, visit.name) }
  claim every file: Text {
    if succeeds and every item in items { form.is_from(file, item, visit.name) } {
      is_condition_in(file, visit.name, result)
    }
  }

  Condition {
    readings: Readings {
      bow: read_pair(form, "bow", visit),
      middle: read_pair(form, "middle", visit),
      stern: read_pair(form, "stern", visit),
    },
    density: quantities.density(form.cell("density_t_m3", visit.name)),
    ballast: quantities.load(form.cell("ballast_t", visit.name)),
    fuel: quantities.load(form.cell("fuel_t", visit.name)),
  }
}

fn read_pair(form: Form, place: Str, visit: Visit) -> Pair {
  proved require form.has("{place}_port_m", visit.name), form.has("{place}_starboard_m", visit.name)

  Pair {
    port_side: quantities.draft(form.cell("{place}_port_m", visit.name)),
    starboard_side: quantities.draft(form.cell("{place}_starboard_m", visit.name)),
  }
}

fn check_sides(readings: Readings, visit: Visit, limit: Draft) {
  claim succeeds == sides_agree(readings, limit)

  check_pair(readings.bow, "bow", visit, limit)
  check_pair(readings.middle, "middle", visit, limit)
  check_pair(readings.stern, "stern", visit, limit)
}

fn check_pair(pair: Pair, place: Str, visit: Visit, limit: Draft) {
  if (pair.port_side - pair.starboard_side).abs() > limit {
    fail sides_disagree(pair, place, visit, limit)
  }
}

// ## Messages

// The mistake has no line, since either reading could be the wrong one.
fn sides_disagree(pair: Pair, place: Str, visit: Visit, limit: Draft) -> Mistake {
  Mistake {
    message: "the \"{visit.name}\" readings at the {place} are {plain(pair.port_side)} m to port "
      + "and {plain(pair.starboard_side)} m to starboard, but may differ by at most "
      + "{plain(limit)} m. Check them both. If the barge really lists that much, "
      + "max_side_difference_m in the vessel file sets the limit",
  }
}

// ## What the file says, in terms for claims

// This spells the items out again, so that the reader can't take a row that has no place in the
// calculation.
pub spec fn is_survey_in(file: [u8], survey: Survey) -> Bool {
  used: [Str] = [
    "bow_port_m", "bow_starboard_m", "middle_port_m", "middle_starboard_m", "stern_port_m",
    "stern_starboard_m", "density_t_m3", "ballast_t", "fuel_t",
  ]

  written.has_only(file, used, 3)
    and is_condition_in(file, "before", survey.before)
    and is_condition_in(file, "after", survey.after)
}

spec fn is_condition_in(file: [u8], column: [u8], condition: Condition) -> Bool {
  Readings { bow, middle, stern } = condition.readings

  is_number<Metres>(entry(file, "bow_port_m", column), bow.port_side)
    and is_number<Metres>(entry(file, "bow_starboard_m", column), bow.starboard_side)
    and is_number<Metres>(entry(file, "middle_port_m", column), middle.port_side)
    and is_number<Metres>(entry(file, "middle_starboard_m", column), middle.starboard_side)
    and is_number<Metres>(entry(file, "stern_port_m", column), stern.port_side)
    and is_number<Metres>(entry(file, "stern_starboard_m", column), stern.starboard_side)
    and is_number<TonnesPerCubicMetre>(entry(file, "density_t_m3", column), condition.density)
    and is_number<Tonnes>(entry(file, "ballast_t", column), condition.ballast)
    and is_number<Tonnes>(entry(file, "fuel_t", column), condition.fuel)
}
